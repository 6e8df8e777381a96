import test_tabs { css, role }
import ../helpers {
  add_defect, enter, open_desktop, open_phone, open_sale, plain_sale, table_headings, table_rows,
}
import ../rules/stem { Defect, Stem }
import ../rules/trunk { Trunk }

with test_tabs

test "each piece shows the figures behind its price, or why it has none" {
  tab = open_sale(plain_sale())
  enter(tab, "Place of a new cut", "5.5")
  expect table_rows(tab) == [
    "1 0.00–2.00 2.00 2.00 31 Thick A 0.150 6,000,000 900,000",
    "2 2.01–4.05 2.04 2.00 25 Thin A 0.098 2,000,000 196,000",
    "3 4.06–5.50 1.44 1.40 20 Thin A 0.043 1,000,000 43,000",
    "Waste 5.51–6.00 0.49 Too short",
  ]
}

test "every grade and every reason for waste is shown, and waste takes no number" {
  // The girth falls by 7.5 cm each metre.
  var wood = Stem(1200, 1200, 300)
  wood.mark(Defect { kind: :slight_bend, from: 300, to: 310 })
  wood.mark(Defect { kind: :sharp_bend, from: 500, to: 510 })
  wood.mark(Defect { kind: :heart_rot, from: 600, to: 610 })
  wood.mark(Defect { kind: :slight_bend, from: 900, to: 910 })
  var mixed = plain_sale()
  mixed.trunks = [Trunk("Mixed", wood)]
  mixed.trunks[0].set_cuts([50, 251, 452, 553, 654, 825, 926, 1099])
  mixed.terms.prices.fill_from_best(:c, 25)
  mixed.terms.prices.set_rate(0, 0, :b, none)
  mixed.terms.scaling.volume.step = 1
  tab = open_sale(mixed)
  expect table_rows(tab) == [
    "Waste 0.00–0.50 0.50 Too short",
    "1 0.51–2.51 2.00 2.00 32 Thick A 0.1608 6,000,000 964,800",
    "2 2.52–4.52 2.00 2.00 27 Thin B 0.1145 1,000,000 114,500",
    "3 4.53–5.53 1.00 1.00 24 Thin C 0.0452 250,000 11,300",
    "Waste 5.54–6.54 1.00 Rejected defect",
    "Waste 6.55–8.25 1.70 Unwanted length",
    "Waste 8.26–9.26 1.00 No price",
    "Waste 9.27–10.99 1.72 Unwanted length",
    "Waste 11.00–12.00 1.00 Too thin",
  ]

  expect tab.texts(css(".piece-labels .log-number")) == ["1", "2", "3"]
}

test "a later trunk's logs carry on from the numbers of the one before" {
  var two = plain_sale()
  two.trunks.push(copy two.trunks[0])
  two.trunks[1].name = "Second"
  tab = open_sale(two)
  tab.click(css(".tile", showing: "Second"))
  expect tab.texts(css(".log-table .log-number")) == ["3", "4"]
  expect tab.texts(css(".piece-labels .log-number")) == ["3", "4"]
}

test "a trunk with no logs and a piece of waste take no number, wherever the logs are numbered" {
  tab = open_desktop()
  tab.click(css(".tile", showing: "Tegalan"))
  for number in reverse 1..=3 { tab.click("Remove cut {number}") }
  tab.click(css(".tile", showing: "Kali"))
  add_defect(tab, "Heart rot", "3", "3.1")
  expect tab.texts(css(".piece-labels li")).map(it => it.cut(' ').0) == ["5", "Waste", "6", "Waste"]
  expect table_rows(tab).map(it => it.words().list()[..2].join(" "))
    == ["5 0.00–2.10", "Waste 2.11–4.20", "6 4.21–6.30", "Waste 6.31–6.80"]
  tab.click("Log list")
  expect tab.texts(css(".plan .log-number")) == ["1", "2", "3", "4", "5", "6"]
  expect tab.texts(css(".totals dt, .totals dd"))[..2] == ["6 logs, 0.573 m³", "Rp 1,821,150"]
}

test "a phone has just the columns that a price is checked by, with or without the mean" {
  tab = open_phone()
  expect table_headings(tab)
    == "No. | Paid, m | Thin end Ø, cm | Class | Grade | Volume, m³ | Price, Rp"
  expect table_rows(tab)[..2] == ["Waste Rejected defect", "1 2.00 32 A3 A 0.160 960,000"]
  tab.click("Buyer's table")
  tab.type("Volume is taken at", "the mean of both ends")
  for (screen, row) in [("Trunks", 1), ("Log list", 0)] {
    tab.click(role(:tab, screen))
    expect table_headings(tab)
      == "No. | Paid, m | Mean Ø, cm | Thin end Ø, cm | Class | Grade | Volume, m³ | Price, Rp"
    expect table_rows(tab)[row] == "1 2.00 34 32 A3 A 0.181 1,086,000"
  }
}
