// What a buyer who pays on the mean of a log's two ends does to one trunk, on every screen and on
// paper.
import test_tabs { BrowserTab, css, role }
import ../helpers {
  cut_marks, enter_cost, enter_usual_costs, open_sale, print_on_a4, said_on_paper, said_on_screen,
  stored_sale, table_headings, table_rows, worth, worths,
}
import ../rules/example { example_sale }
import ../rules/rounding { VolumeAt }
import ../rules/sale { Sale }
import ../rules/stem { Measurement, Stem }
import ../rules/trunk { Trunk }

with test_tabs

const mean_rule =
  "A log is paid as a cylinder as thick as the mean of both ends: 0.7854 × mean² × length."
    + " Each end's diameter is rounded, and then so is their mean. Its class goes by its thinner end."

fn pojok_sale(volume_at: VolumeAt) -> Sale {
  var wood = Stem(600, 1750, 1350)
  wood.measure(Measurement { at: 200, girth: 1520 })
  var pojok = Sale { ..example_sale(), offer: 9_000_000, trunks: [Trunk("Pojok", wood)] }
  pojok.trunks[0].add_cut(310)
  pojok.terms.scaling.volume_at = volume_at
  pojok
}

// This leaves the tab on the Trunks screen.
fn choose(tab: BrowserTab, field: Str, choice: Str) {
  tab.click("Buyer's table")
  tab.type(field, choice)
  tab.click("Trunks")
}

fn choose_mean(tab: BrowserTab) { choose(tab, "Volume is taken at", "the mean of both ends") }

test "with the thinner end, neither the tables nor the paper speak of a mean" {
  tab = open_sale(pojok_sale(:thinner_end))
  expect table_rows(tab) == [
    "1 0.00–3.10 3.10 3.10 46 A4 A 0.515 9,600,000 4,944,000",
    "2 3.11–6.00 2.89 2.80 42 A4 A 0.387 8,500,000 3,289,500",
  ]

  expect not tab.screen().lower_ascii().contains("mean")
  tab.click("Log list")
  tab.set_printing(true)
  expect not tab.screen().lower_ascii().contains("mean")
  expect not tab.is_visible("Less your costs")
  expect tab.texts(css(".small-print p"))
    == ["A log is paid as a cylinder as thick as its thinner end: 0.7854 × diameter² × length."]
}

test "with the mean, both tables show it beside the thin end, and the small print explains it" {
  tab = open_sale(pojok_sale(:mean))
  expect table_headings(tab).contains("Paid, m | Mean Ø, cm | Thin end Ø, cm | Class")
  expect table_rows(tab) == [
    "1 0.00–3.10 3.10 3.10 50 46 A4 A 0.608 9,600,000 5,836,800",
    "2 3.11–6.00 2.89 2.80 44 42 A4 A 0.425 8,500,000 3,612,500",
  ]

  tab.click("Log list")
  print_on_a4(tab)
  expect table_headings(tab).contains("Paid, m | Mean Ø, cm | Thin end Ø, cm | Class")
  expect table_rows(tab) == [
    "1 Pojok 0.00–3.10 3.10 3.10 50 46 A4 A 0.608 9,600,000 5,836,800",
    "2 Pojok 3.11–6.00 2.89 2.80 44 42 A4 A 0.425 8,500,000 3,612,500",
  ]

  expect tab.texts(css(".small-print p")) == [mean_rule]
}

test "a phone keeps the sizes that a volume comes from, whichever way it's taken" {
  (volume_at, row) = each(
    (VolumeAt.thinner_end, "2 2.80 42 A4 A 0.387 3,289,500"),
    (VolumeAt.mean, "2 2.80 44 42 A4 A 0.425 3,612,500"),
  )

  tab = open_sale(pojok_sale(volume_at))
  tab.resize(360, 800)
  for name in ["Trunks", "Log list"] {
    tab.click(role(:tab, name))
    expect table_rows(tab)[1] == row
  }
}

test "the mean fits a phone, a tablet and A4 paper, in either language" {
  set_time_limit(120s)
  var wordy = pojok_sale(:mean)
  wordy.trunks[0].name = "Wulan ".repeat(5)
  wordy.trunks[0].add_cut(510)
  wordy.terms.scaling.length.step = 1
  wordy.terms.prices.set_rate(3, 2, :a, 96_000_000)
  tab = open_sale(wordy)
  expect table_rows(tab)[1].ends_with("Unwanted length")
  names = each(["Trunks", "Buyer's table", "Log list"], ["Batang", "Tabel pembeli", "Daftar kayu"])
  if names[0] == "Batang" { tab.click("Bahasa Indonesia") }
  for width in [360, 720, 820] {
    tab.resize(width, 800)
    for name in names {
      tab.click(role(:tab, name))
      expect not tab.overflows_horizontally(css("html, .log-table"))
    }
  }

  print_on_a4(tab)
  expect not tab.overflows_horizontally(css("html, .log-table"))
}

test "the comparison and the proposal follow the choice at once, and her own cut stays" {
  tab = open_sale(pojok_sale(:thinner_end))
  expect worths(tab) == ["Rp 8,233,500", "Rp 8,478,400"]
  expect said_on_screen(tab).starts_with("The offer is Rp 766,500 more than these logs are worth.")
  expect tab.texts(css(".best-cuts li")) == ["3.70"]

  choose_mean(tab)
  expect worths(tab) == ["Rp 9,449,300", "Rp 9,809,000"]
  expect tab.is_visible("Your 2 logs as marked, 1.033 m³")
  expect tab.texts(css(".best-cuts li")) == ["3.90"] and cut_marks(tab) == ["3.10"]
  said = "The offer is Rp 449,300 short. It pays 95% of what these logs are worth."
    + " Better cuts would add Rp 359,700."
  expect said_on_screen(tab) == said and said_on_paper(tab) == said
}

test "the green bars follow the choice" {
  tab = open_sale(pojok_sale(:thinner_end))
  tab.focus("Cut 1")
  expect tab.attribute(css(".payoff .peak"), "x") == "{370 - 5}"
  choose_mean(tab)
  tab.focus("Cut 1")
  expect tab.attribute(css(".payoff .peak"), "x") == "{390 - 5}"
}

test "each end is rounded the buyer's way, and then so is their mean" {
  tab = open_sale(pojok_sale(:mean))
  choose(tab, "Diameter: which way to round", "to the nearest")
  expect worth(tab) == "Rp 10,099,300"
  expect table_rows(tab) == [
    "1 0.00–3.10 3.10 3.10 52 47 A4 A 0.658 9,600,000 6,316,800",
    "2 3.11–6.00 2.89 2.80 45 43 A4 A 0.445 8,500,000 3,782,500",
  ]
}

test "the bark comes off each end, and not off their mean as well" {
  tab = open_sale(pojok_sale(:mean))
  choose(tab, "Bark taken off the diameter", "2 cm")
  expect worth(tab) == "Rp 8,665,500"
  expect table_rows(tab) == [
    "1 0.00–3.10 3.10 3.10 48 44 A4 A 0.560 9,600,000 5,376,000",
    "2 3.11–6.00 2.89 2.80 42 40 A4 A 0.387 8,500,000 3,289,500",
  ]
}

test "hauling goes by the volume that's paid for" {
  (volume_at, volume, hauling, left) = each(
    (VolumeAt.thinner_end, "0.902", "Rp 360,800", "Rp 7,457,700"),
    (VolumeAt.mean, "1.033", "Rp 413,200", "Rp 8,621,100"),
  )

  tab = open_sale(pojok_sale(volume_at))
  enter_usual_costs(tab)
  tab.click("Log list")
  expect tab.texts(css(".totals dt"))[1] == "Less your costs"
  expect tab.texts(css("dt.charge"))[3].starts_with("Hauling, {volume} m³ × Rp 400,000")
  expect tab.texts(css(".totals dd"))[1..7]
    == ["Rp 75,000", "Rp 10,000", "Rp 30,000", hauling, "Rp 300,000", left]
}

test "a log that's left behind at its thinner end can pay its way at the mean" {
  tab = open_sale(pojok_sale(:thinner_end))
  enter_cost(tab, "Loading", "3,500,000")
  expect table_rows(tab)[1] == "Waste 3.11–6.00 2.89 Not worth hauling"
  expect worth(tab) == "Rp 1,444,000" and said_on_screen(tab).contains("left behind")
  choose_mean(tab)
  expect tab.texts(css(".log-table .log-number")) == ["1", "2"]
  expect worth(tab) == "Rp 2,449,300" and not said_on_screen(tab).contains("left behind")
}

test "a swelling between a log's ends plays no part" {
  var wood = Stem(200, 1300, 1500)
  wood.measure(Measurement { at: 100, girth: 1700 })
  tab = open_sale(Sale { ..pojok_sale(:mean), trunks: [Trunk("Swollen", wood)] })
  expect table_rows(tab) == ["1 0.00–2.00 2.00 2.00 44 41 A4 A 0.304 8,500,000 2,584,000"]
  choose(tab, "Volume is taken at", "the thinner end")
  expect table_rows(tab) == ["1 0.00–2.00 2.00 2.00 41 A4 A 0.264 8,500,000 2,244,000"]
}

test "the choice changes nothing else, can be undone, and outlasts a reload" {
  tab = open_sale(pojok_sale(:thinner_end))
  choose_mean(tab)
  expect stored_sale(tab) == pojok_sale(:mean)
  tab.click("Undo")
  expect worth(tab) == "Rp 8,233,500" and not table_headings(tab).contains("Mean")
  tab.click("Redo")
  expect table_headings(tab).contains("Mean Ø, cm")
  tab.click("Undo")
  choose_mean(tab)
  tab.reload()
  expect worth(tab) == "Rp 9,449,300"
  tab.click("Buyer's table")
  expect tab.value("Volume is taken at") == "mean" and tab.is_visible(mean_rule)
}

test "only the next sale with the same buyer's table keeps the mean" {
  (choice, kept) = each(
    ("With the same buyer's table", "mean"),
    ("With a blank price table", "thinner_end"),
    ("With the example", "thinner_end"),
  )

  tab = open_sale(pojok_sale(:mean))
  tab.click("New sale")
  tab.click(choice)
  tab.click("Buyer's table")
  expect tab.value("Volume is taken at") == kept and tab.is_visible(mean_rule) == (kept == "mean")
}

test "in Indonesian, the choice, the column and the small print are too" {
  tab = open_sale(pojok_sale(:thinner_end))
  tab.click("Bahasa Indonesia")
  tab.click("Tabel pembeli")
  tab.type("Isi dihitung dari", "rata-rata kedua ujung")
  tab.click("Daftar kayu")
  expect worth(tab) == "Rp 9.449.300" and table_headings(tab).contains("Ø rata-rata, cm")
  expect tab.has_text(css(".small-print p"), "silinder setebal rata-rata kedua ujungnya")
}

test "a sale that was saved before there was a choice opens at the thinner end" {
  tab = open_sale(pojok_sale(:mean))
  tab.store(:unsent, "teak-sale", saved_without_choice)
  tab.reload()
  tab.click("Buyer's table")
  expect worth(tab) == "Rp 8,203,500" and tab.value("Volume is taken at") == "thinner_end"
}

// This is Pojok with one class of prices and Rp 15,000 for loading, as the page saved a sale then.
const saved_without_choice = `{"grower_name":"","buyer_name":"","terms":{"prices":{"classes":[`
  + `{"name":"A4","from":40,"cells":[{"a":8500000},{"a":9600000}]}],`
  + `"bands":[{"shortest":200,"longest":290},{"shortest":300,"longest":400}]},`
  + `"scaling":{"bark":0,"diameter":{"direction":"down","step":1},`
  + `"length":{"direction":"down","step":10},"volume":{"direction":"down","step":10}},`
  + `"grading":{"slight_bend":"b","sharp_bend":"c","surface_rot":"c","heart_rot":"rejected"},`
  + `"kerf":1,"costs":{"felling":0,"sawing":0,"loading":15000,"hauling":0,"papers":0}},`
  + `"trunks":[{"name":"Pojok","wood":{"measurements":[{"at":0,"girth":1750},`
  + `{"at":200,"girth":1520},{"at":600,"girth":1350}],"defects":[]},"cuts":[310]}],`
  + `"step":10,"is_table_from_example":false}`
