// What a buyer who pays on the mean of a log's two ends does to one trunk, on every screen and on
// paper.
import test_tabs { BrowserTab, css, role }
import ../helpers { open_sale, table_rows }
import ../rules/example { example_sale }
import ../rules/rounding { VolumeAt }
import ../rules/sale { Sale }
import ../rules/stem { Measurement, Stem }
import ../rules/trunk { Trunk }

with test_tabs

const mean_rule =
  "A log is paid as a cylinder as thick as the mean of both ends: 0.7854 × mean² × length."
    + " Each end's diameter is rounded, and then so is their mean. Its class goes by its thinner end."

fn pojok_sale(volume_at: VolumeAt) -> Sale {
  var wood = Stem(600, 1750, 1350)
  wood.measure(Measurement { at: 200, girth: 1520 })
  var pojok = Sale { ..example_sale(), offer: 9_000_000, trunks: [Trunk("Pojok", wood)] }
  pojok.trunks[0].add_cut(310)
  pojok.terms.scaling.volume_at = volume_at
  pojok
}

fn headings(tab: BrowserTab) -> Text { tab.texts(css(".log-table th")).join(" | ") }

test "with the thinner end, neither the tables nor the paper speak of a mean" {
  tab = open_sale(pojok_sale(:thinner_end))
  expect table_rows(tab) == [
    "1 0.00–3.10 3.10 3.10 46 A4 A 0.515 9,600,000 4,944,000",
    "2 3.11–6.00 2.89 2.80 42 A4 A 0.387 8,500,000 3,289,500",
  ]

  expect not tab.screen().lower_ascii().contains("mean")
  tab.click("Log list")
  tab.set_printing(true)
  expect not tab.screen().lower_ascii().contains("mean")
  expect tab.texts(css(".small-print p"))
    == ["A log is paid as a cylinder as thick as its thinner end: 0.7854 × diameter² × length."]
}

test "with the mean, both tables show it beside the thin end, and the small print explains it" {
  tab = open_sale(pojok_sale(:mean))
  expect headings(tab).contains("Paid, m | Mean Ø, cm | Thin end Ø, cm | Class")
  expect table_rows(tab) == [
    "1 0.00–3.10 3.10 3.10 50 46 A4 A 0.608 9,600,000 5,836,800",
    "2 3.11–6.00 2.89 2.80 44 42 A4 A 0.425 8,500,000 3,612,500",
  ]

  tab.click("Log list")
  tab.resize(642, 970)
  tab.set_printing(true)
  expect headings(tab).contains("Paid, m | Mean Ø, cm | Thin end Ø, cm | Class")
  expect table_rows(tab) == [
    "1 Pojok 0.00–3.10 3.10 3.10 50 46 A4 A 0.608 9,600,000 5,836,800",
    "2 Pojok 3.11–6.00 2.89 2.80 44 42 A4 A 0.425 8,500,000 3,612,500",
  ]

  expect tab.texts(css(".small-print p")) == [mean_rule]
}

test "a phone keeps the sizes that a volume comes from, whichever way it's taken" {
  (volume_at, row) = each(
    (VolumeAt.thinner_end, "2 2.80 42 A4 A 0.387 3,289,500"),
    (VolumeAt.mean, "2 2.80 44 42 A4 A 0.425 3,612,500"),
  )

  tab = open_sale(pojok_sale(volume_at))
  tab.resize(360, 800)
  for name in ["Trunks", "Log list"] {
    tab.click(role(:tab, name))
    expect table_rows(tab)[1] == row
  }
}

test "the mean fits a phone, a tablet and A4 paper, in either language" {
  set_time_limit(120s)
  var wordy = pojok_sale(:mean)
  wordy.trunks[0].name = "Wulan ".repeat(5)
  wordy.trunks[0].add_cut(510)
  wordy.terms.scaling.length.step = 1
  wordy.terms.prices.set_rate(3, 2, :a, 96_000_000)
  tab = open_sale(wordy)
  expect table_rows(tab)[1].ends_with("Unwanted length")
  names = each(["Trunks", "Buyer's table", "Log list"], ["Batang", "Tabel pembeli", "Daftar kayu"])
  if names[0] == "Batang" { tab.click("Bahasa Indonesia") }
  for width in [360, 720, 820] {
    tab.resize(width, 800)
    for name in names {
      tab.click(role(:tab, name))
      expect not tab.overflows_horizontally(css("html, .log-table"))
    }
  }

  tab.resize(642, 970)
  tab.set_printing(true)
  expect not tab.overflows_horizontally(css("html, .log-table"))
}
