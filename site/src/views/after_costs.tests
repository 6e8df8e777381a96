// What her costs do to the example, on every screen and on paper.
import test_tabs { BrowserTab, becomes_true, css, open_tab, role }
import ../helpers {
  add_defect, cost_labels, cut_marks, enter, enter_cost, enter_usual_costs, finding, open_example,
  open_sale, plain_sale, print_on_a4, said_on_paper, said_on_screen, table_rows, worths,
}
import ../rules/costs { Costs }
import ../rules/fixtures { usual_costs }
import ../rules/sale { Sale }

with test_tabs

fn totals(tab: BrowserTab) -> List<Text> { tab.texts(css(".totals dt, .totals dd")) }

fn bar_widths(tab: BrowserTab) -> List<F64> {
  ["asked", "marked", "best"].map(name => tab.bounding_box(css(".{name} .bar div")).width)
}

test "a log that just pays its way is sold, and a rupiah more leaves it behind" {
  set_time_limit(120s)
  tab = open_example(Costs { hauling: 1_200_000 })
  expect table_rows(tab)[4].ends_with(" 50,400") and not said_on_screen(tab).contains("left behind")
  tab.click("Log list")
  expect totals(tab)[..2] == ["11 logs, 1.044 m³", "Rp 3,247,125"]
  expect totals(tab)[5..7] == ["Worth after costs", "Rp 1,994,325"]

  enter_cost(tab, "Loading", "1")
  expect table_rows(tab)[4] == "Waste 8.41–10.00 1.59 Not worth hauling"
  expect tab.texts(css(".length-sum"))
    == ["6.27 m of logs + 0.04 m of saw cuts + 3.69 m of waste = 10.00 m"]
  for said in [said_on_screen(tab), said_on_paper(tab)] {
    expect said.contains(" 2 logs cost more to load and haul than they fetch, and are left behind.")
    expect not said.contains("no price")
  }

  tab.click(css(".tile", showing: "Tegalan"))
  expect tab.texts(css(".piece-labels .log-number")) == ["4", "5", "6"]
  expect tab.texts(css(".piece-labels li")).last() == "Waste 1.89 m · Not worth hauling"
  tab.click("Log list")
  numbers: List<Text> = ["1", "2", "3", "4", "5", "6", "7", "8", "9"]
  expect tab.texts(css(".log-table .log-number")) == numbers
  expect tab.texts(css(".plan .log-number")) == numbers
  expect totals(tab)[..2] == ["9 logs, 0.962 m³", "Rp 3,148,725"]
  expect totals(tab)[7..9] == ["Worth after costs", "Rp 1,994,316"]
}

test "when every log is left behind, the offer is still checked, and no price is said to be missing" {
  tab = open_example(Costs { loading: 2_000_000 })
  said = said_on_screen(tab)
  expect said.starts_with("The offer is Rp 4,000,000 more than these logs are worth after costs.")
  expect worths(tab) == ["Rp 0", "Rp 182,800"]
  expect said.contains(" 11 logs cost more to load and haul than they fetch, and are left behind.")
  tab.click("Log list")
  expect tab.is_visible("No log is worth hauling.")
    and not tab.is_visible("No piece has a price yet.")
  expect totals(tab)[3..7]
    == ["Loading, 0 logs × Rp 2,000,000", "Rp 0", "Worth after costs", "Rp 0"]
}

test "each trunk's figure is its worth, and is said to be after costs" {
  tab = open_example(usual_costs)
  figures: List<Text> = [
    "Sumur Rp 1,212,950 after costs",
    "Tegalan Rp 975,050 after costs",
    "Kali Rp 151,525 after costs",
  ]

  expect tab.texts(css(".tile:not(.add)")) == figures
  tab.click("Log list")
  expect tab.texts(css(".plan h4")) == figures
}

test "a trunk that costs more than it fetches is counted, and a loss has a minus sign and no bar" {
  set_time_limit(120s)
  tab = open_example(Costs { felling: 500_000 })
  expect tab.texts(css(".tile .price")).last() == "−Rp 99,275"
  expect worths(tab)[0] == "Rp 1,747,125" and bar_widths(tab).all(width => width > 0.0)
  expect said_on_screen(tab).contains(" 1 trunk costs more than it fetches.")

  enter_cost(tab, "Papers and other costs", "4000000")
  expect worths(tab) == ["−Rp 2,252,875", "−Rp 119,890"]
  expect becomes_true(5s, () => bar_widths(tab)[1..] == [0.0, 0.0]) and bar_widths(tab)[0] > 0.0
  said = "The offer is Rp 6,252,875 more than these logs are worth after costs."
    + " 1 trunk costs more than it fetches. Better cuts would add Rp 2,132,985."
  expect said_on_screen(tab) == said and said_on_paper(tab) == said
  tab.click("Log list")
  expect tab.texts(css(".plan h4")).last() == "Kali −Rp 99,275 after costs"
  expect totals(tab)[7..9] == ["Worth after costs", "−Rp 2,252,875"]
}

test "a trunk that just breaks even isn't warned of, and every one that loses is" {
  (felling, warning) = each(
    (400_725, ""),
    (400_726, " 1 trunk costs more than it fetches."),
    (2_000_000, " 3 trunks cost more than they fetch."),
  )

  tab = open_example(Costs { felling })
  expect said_on_screen(tab).ends_with("after costs.{warning} Better cuts would add Rp 2,132,985.")
}

test "the list shows its working, from the logs' total down to the offer" {
  tab = open_example(usual_costs)
  tab.click("Log list")
  tab.set_printing(true)
  var lines = totals(tab)
  heading = lines.remove(2)
  expect heading == "Less your costs"
  expect lines.chunks(2).map(line => line.join(": ")) == [
    "11 logs, 1.044 m³: Rp 3,247,125",
    "Felling, 3 trunks × Rp 75,000: Rp 225,000",
    "Sawing, 10 cuts × Rp 10,000: Rp 100,000",
    "Loading, 11 logs × Rp 15,000: Rp 165,000",
    "Hauling, 1.044 m³ × Rp 400,000 Rounded down to the rupiah, log by log.: Rp 417,600",
    "Papers and other costs, 1 sale × Rp 300,000: Rp 300,000",
    "Worth after costs: Rp 2,039,525",
    "The offer: Rp 4,000,000",
  ]
}

test "hauling is rounded log by log, and a cost of 0 has no line" {
  tab = open_example(Costs { hauling: 333_333 })
  tab.click("Log list")
  expect tab.texts(css(".totals dd"))
    == ["Rp 3,247,125", "Rp 347,992", "Rp 2,899,133", "Rp 4,000,000"]
}

test "with every cost typed as 0, the verdicts and the paper say nothing of costs" {
  set_time_limit(120s)
  tab = open_tab("/")
  tab.click("Buyer's table")
  for label in cost_labels { enter(tab, label, "0") }
  expect worths(tab) == ["Rp 3,247,125", "Rp 5,380,110"]
  for name in ["Trunks", "Log list"] {
    tab.click(name)
    expect not tab.screen().lower_ascii().contains("cost")
  }
}

test "the offer is set against the worth after costs, on the screen and on paper" {
  set_time_limit(120s)
  tab = open_example(usual_costs)
  expect tab.texts(css(".offer :is(.marked, .best) > :is(span, strong)")) == [
    "Your 11 logs as marked, 1.044 m³, after costs",
    "Rp 2,039,525",
    "With the best cuts, after costs",
    "Rp 4,060,835",
  ]

  said = "The offer is Rp 1,960,475 more than these logs are worth after costs."
    + " Better cuts would add Rp 2,021,310."
  expect said_on_screen(tab) == said and said_on_paper(tab) == said
  enter(tab, "The offer", "2039525")
  expect said_on_screen(tab).starts_with("The offer is just what these logs are worth after costs.")
}

test "the green bars peak where a cut leaves her the most" {
  (costs, peak) = each((Costs {}, 640), (usual_costs, 450))
  tab = open_example(costs)
  tab.click(css(".tile", showing: "Tegalan"))
  tab.focus("Cut 3")
  expect tab.attribute(css(".payoff .peak"), "x") == "{peak - 5}"
}

test "the best cuts follow the costs" {
  set_time_limit(120s)
  tab = open_tab("/")
  tab.click("Use the best cuts on every trunk")
  enter_usual_costs(tab)
  expect worths(tab) == ["Rp 4,046,510", "Rp 4,060,835"]
  expect said_on_screen(tab).starts_with("The offer is Rp 46,510 short.")
  expect said_on_screen(tab).ends_with(" Better cuts would add Rp 14,325.")
  expect tab.texts(css(".best-cuts li")) == ["0.40", "3.50", "5.60", "9.00"]
  expect tab.has_text(finding, "Rp 2,686,025 after costs, which is ")
  tab.click("Use the best cuts on every trunk")
  expect said_on_screen(tab)
    == "The offer is Rp 60,835 short. It pays 98% of what these logs are worth after costs."
  tab.click("Log list")
  lines = totals(tab)
  expect lines[0].starts_with("11 logs") and lines[1] == "Rp 5,327,635"
  expect lines[5] == "Sawing, 10 cuts × Rp 10,000" and lines[14] == "Rp 4,060,835"
}

test "a proposal with no cuts can be taken, if sawing costs more than it brings in" {
  tab = open_example(Costs { sawing: 1_000_000 })
  tab.click(css(".tile", showing: "Kali"))
  expect tab.texts(css(".tile .price")).last() == "−Rp 2,599,275"
  expect tab.texts(finding) == ["Rp 0 after costs, which is Rp 2,599,275 more than your cuts."]
  tab.click("Use these cuts")
  expect cut_marks(tab).is_empty() and tab.texts(css(".tile .price")).last() == "Rp 0"
  expect tab.texts(finding)
    == ["No cuts at these steps would fetch more than they cost to saw, load and haul."]
}

test "a worth of Rp 0 isn't taken to mean that nothing sells, nor a loss that something does" {
  var even = Sale { ..plain_sale(), step: 50 }
  even.trunks[0].set_cuts([250, 491])
  even.terms.costs.felling = 1_266_000
  tab = open_sale(even)
  expect worths(tab) == ["Rp 0", "Rp 0"] and tab.is_disabled("Use these cuts")
  expect tab.texts(finding)
    == ["Your cuts beat the best at these steps, which would leave −Rp 28,000 after costs."]
  add_defect(tab, "Heart rot", "0", "6")
  expect tab.texts(finding) == ["No cuts at these steps give a log that the buyer has a price for."]
}

test "the worth follows a cost that's cleared, and its Undo, and outlasts a reload" {
  tab = open_example(usual_costs)
  enter_cost(tab, "Felling", "")
  expect worths(tab) == ["Rp 2,264,525", "Rp 4,285,835"]
  tab.click("Undo")
  expect worths(tab) == ["Rp 2,039,525", "Rp 4,060,835"]
  tab.reload()
  expect worths(tab) == ["Rp 2,039,525", "Rp 4,060,835"]
}

// Some logs are sold and some left behind, and every trunk makes a large loss.
const ruinous_costs = Costs {
  felling: 100_000_000,
  sawing: 100_000_000,
  loading: 45_000,
  hauling: 1_200_000,
  papers: 100_000_000,
}

test "in Indonesian, the costs and their warnings are too" {
  tab = open_example(ruinous_costs)
  tab.click("Bahasa Indonesia")
  expect worths(tab)[0] == "−Rp 1.398.360.050"
  expect said_on_screen(tab).starts_with(
    "Tawaran lebih tinggi Rp 1.402.360.050 daripada nilai gelondong ini setelah biaya."
      + " 6 gelondong ditinggal, karena biaya muat dan angkutnya melebihi harganya."
      + " 3 batang biayanya melebihi hasilnya."
  )

  expect table_rows(tab)[4].ends_with("Tak layak angkut")
  tab.click("Tabel pembeli")
  expect tab.value("Angkut") == "1.200.000"
  tab.click("Daftar kayu")
  expect tab.texts(css(".totals dt"))[1..8] == [
    "Dikurangi biaya Anda",
    "Tebang, 3 batang × Rp 100.000.000",
    "Gergaji, 10 potongan × Rp 100.000.000",
    "Muat, 5 gelondong × Rp 45.000",
    "Angkut, 0,644 m³ × Rp 1.200.000 Dibulatkan ke bawah ke rupiah, per gelondong.",
    "Surat dan biaya lain, 1 penjualan × Rp 100.000.000",
    "Nilai setelah biaya",
  ]
}

test "the costs fit a phone and A4 paper, in either language" {
  set_time_limit(120s)
  tab = open_example(ruinous_costs)
  tab.resize(360, 800)
  names = each(["Trunks", "Buyer's table", "Log list"], ["Batang", "Tabel pembeli", "Daftar kayu"])
  if names[0] == "Batang" { tab.click("Bahasa Indonesia") }
  parts =
    css("html, .log-table, .offer .figure, .tile, .costs :is(label, input), .totals, .plan h4")
  for name in names {
    tab.click(role(:tab, name))
    expect not tab.overflows_horizontally(parts)
  }

  print_on_a4(tab)
  expect not tab.overflows_horizontally(parts)
}
