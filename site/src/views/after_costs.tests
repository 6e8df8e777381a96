// What her costs do to the example, on every screen and on paper.
import test_tabs { BrowserTab, css }
import ../helpers { enter_cost, open_example, said_on_paper, said_on_screen, table_rows }
import ../rules/costs { Costs }
import ../rules/fixtures { usual_costs }

with test_tabs

fn totals(tab: BrowserTab) -> List<Text> { tab.texts(css(".totals dt, .totals dd")) }

test "a log that just pays its way is sold, and a rupiah more leaves it behind" {
  set_time_limit(120s)
  tab = open_example(Costs { hauling: 1_200_000 })
  expect table_rows(tab)[4].ends_with(" 50,400") and not said_on_screen(tab).contains("left behind")
  tab.click("Log list")
  expect totals(tab)[..2] == ["11 logs, 1.044 m³", "Rp 3,247,125"]
  expect totals(tab)[4..6] == ["Worth after costs", "Rp 1,994,325"]

  enter_cost(tab, "Loading", "1")
  expect table_rows(tab)[4] == "Waste 8.41–10.00 1.59 Not worth hauling"
  expect tab.texts(css(".length-sum"))
    == ["6.27 m of logs + 0.04 m of saw cuts + 3.69 m of waste = 10.00 m"]
  for said in [said_on_screen(tab), said_on_paper(tab)] {
    expect said.contains(" 2 logs cost more to load and haul than they fetch, and are left behind.")
    expect not said.contains("no price")
  }

  tab.click(css(".tile", showing: "Tegalan"))
  expect tab.texts(css(".piece-labels .log-number")) == ["4", "5", "6"]
  expect tab.texts(css(".piece-labels li")).last() == "Waste 1.89 m · Not worth hauling"
  tab.click("Log list")
  numbers: List<Text> = ["1", "2", "3", "4", "5", "6", "7", "8", "9"]
  expect tab.texts(css(".log-table .log-number")) == numbers
  expect tab.texts(css(".plan .log-number")) == numbers
  expect totals(tab)[..2] == ["9 logs, 0.962 m³", "Rp 3,148,725"]
  expect totals(tab)[6..8] == ["Worth after costs", "Rp 1,994,316"]
}

test "when every log is left behind, the offer is still checked, and no price is said to be missing" {
  tab = open_example(Costs { loading: 2_000_000 })
  said = said_on_screen(tab)
  expect said.starts_with("The offer is Rp 4,000,000 more than these logs are worth")
  expect said.contains(" 11 logs cost more to load and haul than they fetch, and are left behind.")
  tab.click("Log list")
  expect tab.is_visible("No log is worth hauling.")
    and not tab.is_visible("No piece has a price yet.")
  expect totals(tab)[2..6]
    == ["Loading, 0 logs × Rp 2,000,000", "Rp 0", "Worth after costs", "Rp 0"]
}

test "each trunk's figure is its worth, and is said to be after costs" {
  tab = open_example(usual_costs)
  figures: List<Text> = [
    "Sumur Rp 1,212,950 after costs",
    "Tegalan Rp 975,050 after costs",
    "Kali Rp 151,525 after costs",
  ]

  expect tab.texts(css(".tile:not(.add)")) == figures
  tab.click("Log list")
  expect tab.texts(css(".plan h4")) == figures
}

test "a trunk that costs more than it fetches has a minus sign" {
  tab = open_example(Costs { felling: 500_000 })
  expect tab.texts(css(".tile .price")).last() == "−Rp 99,275"
  tab.click("Log list")
  expect tab.texts(css(".plan h4")).last() == "Kali −Rp 99,275 after costs"
}

test "the list shows its working, from the logs' total down to the offer" {
  tab = open_example(usual_costs)
  tab.click("Log list")
  tab.set_printing(true)
  expect totals(tab).chunks(2).map(line => line.join(": ")) == [
    "11 logs, 1.044 m³: Rp 3,247,125",
    "Felling, 3 trunks × Rp 75,000: Rp 225,000",
    "Sawing, 10 cuts × Rp 10,000: Rp 100,000",
    "Loading, 11 logs × Rp 15,000: Rp 165,000",
    "Hauling, 1.044 m³ × Rp 400,000 Rounded down to the rupiah, log by log.: Rp 417,600",
    "Papers and other costs, 1 sale × Rp 300,000: Rp 300,000",
    "Worth after costs: Rp 2,039,525",
    "The offer: Rp 4,000,000",
  ]
}

test "hauling is rounded log by log, and a cost of 0 has no line" {
  tab = open_example(Costs { hauling: 333_333 })
  tab.click("Log list")
  expect tab.texts(css(".totals dd"))
    == ["Rp 3,247,125", "Rp 347,992", "Rp 2,899,133", "Rp 4,000,000"]
}
