import test_tabs { BrowserTab, open_tab }
import ../helpers { cost_labels, enter, enter_usual_costs, open_example, stored_sale, worth }
import ../rules/fixtures { usual_costs }

with test_tabs

const usual: List<Text> = ["75,000", "10,000", "15,000", "400,000", "300,000"]
const blank: List<Text> = ["", "", "", "", ""]

// This leaves the tab on the buyer's screen.
fn fields(tab: BrowserTab) -> List<Text> {
  tab.click("Buyer's table")
  cost_labels.map(label => tab.value(label))
}

fn open_with_usual_costs() -> BrowserTab {
  tab = open_example(usual_costs)
  tab.click("Buyer's table")
  tab
}

test "each cost is saved as its own, and the hint says which to enter" {
  tab = open_tab("/")
  enter_usual_costs(tab)
  expect stored_sale(tab)?.terms.costs == usual_costs and fields(tab) == usual
  expect tab.is_visible("Enter just the costs that the lump sum would spare you.")
}

test "a bad cost is refused, and the old one stays" {
  set_time_limit(120s)
  tab = open_with_usual_costs()
  enter(tab, "Felling", each("-5", "abc", "100,000,001"))
  expect tab.is_visible("Felling: type a number from 0 to 100,000,000 (Rp).")
  expect stored_sale(tab)?.terms.costs == usual_costs and fields(tab) == usual
}

test "a cost that's cleared or typed as 0 is gone, until Undo brings it back" {
  set_time_limit(120s)
  tab = open_with_usual_costs()
  enter(tab, "Felling", each("", "0"))
  expect stored_sale(tab)?.terms.costs == Costs { ..usual_costs, felling: 0 }
  tab.click("Undo")
  expect fields(tab) == usual
  tab.reload()
  expect fields(tab) == usual
}

test "only the next sale with the same buyer's table keeps the costs" {
  set_time_limit(120s)
  tab = open_with_usual_costs()
  choice = each("With the same buyer's table", "With a blank price table", "With the example")
  tab.click("New sale")
  tab.click(choice)
  expect fields(tab) == if choice == "With the same buyer's table" { usual } else { blank }
}

test "a sale that was saved before there were costs opens with its own figures, and none" {
  tab = open_tab("/")
  tab.store(:unsent, "teak-sale", saved_without_costs)
  tab.reload()
  expect worth(tab) == "Rp 1,096,000" and fields(tab) == blank
}

// This is `plain_sale`, as the page saved it then.
const saved_without_costs = `{"grower_name":"","buyer_name":"","terms":{"prices":{"classes":[`
  + `{"name":"Thin","from":15,"cells":[{"a":1000000,"b":500000},{"a":2000000,"b":1000000}]},`
  + `{"name":"Thick","from":30,"cells":[{"a":4000000,"b":2000000},{"a":6000000,"b":3000000}]}],`
  + `"bands":[{"shortest":100,"longest":150},{"shortest":200,"longest":290}]},`
  + `"scaling":{"bark":0,"diameter":{"direction":"down","step":1},`
  + `"length":{"direction":"down","step":10},"volume":{"direction":"down","step":10}},`
  + `"grading":{"slight_bend":"b","sharp_bend":"c","surface_rot":"c","heart_rot":"rejected"},`
  + `"kerf":1},"trunks":[{"name":"Jati","wood":{"measurements":[{"at":0,"girth":1200},`
  + `{"at":600,"girth":600}],"defects":[]},"cuts":[200,405]}],`
  + `"step":10,"is_table_from_example":false}`
