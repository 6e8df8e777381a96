// The first half of a double click can leave the trunk under the pointer, for the second to land
// on.
import test_tabs { BrowserTab, css, role, wait }
import ../helpers { Hand, cut_marks, open_desktop, stroke, worth, worths }

with test_tabs

fn fill_in_new_trunk(tab: BrowserTab) {
  tab.click("Add a trunk")
  tab.type("Length", "6")
  tab.type("Girth at the butt", "150")
  tab.type("Girth at the top", "100")
}

test "a double click on Cancel changes nothing" {
  tab = open_desktop()
  tab.click(each("Cut", "Heart rot"))
  tab.click(each("Add a trunk", "New sale"))
  tab.double_click("Cancel")
  expect worth(tab) == "Rp 3,247,125" and tab.is_disabled("Undo")
}

test "a double click on Add gives a trunk with no cut and no defect" {
  tab = open_desktop()
  tab.click(each("Cut", "Heart rot"))
  fill_in_new_trunk(tab)
  tab.double_click("Add")
  expect tab.value("Length of the trunk") == "6.00"
  expect cut_marks(tab).is_empty() and tab.count(css(".defect-labels li")) == 0
}

test "a double click on a cut's cross only takes that cut away" {
  tab = open_desktop()
  tab.click(each("Cut", "Heart rot"))
  tab.focus("Cut 2")
  tab.double_click("Take away cut 2")
  expect cut_marks(tab) == ["2.10", "6.30", "8.40"] and tab.count(css(".defect-labels li")) == 2
  expect worths(tab) == ["Rp 1,964,250", "Rp 5,380,110"]
}

test "after a single click on Cancel, a click on the wood still cuts it" {
  tab = open_desktop()
  tab.click("Add a trunk")
  tab.click("Cancel")
  stroke(tab, :mouse, 100)
  expect cut_marks(tab) == ["1.00", "2.10", "4.20", "6.30", "8.40"] and worth(tab) == "Rp 3,696,525"
}
