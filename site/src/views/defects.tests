import test_tabs { BrowserTab, css }
import ../helpers { add_defect, enter, middle_trunk, open_middle_trunk, open_sale, plain_sale }

with test_tabs

fn grades(tab: BrowserTab) -> List<Int> {
  ["a", "b", "waste"].map(grade => tab.count(css(".cutter [data-grade={grade}]")))
}

test "a defect is added, stretched over a cut, made worse and removed" {
  tab = open_sale(plain_sale())
  add_defect(tab, "Slight bend", "1", "2")
  expect grades(tab) == [1, 1, 1]
  enter(tab, "End of defect 1", "2.02")
  expect grades(tab) == [0, 2, 1]
  tab.type("Kind of defect 1", "Heart rot")
  expect grades(tab) == [0, 0, 3] and tab.count(css(".cutter .rot")) == 1
  tab.click("Remove defect 1")
  expect grades(tab) == [2, 0, 1] and tab.count(css(".cutter .rot")) == 0
}

test "a defect that's backward, empty or beyond the top is refused" {
  tab = open_sale(plain_sale())
  (from, to) = each(("3", "2"), ("2", "2"), ("5", "6.01"))
  add_defect(tab, "Heart rot", from, to)
  expect tab.is_visible("A defect has to end after it starts, and within the trunk's 6.00 m.")
  expect tab.is_disabled("Undo")
}

fn marked(tab: BrowserTab) -> List<Text> {
  middle_trunk(tab).wood.defects.map(it => "{it.kind.name} {it.from}–{it.to}")
}

test "a defect is changed and removed in its own row of its own trunk" {
  tab = open_middle_trunk()
  enter(tab, "Start of defect 2", "2.9")
  enter(tab, "End of defect 2", "3.4")
  tab.type("Kind of defect 2", "Heart rot")
  expect marked(tab) == ["slight_bend 10–20", "heart_rot 290–340", "surface_rot 710–720"]
  tab.click("Remove defect 2")
  expect marked(tab) == ["slight_bend 10–20", "surface_rot 710–720"]
}
