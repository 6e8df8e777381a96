// Which movements of a finger or a mouse change the trunk, and which only scroll or zoom.
import test_tabs { BrowserTab }
import ../helpers {
  along_sumur, cut_marks, cutter, enter, open_desktop, open_phone, stroke, worth, worths,
}

with test_tabs

fn is_untouched(tab: BrowserTab) -> Bool {
  worth(tab) == "Rp 3,247,125" and tab.is_disabled("Undo")
}

// Two fingers go down at the first two places, and move to the last two.
fn pinch(tab: BrowserTab, from: (Int, Int), to: (Int, Int)) {
  xs = [from.0, from.1, to.0, to.1].map(place => along_sumur(tab, place))
  tab.finger_down(cutter, xs[0], 80.0)
  tab.finger_down(cutter, xs[1], 80.0, finger: 2)
  tab.finger_move(cutter, xs[2], 80.0)
  tab.finger_move(cutter, xs[3], 80.0, finger: 2)
  tab.finger_up()
  tab.finger_up(finger: 2)
}

test "a swipe up from a mark or from the wood scrolls the page, and changes nothing" {
  (tool, place) = each(("Cut", 210), ("Heart rot", 300))
  tab = open_phone()
  tab.tap(tool)
  tab.point_at(cutter, 0.0, 80.0)
  before = tab.bounding_box(cutter).y
  stroke(tab, :finger, place, [(-10.0, -150.0)])
  expect tab.bounding_box(cutter).y < before - 100.0
  expect is_untouched(tab)
}

test "a pinch marks no rot" {
  tab = open_phone()
  tab.tap("Heart rot")
  pinch(tab, (250, 300), (170, 380))
  expect is_untouched(tab)
}

test "one finger still drags a cut" {
  tab = open_phone()
  stroke(tab, :finger, 210, [(along_sumur(tab, 40), 0.0)])
  expect cut_marks(tab) == ["2.50", "4.20", "6.30", "8.40"] and worth(tab) == "Rp 2,824,725"
}

test "one finger still drags out rot" {
  tab = open_phone()
  tab.tap("Heart rot")
  stroke(tab, :finger, 250, [(along_sumur(tab, 50), 0.0)])
  expect tab.value("Start of defect 3") == "2.50" and tab.value("End of defect 3") == "3.00"
  expect worths(tab) == ["Rp 2,287,125", "Rp 4,958,510"]
}

test "a tap that slips leaves a cut between the steps" {
  tab = open_phone()
  enter(tab, "Place of cut 2", "4.11")
  stroke(tab, :finger, 411, [(-2.0, 0.0)])
  expect cut_marks(tab) == ["2.10", "4.11", "6.30", "8.40"] and worth(tab) == "Rp 3,262,875"
}

test "a click that slips still marks rot" {
  tab = open_desktop()
  tab.click("Heart rot")
  stroke(tab, :mouse, 299, [(3.0, 0.0)])
  expect worth(tab) == "Rp 2,287,125"
  expect tab.value("Start of defect 3") == "2.90" and tab.value("End of defect 3") == "3.10"
}
