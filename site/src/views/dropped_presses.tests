// The presses on the trunk that change nothing: a scroll, a pinch, and a drag that's interrupted.
import test_tabs { BrowserTab, css, open_tab }
import ../helpers {
  along, cut_marks, cutter, drawing, grips, hold, is_untouched, open_desktop, open_phone, open_sale,
  plain_sale, point, stroke, table_rows, worth,
}

with test_tabs

// Two fingers go down at the first two places, and move to the last two.
fn pinch(tab: BrowserTab, from: (Int, Int), to: (Int, Int)) {
  xs = [from.0, from.1, to.0, to.1].map(place => along(tab, place))
  tab.finger_down(cutter, xs[0], 80.0)
  tab.finger_down(cutter, xs[1], 80.0, finger: 2)
  tab.finger_move(cutter, xs[2], 80.0)
  tab.finger_move(cutter, xs[3], 80.0, finger: 2)
  tab.finger_up()
  tab.finger_up(finger: 2)
}

test "a swipe up from a mark or from the wood scrolls the page, and changes nothing" {
  (tool, place) = each(("Cut", 210), ("Heart rot", 300))
  tab = open_phone()
  tab.tap(tool)
  tab.point_at(cutter, 0.0, 80.0)
  before = tab.bounding_box(cutter).y
  stroke(tab, :finger, place, [(-10.0, -150.0)])
  expect tab.bounding_box(cutter).y < before - 100.0
  expect is_untouched(tab)
}

test "a pinch marks no rot" {
  tab = open_phone()
  tab.tap("Heart rot")
  pinch(tab, (250, 300), (170, 380))
  expect is_untouched(tab)
}

const tools: List<Text> = ["Cut", "Slight bend", "Sharp bend", "Surface rot", "Heart rot"]

test "with any tool, a finger that sets off up or down changes nothing, wherever it goes on to" {
  set_time_limit(120s)
  tab = open_phone()
  tab.tap(tools[each(0..tools.size)])
  (place, y) = grips[each(0..grips.size)]
  paths: List<List<(F64, F64)>> = [
    [(0.0, 6.0)],
    [(-6.0, -8.0)],
    [(50.0, -60.0)],
    [(-10.0, 90.0)],
    [(1.0, -8.0), (60.0, -8.0)],
    [(0.0, -40.0), (0.0, 0.0)],
  ]

  for path in paths {
    tab.hover(css(".length-sum"))  // This leaves room under the trunk for the finger.
    stroke(tab, :finger, place, path, y: y)
    expect is_untouched(tab)
  }
}

test "with any tool, a second finger drops the drag, and neither finger starts another" {
  set_time_limit(120s)
  tab = open_phone()
  tab.tap(tools[each(0..tools.size)])
  for (place, y) in grips {
    for (dragged, lifted) in [(0.0, 1), (0.0, 2), (30.0, 1), (30.0, 2)] {
      x = along(tab, place)
      tab.finger_down(cutter, x, y)
      if dragged > 0.0 { tab.finger_move(cutter, x + dragged, y) }
      tab.finger_down(cutter, 60.0, 80.0, finger: 2)
      tab.finger_up(finger: lifted)
      tab.finger_down(cutter, 90.0, 80.0, finger: lifted)
      tab.finger_up(finger: lifted)
      tab.finger_up(finger: 3 - lifted)
      expect is_untouched(tab)
    }
  }
}

test "a swipe that's only just more up than sideways scrolls the page too" {
  tab = open_phone()
  tab.tap(each("Cut", "Heart rot"))
  tab.hover(css(".length-sum"))
  before = tab.bounding_box(cutter).y
  stroke(tab, :finger, 210, [(-70.0, -80.0)])
  expect tab.bounding_box(cutter).y < before - 40.0 and is_untouched(tab)
}

test "a finger that scrolls the page over the wood makes no cut, but a tap does" {
  tab = open_sale(plain_sale())
  tab.finger_down(drawing, 100.0, 100.0)
  tab.finger_move(drawing, 100.0, -100.0)
  tab.finger_up()
  expect cut_marks(tab) == ["2.00", "4.05"]
  tab.tap(drawing)
  expect cut_marks(tab) == ["2.00", "3.00", "4.05"]
}

test "a second finger drops a drag" {
  tab = open_sale(plain_sale())
  tab.finger_down("Cut 1", 16.0, 80.0)
  tab.finger_move(drawing, 250.0, 80.0)
  tab.finger_down("Cut 2", 16.0, 80.0, finger: 2)
  tab.finger_move(drawing, 500.0, 80.0, finger: 2)
  tab.finger_up(finger: 2)
  tab.finger_up()
  expect cut_marks(tab) == ["2.00", "4.05"] and tab.is_disabled("Undo")
}

test "a finger drags a cut, and an interrupted touch leaves no trace" {
  tab = open_sale(plain_sale())
  tab.finger_down("Cut 1", 16.0, 80.0)
  tab.finger_move(drawing, 300.0, 80.0)
  expect cut_marks(tab) == ["3.00", "4.05"]
  tab.cancel_touch()
  expect cut_marks(tab) == ["2.00", "4.05"] and tab.is_disabled("Undo")
}

test "Escape puts a dragged cut back" {
  tab = open_sale(plain_sale())
  hold(tab, :mouse, 200)
  point(tab, 300)
  tab.press("escape")
  point(tab, 320)
  tab.pointer_up()
  expect cut_marks(tab) == ["2.00", "4.05"] and tab.is_disabled("Undo")
}

test "a drag that's left for another screen doesn't get into the log list" {
  tab = open_sale(plain_sale())
  hold(tab, :mouse, 200)
  point(tab, 281)
  tab.press_in("Trunks", "end")
  tab.pointer_up()
  expect table_rows(tab).size == 2 and worth(tab) == "Rp 1,096,000"
}

test "another tab's change ends a drag here, and can't be undone from here" {
  set_time_limit(120s)
  tab = open_sale(plain_sale())
  tab.press_in("Cut 1", "right")
  other = open_tab("/")
  hold(tab, :mouse, 405)
  point(tab, 500)
  other.press_in("Cut 1", "delete")
  tab.pointer_up()
  expect cut_marks(tab) == ["4.05"] and cut_marks(other) == ["4.05"]
  expect tab.is_disabled("Undo")
}

test "a right click on the wood changes nothing" {
  tab = open_desktop()
  tab.click(each("Cut", "Heart rot"))
  point(tab, 300)
  tab.right_click(cutter)
  expect is_untouched(tab)
}

test "Escape drops the rot that's being dragged out" {
  tab = open_desktop()
  tab.click("Heart rot")
  hold(tab, :mouse, 250)
  point(tab, 300)
  expect worth(tab) == "Rp 2,287,125"
  tab.press("escape")
  tab.pointer_up()
  expect is_untouched(tab)
}

test "a finger's tap drops the cut that the mouse holds, and adds none" {
  tab = open_desktop()
  hold(tab, :mouse, 210)
  point(tab, 250)
  expect cut_marks(tab)[0] == "2.50"
  stroke(tab, :finger, 100)
  tab.pointer_up()
  expect is_untouched(tab)
}
