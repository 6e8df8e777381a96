// Which movements of a finger or a mouse change the trunk, and which only scroll or zoom.
import test_tabs { BrowserTab, css }
import ../helpers {
  Hand, along, cut_marks, cutter, enter, open_desktop, open_phone, stored_sale, stroke, worth,
  worths,
}
import ../rules/sale { Sale }

with test_tabs

fn is_untouched(tab: BrowserTab) -> Bool {
  worth(tab) == "Rp 3,247,125" and tab.is_disabled("Undo")
}

// Two fingers go down at the first two places, and move to the last two.
fn pinch(tab: BrowserTab, from: (Int, Int), to: (Int, Int)) {
  xs = [from.0, from.1, to.0, to.1].map(place => along(tab, place))
  tab.finger_down(cutter, xs[0], 80.0)
  tab.finger_down(cutter, xs[1], 80.0, finger: 2)
  tab.finger_move(cutter, xs[2], 80.0)
  tab.finger_move(cutter, xs[3], 80.0, finger: 2)
  tab.finger_up()
  tab.finger_up(finger: 2)
}

test "a swipe up from a mark or from the wood scrolls the page, and changes nothing" {
  (tool, place) = each(("Cut", 210), ("Heart rot", 300))
  tab = open_phone()
  tab.tap(tool)
  tab.point_at(cutter, 0.0, 80.0)
  before = tab.bounding_box(cutter).y
  stroke(tab, :finger, place, [(-10.0, -150.0)])
  expect tab.bounding_box(cutter).y < before - 100.0
  expect is_untouched(tab)
}

test "a pinch marks no rot" {
  tab = open_phone()
  tab.tap("Heart rot")
  pinch(tab, (250, 300), (170, 380))
  expect is_untouched(tab)
}

test "one finger still drags a cut" {
  tab = open_phone()
  stroke(tab, :finger, 210, [(along(tab, 40), 0.0)])
  expect cut_marks(tab) == ["2.50", "4.20", "6.30", "8.40"] and worth(tab) == "Rp 2,824,725"
}

test "one finger still drags out rot" {
  tab = open_phone()
  tab.tap("Heart rot")
  stroke(tab, :finger, 250, [(along(tab, 50), 0.0)])
  expect tab.value("Start of defect 3") == "2.50" and tab.value("End of defect 3") == "3.00"
  expect worths(tab) == ["Rp 2,287,125", "Rp 4,958,510"]
}

test "a tap that slips leaves a cut between the steps" {
  tab = open_phone()
  enter(tab, "Place of cut 2", "4.11")
  stroke(tab, :finger, 411, [(-2.0, 0.0)])
  expect cut_marks(tab) == ["2.10", "4.11", "6.30", "8.40"] and worth(tab) == "Rp 3,262,875"
}

test "a click that slips still marks rot" {
  tab = open_desktop()
  tab.click("Heart rot")
  stroke(tab, :mouse, 299, [(3.0, 0.0)])
  expect worth(tab) == "Rp 2,287,125"
  expect tab.value("Start of defect 3") == "2.90" and tab.value("End of defect 3") == "3.10"
}

const tools: List<Text> = ["Cut", "Slight bend", "Sharp bend", "Surface rot", "Heart rot"]

// Bare wood, a mark's line and a mark's label, each as a place and a height in pixels.
const grips: List<(Int, F64)> = [(305, 80.0), (210, 80.0), (210, 148.0)]

test "with any tool, a finger that sets off up or down changes nothing, wherever it goes on to" {
  set_time_limit(120s)
  tab = open_phone()
  tab.tap(tools[each(0..tools.size)])
  (place, y) = grips[each(0..grips.size)]
  paths: List<List<(F64, F64)>> = [
    [(0.0, 6.0)],
    [(-6.0, -8.0)],
    [(50.0, -60.0)],
    [(-10.0, 90.0)],
    [(1.0, -8.0), (60.0, -8.0)],
    [(0.0, -40.0), (0.0, 0.0)],
  ]

  for path in paths {
    tab.hover(css(".length-sum"))  // This leaves room under the trunk for the finger.
    stroke(tab, :finger, place, path, y: y)
    expect is_untouched(tab)
  }
}

test "with any tool, a second finger drops the drag, and neither finger starts another" {
  set_time_limit(120s)
  tab = open_phone()
  tab.tap(tools[each(0..tools.size)])
  for (place, y) in grips {
    for (dragged, lifted) in [(0.0, 1), (0.0, 2), (30.0, 1), (30.0, 2)] {
      x = along(tab, place)
      tab.finger_down(cutter, x, y)
      if dragged > 0.0 { tab.finger_move(cutter, x + dragged, y) }
      tab.finger_down(cutter, 60.0, 80.0, finger: 2)
      tab.finger_up(finger: lifted)
      tab.finger_down(cutter, 90.0, 80.0, finger: lifted)
      tab.finger_up(finger: lifted)
      tab.finger_up(finger: 3 - lifted)
      expect is_untouched(tab)
    }
  }
}

test "a press that strays less than 5 px, in any direction, does just what a still one does" {
  set_time_limit(120s)
  (hand, tab) = if each(true, false) {
    (Hand.finger, open_phone())
  } else {
    (Hand.mouse, open_desktop())
  }

  tab.type("Best cuts at steps of", "1 cm")
  tab.click(each("Cut", "Heart rot"))
  before = stored_sale(tab)
  for (place, y) in grips {
    var results = List<Sale?>()
    for slip in [(0.0, 0.0), (4.5, 0.0), (-4.5, 0.0), (0.0, 4.5), (3.0, -3.5), (-2.0, 1.0)] {
      stroke(tab, hand, place, [slip], y: y)
      results.push(stored_sale(tab))
      if stored_sale(tab) != before { tab.click("Undo") }
    }

    expect results.all(it => it == results[0])
    if place == 305 { expect results[0] != before }
  }
}

test "a dragged cut goes to the nearest step, unless that lies the other way" {
  (cut, pixels, cuts, logs) = each(
    (210, 10.0, "2.10 4.20 6.30 8.40", "Rp 3,247,125"),
    (840, -10.0, "2.10 4.20 6.30 8.40", "Rp 3,247,125"),
    (210, -10.0, "2.00 4.20 6.30 8.40", "Rp 3,295,125"),
    (210, 24.0, "2.50 4.20 6.30 8.40", "Rp 2,824,725"),
  )

  tab = open_desktop()
  tab.type("Best cuts at steps of", "50 cm")
  stroke(tab, :mouse, cut, [(pixels, 0.0)])
  expect cut_marks(tab).join(" ") == cuts and worth(tab) == logs
}

test "a swipe that's only just more up than sideways scrolls the page too" {
  tab = open_phone()
  tab.tap(each("Cut", "Heart rot"))
  tab.hover(css(".length-sum"))
  before = tab.bounding_box(cutter).y
  stroke(tab, :finger, 210, [(-70.0, -80.0)])
  expect tab.bounding_box(cutter).y < before - 40.0 and is_untouched(tab)
}
