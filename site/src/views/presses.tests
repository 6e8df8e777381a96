// What a click, a tap or a drag does to the trunk. The presses that do nothing are in
// dropped_presses.tests and double_presses.tests.
import test_tabs { css }
import ../helpers {
  Hand, along, cut_marks, enter, grips, hold, middle_trunk, open_desktop, open_middle_trunk,
  open_phone, open_sale, plain_sale, point, stored_sale, stroke, worth, worths,
}
import ../rules/sale { Sale }

with test_tabs

test "a click on the wood adds a cut, and its cross takes it away" {
  tab = open_sale(plain_sale())
  stroke(tab, :mouse, 512)
  expect cut_marks(tab) == ["2.00", "4.05", "5.10"]
  tab.hover("Cut 2")
  tab.click("Take away cut 2")
  expect cut_marks(tab) == ["2.00", "5.10"]
}

test "a drag and the keys move the chosen trunk's cut, by its own scale and the chosen step" {
  tab = open_middle_trunk()
  hold(tab, :mouse, 400)
  point(tab, 521)
  tab.pointer_up()
  expect middle_trunk(tab).cuts == [200, 525, 600]
  tab.press_in("Cut 2", "right")
  tab.press("shift+right")
  expect middle_trunk(tab).cuts == [200, 551, 600]
}

test "a whole drag is one step to undo and redo" {
  tab = open_sale(plain_sale())
  hold(tab, :mouse, 200)
  point(tab, 250)
  point(tab, 590)
  tab.pointer_up()
  expect cut_marks(tab) == ["4.00", "4.05"]
  tab.press("ctrl+z")
  expect cut_marks(tab) == ["2.00", "4.05"] and tab.is_disabled("Undo")
  tab.click("Redo")
  expect cut_marks(tab) == ["4.00", "4.05"]
}

test "one finger drags a cut" {
  tab = open_phone()
  stroke(tab, :finger, 210, [(along(tab, 40), 0.0)])
  expect cut_marks(tab) == ["2.50", "4.20", "6.30", "8.40"] and worth(tab) == "Rp 2,824,725"
}

test "a dragged cut goes to the nearest step, unless that lies the other way" {
  (cut, pixels, cuts, logs) = each(
    (210, 10.0, "2.10 4.20 6.30 8.40", "Rp 3,247,125"),
    (840, -10.0, "2.10 4.20 6.30 8.40", "Rp 3,247,125"),
    (210, -10.0, "2.00 4.20 6.30 8.40", "Rp 3,295,125"),
    (210, 24.0, "2.50 4.20 6.30 8.40", "Rp 2,824,725"),
  )

  tab = open_desktop()
  tab.type("Best cuts at steps of", "50 cm")
  stroke(tab, :mouse, cut, [(pixels, 0.0)])
  expect cut_marks(tab).join(" ") == cuts and worth(tab) == logs
}

test "a defect can be marked starting at a cut" {
  tab = open_sale(plain_sale())
  tab.click("Surface rot")
  hold(tab, :mouse, 200)
  point(tab, 300)
  tab.pointer_up()
  expect cut_marks(tab) == ["2.00", "4.05"]
  expect tab.value("Start of defect 1") == "2.00" and tab.value("End of defect 1") == "3.00"
}

test "one finger drags out rot" {
  tab = open_phone()
  tab.tap("Heart rot")
  stroke(tab, :finger, 250, [(along(tab, 50), 0.0)])
  expect tab.value("Start of defect 3") == "2.50" and tab.value("End of defect 3") == "3.00"
  expect worths(tab) == ["Rp 2,287,125", "Rp 4,958,510"]
}

test "a tap that slips leaves a cut between the steps" {
  tab = open_phone()
  enter(tab, "Place of cut 2", "4.11")
  stroke(tab, :finger, 411, [(-2.0, 0.0)])
  expect cut_marks(tab) == ["2.10", "4.11", "6.30", "8.40"] and worth(tab) == "Rp 3,262,875"
}

test "a click that slips still marks rot" {
  tab = open_desktop()
  tab.click("Heart rot")
  stroke(tab, :mouse, 299, [(3.0, 0.0)])
  expect worth(tab) == "Rp 2,287,125"
  expect tab.value("Start of defect 3") == "2.90" and tab.value("End of defect 3") == "3.10"
}

test "a press that strays less than 5 px, in any direction, does just what a still one does" {
  set_time_limit(120s)
  (hand, tab) = if each(true, false) {
    (Hand.finger, open_phone())
  } else {
    (Hand.mouse, open_desktop())
  }

  tab.type("Best cuts at steps of", "1 cm")
  tab.click(each("Cut", "Heart rot"))
  before = stored_sale(tab)
  for (place, y) in grips {
    var results = List<Sale?>()
    for slip in [(0.0, 0.0), (4.5, 0.0), (-4.5, 0.0), (0.0, 4.5), (3.0, -3.5), (-2.0, 1.0)] {
      stroke(tab, hand, place, [slip], y: y)
      results.push(stored_sale(tab))
      if stored_sale(tab) != before { tab.click("Undo") }
    }

    expect results.all(it => it == results[0])
    if place == 305 { expect results[0] != before }
  }
}
