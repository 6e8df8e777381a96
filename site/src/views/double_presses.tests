// The first half of a double click can leave the trunk under the pointer, for the second to land
// on.
import test_tabs { BrowserTab, css, wait }
import ../helpers {
  Hand, along, cut_marks, enter, fill_in_new_trunk, is_untouched, open_desktop, point, stored_sale,
  stroke, worth, worths,
}
import ../rules/sale { Sale }

with test_tabs

test "a double click on Cancel changes nothing" {
  tab = open_desktop()
  tab.click(each("Cut", "Heart rot"))
  tab.click(each("Add a trunk", "New sale"))
  tab.double_click("Cancel")
  expect is_untouched(tab)
}

test "a double click on Add gives a trunk with no cut and no defect" {
  tab = open_desktop()
  tab.click(each("Cut", "Heart rot"))
  fill_in_new_trunk(tab, "6", "150", "100")
  tab.double_click("Add")
  expect tab.value("Length of the trunk") == "6.00"
  expect cut_marks(tab).is_empty() and tab.count(css(".defect-labels li")) == 0
}

test "a double click on a cut's cross only takes that cut away" {
  tab = open_desktop()
  tab.click(each("Cut", "Heart rot"))
  tab.focus("Cut 2")
  tab.double_click("Take away cut 2")
  expect cut_marks(tab) == ["2.10", "6.30", "8.40"] and tab.count(css(".defect-labels li")) == 2
  expect worths(tab) == ["Rp 1,964,250", "Rp 5,380,110"]
}

test "after a single click on Cancel, a click on the wood still cuts it" {
  tab = open_desktop()
  tab.click("Add a trunk")
  tab.click("Cancel")
  stroke(tab, :mouse, 100)
  expect cut_marks(tab) == ["1.00", "2.10", "4.20", "6.30", "8.40"] and worth(tab) == "Rp 3,696,525"
}

// Everything that can be pressed while it lies over the trunk.
type Cover = cancel | add | same_buyer | example | cancel_sale | backdrop | cross | crowded_cross

// Brings it up, and gives its middle in the window.
fn bring_up(tab: BrowserTab, cover: Cover) -> (F64, F64) {
  match cover {
    :cancel | :add | :backdrop => fill_in_new_trunk(tab, "6", "150", "100")
    :same_buyer | :example | :cancel_sale => tab.click("New sale")
    :cross => tab.focus("Cut 2")
    :crowded_cross => {
      enter(tab, "Place of cut 3", "4.25")
      tab.press_in("Cut 2", "shift+right")
    }
  }

  box = tab.bounding_box(match cover {
    :cancel | :cancel_sale => "Cancel"
    :add => "Add"
    :same_buyer => "With the same buyer's table"
    :example => "With the example"
    :backdrop => css(".tape", text: "123 cm")
    :cross | :crowded_cross => "Take away cut 2"
  })

  (box.x + box.width / 2.0, box.y + box.height / 2.0)
}

// The layer that's on top, and where a point of the window is in it.
fn on_top(tab: BrowserTab, point: (F64, F64)) -> (Text, F64, F64) {
  layer = css(if tab.count(css("dialog")) > 0 { "dialog" } else { "html" })
  box = tab.bounding_box(layer)
  (layer, point.0 - box.x, point.1 - box.y)
}

// Presses whatever is at that point, once or twice. A finger never lands in just the same place.
fn press_at(tab: BrowserTab, hand: Hand, point: (F64, F64), is_double: Bool) {
  if hand == :mouse {
    (layer, x, y) = on_top(tab, point)
    tab.point_at(layer, x, y)
    if is_double { return tab.double_click(layer) }
    tab.pointer_down()
    return tab.pointer_up()
  }

  for press in 0..if is_double { 2 } else { 1 } {
    (layer, x, y) = on_top(tab, point)
    tab.finger_down(layer, x + 6.0 * F64(press), y)
    tab.finger_up()
  }
}

test "a double click or tap on anything that lies over the trunk does what a single one does" {
  set_time_limit(120s)
  (cover, hand) = (Cover.all[each(0..Cover.all.size)], each(Hand.mouse, :finger))
  var sales = List<Sale?>()
  for is_double in [false, true] {
    tab = open_desktop(browser: "{is_double}")

    // This tool leaves a mark wherever on the wood it lands.
    tab.click("Heart rot")
    press_at(tab, hand, bring_up(tab, cover), is_double)
    expect tab.count(css("dialog")) == 0
    if cover is :cross | :crowded_cross { expect cut_marks(tab).size == 3 }
    sales.push(stored_sale(tab))
  }

  expect sales[0] == sales[1]
}

test "a press that comes after a pause counts, even just where the button was" {
  tab = open_desktop()
  (hand, point) = (each(Hand.mouse, :finger), bring_up(tab, :cancel))
  press_at(tab, hand, point, false)
  wait(600ms)
  press_at(tab, hand, point, false)
  expect cut_marks(tab) == ["2.10", "4.20", "5.90", "6.30", "8.40"]
}

test "a cut can be dragged straight after the click that made it" {
  tab = open_desktop()
  hand = each(Hand.mouse, :finger)
  stroke(tab, hand, 100)
  stroke(tab, hand, 100, [(along(tab, 50), 0.0)])
  expect cut_marks(tab) == ["1.50", "2.10", "4.20", "6.30", "8.40"]
}
