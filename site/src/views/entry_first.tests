// What she has typed over a value counts before the press that takes her away from it.
import test_tabs { BrowserTab, css }
import ../helpers {
  Hand, cut_marks, is_untouched, open_desktop, open_phone, stored_sale, stroke, worth, worths,
}
import ../rules/example { example_sale }

with test_tabs

test "a typed end of rot counts when she next taps the wood" {
  tab = open_phone()
  tab.tap("Surface rot")
  tab.type("End of defect 1", "2.5")
  stroke(tab, :finger, 300)
  if each(false, true) { tab.reload() }
  expect tab.value("End of defect 1") == "2.50" and tab.value("Kind of defect 3") == "surface_rot"
  expect tab.value("Start of defect 3") == "2.90" and tab.value("End of defect 3") == "3.10"
  expect worths(tab) == ["Rp 2,287,125", "Rp 3,698,510"]
}

test "a typed cut counts before the one that she taps, and is undone after it" {
  tab = open_phone()
  tab.type("Place of cut 3", "6")
  stroke(tab, :finger, 100)
  expect cut_marks(tab) == ["1.00", "2.10", "4.20", "6.00", "8.40"] and worth(tab) == "Rp 3,606,750"
  tab.tap("Undo")
  expect cut_marks(tab) == ["2.10", "4.20", "6.00", "8.40"]
  tab.tap("Undo")
  expect is_untouched(tab)
}

// One of each kind of field on the screen. The last sends a cut past the one that's then dragged.
const entries: List<(Text, Text)> = [
  ("The offer", "5000000"),
  ("Name of the trunk", "Jati"),
  ("Girth at 4.00 m", "110"),
  ("End of defect 1", "2.5"),
  ("Place of cut 1", "5"),
]

type Press = new_cut | dragged_cut | new_rot | dragged_rot

fn type_and_press(tab: BrowserTab, entry: (Text, Text), hand: Hand, press: Press, enters: Bool) {
  if press is :new_rot | :dragged_rot { tab.tap("Surface rot") }
  tab.type(entry.0, entry.1)
  if enters { tab.press("enter") }
  match press {
    :new_cut | :new_rot => stroke(tab, hand, 300)
    :dragged_cut | :dragged_rot => stroke(tab, hand, 420, [(-40.0, 0.0)])
  }
}

test "whatever she types, a press on the trunk does just what it would after Enter" {
  set_time_limit(120s)
  (entry, hand, press) = (
    entries[each(0..entries.size)],
    each(Hand.mouse, :finger),
    each(Press.new_cut, :dragged_cut, :new_rot, :dragged_rot),
  )
  (tab, model) = (open_phone(), open_phone(browser: "model"))
  type_and_press(tab, entry, hand, press, false)
  type_and_press(model, entry, hand, press, true)
  for _ in 0..2 {
    expect stored_sale(tab) == stored_sale(model) and stored_sale(tab) != example_sale()
    tab.tap("Undo")
    model.tap("Undo")
  }

  expect stored_sale(tab) == example_sale()
}

test "a tap away from the trunk enters it too" {
  tab = open_phone()
  tab.type("End of defect 1", "2.5")
  tab.finger_down(each(css("h1"), css(".ruler"), "Heart rot", "Log list"), 15.0, 15.0)
  tab.finger_up()
  expect stored_sale(tab)?.trunks[0].wood.defects[0].to == 250
}

test "a press on a cut that her entry takes away does nothing more" {
  tab = open_desktop()
  tab.type("Length of the trunk", "8")
  stroke(tab, each(Hand.mouse, :finger), 840)
  expect tab.value("Length of the trunk") == "8.00" and cut_marks(tab) == ["2.10", "4.20", "6.30"]
}
