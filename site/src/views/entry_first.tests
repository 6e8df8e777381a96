// What she has typed over a value counts before the press that takes her away from it.
import test_tabs
import ../helpers { cut_marks, open_phone, stroke, worth, worths }

with test_tabs

test "a typed end of rot counts when she next taps the wood" {
  tab = open_phone()
  tab.tap("Surface rot")
  tab.type("End of defect 1", "2.5")
  stroke(tab, :finger, 300)
  if each(false, true) { tab.reload() }
  expect tab.value("End of defect 1") == "2.50" and tab.value("Kind of defect 3") == "surface_rot"
  expect tab.value("Start of defect 3") == "2.90" and tab.value("End of defect 3") == "3.10"
  expect worths(tab) == ["Rp 2,287,125", "Rp 3,698,510"]
}

test "a typed cut counts before the one that she taps, and is undone after it" {
  tab = open_phone()
  tab.type("Place of cut 3", "6")
  stroke(tab, :finger, 100)
  expect cut_marks(tab) == ["1.00", "2.10", "4.20", "6.00", "8.40"] and worth(tab) == "Rp 3,606,750"
  tab.tap("Undo")
  expect cut_marks(tab) == ["2.10", "4.20", "6.00", "8.40"]
  tab.tap("Undo")
  expect worth(tab) == "Rp 3,247,125" and tab.is_disabled("Undo")
}
