// In a field, the keys for Undo and Redo act on typing that isn't entered yet, or else on the sale.
import test_tabs { BrowserTab }
import ../helpers { cut_marks, enter, open_desktop, worth }

with test_tabs

test "in a field, the keys take back the latest change first, and bring it back" {
  tab = open_desktop()
  enter(tab, "Girth at 4.00 m", "110")
  enter(tab, "Length of the trunk", "8")
  expect worth(tab) == "Rp 3,168,975"
  tab.press("ctrl+z")
  expect tab.value("Length of the trunk") == "10.00" and tab.value("Girth at 4.00 m") == "110"
  expect cut_marks(tab) == ["2.10", "4.20", "6.30", "8.40"] and worth(tab) == "Rp 3,396,750"
  tab.press("ctrl+z")
  expect worth(tab) == "Rp 3,247,125"
  tab.press(each("ctrl+y", "ctrl+shift+z"))
  expect worth(tab) == "Rp 3,396,750"
  tab.press("tab")
  expect worth(tab) == "Rp 3,396,750" and tab.value("Length of the trunk") == "10.00"
}

test "in the offer, the key takes back the best cuts, and then only what she adds to it" {
  tab = open_desktop()
  enter(tab, "Girth at 4.00 m", "110")
  tab.click("Use these cuts")
  tab.click("The offer")
  tab.press("ctrl+z")
  expect cut_marks(tab) == ["2.10", "4.20", "6.30", "8.40"] and worth(tab) == "Rp 3,396,750"
  expect tab.value("Girth at 4.00 m") == "110"
  for key in ["end", "0"] { tab.press(key) }
  expect tab.value("The offer") == "4,000,0000"
  for key in ["ctrl+z", "tab"] { tab.press(key) }
  expect tab.value("The offer") == "4,000,000" and worth(tab) == "Rp 3,396,750"
}
