// In a field, the keys for Undo and Redo act on typing that isn't entered yet, or else on the sale.
import test_tabs { BrowserTab, css }
import ../helpers {
  add_defect, cut_marks, enter, fill_in_new_trunk, open_desktop, open_prices, open_sale, plain_sale,
  print_on_a4, stored_sale, worth,
}
import ../rules/stem { Defect }

with test_tabs

test "in a field, the keys take back the latest change first, and bring it back" {
  tab = open_desktop()
  enter(tab, "Girth at 4.00 m", "110")
  enter(tab, "Length of the trunk", "8")
  expect worth(tab) == "Rp 3,168,975"
  tab.press("ctrl+z")
  expect tab.value("Length of the trunk") == "10.00" and tab.value("Girth at 4.00 m") == "110"
  expect cut_marks(tab) == ["2.10", "4.20", "6.30", "8.40"] and worth(tab) == "Rp 3,396,750"
  tab.press("ctrl+z")
  expect worth(tab) == "Rp 3,247,125"
  tab.press(each("ctrl+y", "ctrl+shift+z"))
  expect worth(tab) == "Rp 3,396,750"
  tab.press("tab")
  expect worth(tab) == "Rp 3,396,750" and tab.value("Length of the trunk") == "10.00"
}

test "in the offer, the key takes back the best cuts, and then only what she adds to it" {
  tab = open_desktop()
  enter(tab, "Girth at 4.00 m", "110")
  tab.click("Use these cuts")
  tab.click("The offer")
  tab.press("ctrl+z")
  expect cut_marks(tab) == ["2.10", "4.20", "6.30", "8.40"] and worth(tab) == "Rp 3,396,750"
  expect tab.value("Girth at 4.00 m") == "110"
  for key in ["end", "0"] { tab.press(key) }
  expect tab.value("The offer") == "4,000,0000"
  for key in ["ctrl+z", "tab"] { tab.press(key) }
  expect tab.value("The offer") == "4,000,000" and worth(tab) == "Rp 3,396,750"
}

const focused = css("input:focus")

// With an offer of 1 to go back to, and one of 3 to go forward to.
fn open_with_history() -> BrowserTab {
  var rotten = plain_sale()
  rotten.trunks[0].change_wood(it => it.mark(Defect { kind: :heart_rot, from: 520, to: 580 }))
  tab = open_sale(rotten)
  for offer in ["1", "2", "3"] { enter(tab, "The offer", offer) }
  tab.click("Undo")
  tab
}

fn try_keys_in_field(tab: BrowserTab) {
  (before, entered) = (stored_sale(tab), tab.value(focused))
  for key in ["end", "7", "7", "ctrl+y"] { tab.press(key) }
  expect tab.value(focused) == "{entered}77" and stored_sale(tab) == before
  tab.press("ctrl+z")
  expect tab.value(focused) == entered and stored_sale(tab) == before
  for (key, offer) in [("ctrl+z", 1), ("ctrl+y", 2), ("ctrl+shift+z", 3), ("ctrl+z", 2)] {
    tab.press(key)
    expect stored_sale(tab)?.offer == offer and tab.value("The offer") == "{offer}"
  }

  expect tab.value(focused) == entered and stored_sale(tab) == before
}

// This finds the fields by Tab, so it covers one that's added later.
test "in every field, the keys act on what isn't entered yet, and otherwise as the buttons do" {
  set_time_limit(120s)
  tab = open_with_history()
  before = stored_sale(tab)
  screen = each("Trunks", "Buyer's table", "Log list")
  tab.click(screen)
  if screen == "Buyer's table" { tab.click("Grade B") }
  tab.focus("The offer")
  var untried = tab.count(css("input"))
  while untried > 0 {
    if tab.count(focused) == 1 {
      try_keys_in_field(tab)
      untried -= 1
    }

    tab.press("tab")
    expect stored_sale(tab) == before
  }
}

test "typing that she has rubbed out again isn't there to take back" {
  tab = open_with_history()
  tab.focus("The offer")
  for key in ["end", "7", "backspace", "ctrl+z"] { tab.press(key) }
  expect tab.value("The offer") == "1"
  tab.press("tab")
  expect stored_sale(tab)?.offer == 1 and tab.is_enabled("Redo")
}

test "what she types after the key is entered, even if it's what was there before" {
  tab = open_with_history()
  tab.focus("The offer")
  if each(false, true) {
    for key in ["end", "7", each("ctrl+z", "backspace")] { tab.press(key) }
  }

  for key in ["ctrl+z", "end", "backspace", "2", "tab"] { tab.press(key) }
  expect stored_sale(tab)?.offer == 2
}

test "the keys go on working after they take away the field that she's in" {
  tab = open_with_history()
  add_defect(tab, "Slight bend", "1", "2")
  tab.focus("End of defect 2")
  for key in ["end", "7", "ctrl+z", "ctrl+z", "ctrl+z"] { tab.press(key) }
  expect tab.count(css(".defect-labels li")) == 1 and tab.value("The offer") == "1"
}

test "a share that has been filled in is entered, though it stays in its field" {
  tab = open_prices()
  tab.click("Grade B")
  enter(tab, "Share of the grade A price", "10")
  expect stored_sale(tab) != plain_sale()
  tab.press("ctrl+z")
  expect stored_sale(tab) == plain_sale()
}

test "in a dialog the key takes back typing, and leaves the sale behind it alone" {
  tab = open_with_history()
  before = stored_sale(tab)
  tab.click("Add a trunk")
  (field, other) = each(("Name", "Length"), ("Length", "Name"))
  entered = tab.value(field)
  tab.type(field, "6")
  tab.type(other, "7")
  tab.focus(field)
  for _ in 0..3 { tab.press("ctrl+z") }
  expect tab.value(field) == entered and tab.value(other) == "7" and stored_sale(tab) == before
}

test "the key gives a new trunk its suggested name back, and the form then adds that one" {
  tab = open_desktop()
  fill_in_new_trunk(tab, "6", "150", "100")
  expect tab.value("Name") == "Trunk 4"
  enter(tab, "Name", "Kali")
  expect tab.is_visible("Give the trunk a name that no other trunk has.")
  tab.press_in("Name", "ctrl+z")
  expect tab.value("Name") == "Trunk 4"
  tab.press("enter")
  expect tab.texts(css(".tile .name")) == ["Sumur", "Tegalan", "Kali", "Trunk 4"]
}

test "typing that's taken back from a name isn't printed" {
  tab = open_desktop()
  tab.click("Log list")
  enter(tab, "Grower", "Sri")
  for key in ["end", "x"] { tab.press(key) }
  expect tab.value("Grower") == "Srix"
  tab.press("ctrl+z")
  print_on_a4(tab)
  expect tab.texts(css(".parties p")).first() == "Sri"
}

test "the key goes back through the last 200 changes, and no farther" {
  set_time_limit(300s)
  tab = open_desktop()
  for offer in 1..=201 { enter(tab, "The offer", "{offer}") }
  for _ in 0..201 { tab.press("ctrl+z") }
  expect tab.value("The offer") == "1" and tab.is_disabled("Undo")
}
