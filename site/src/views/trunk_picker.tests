import test_tabs { BrowserTab, css, open_tab, role }
import ../helpers {
  cut_marks, enter, fill_in_new_trunk, middle_trunk, open_middle_trunk, open_sale, plain_sale,
}

with test_tabs

fn tiles(tab: BrowserTab) -> List<Text> { tab.texts(css(".tile .name, .tile .price")) }

fn add_trunk(tab: BrowserTab, length: Str) {
  fill_in_new_trunk(tab, length, "110", "100")
  tab.press("enter")
}

test "a new trunk comes onto the workbench, and each tile shows its own price" {
  tab = open_sale(plain_sale())
  add_trunk(tab, "2.5")

  // It's 31 cm across at the top, so 0.188 m³ at 6 million.
  expect tiles(tab) == ["Jati", "Rp 1,096,000", "Trunk 2", "Rp 1,128,000"]
  expect tab.value("Name of the trunk") == "Trunk 2" and cut_marks(tab).is_empty()
  expect tab.value("Girth at 0.00 m") == "110" and tab.value("Girth at 2.50 m") == "100"
  tab.click(css(".tile", showing: "Jati"))
  expect cut_marks(tab) == ["2.00", "4.05"]
}

test "the dialog stays open over a mistake, and Cancel adds nothing" {
  tab = open_sale(plain_sale())
  add_trunk(tab, "250")
  expect tab.is_visible("Length: type a number from 0.01 to 40.00 (m).")
  expect tab.value("Girth at the butt") == "110"
  tab.click("Cancel")
  expect not tab.is_visible(role(:dialog)) and tab.is_disabled("Undo")
}

test "a trunk is renamed, but not to nothing or to another's name" {
  tab = open_tab("/")
  enter(tab, "Name of the trunk", each("  ", "Kali"))
  expect tab.is_visible("Give the trunk a name that no other trunk has.")
  expect tab.value("Name of the trunk") == "Sumur"
  enter(tab, "Name of the trunk", " Pojok ")
  expect tab.texts(css(".tile .name")) == ["Pojok", "Tegalan", "Kali"]
}

test "removing the last trunk leaves a hint, and Undo brings it back" {
  tab = open_sale(plain_sale())
  tab.click("Remove this trunk")
  expect tab.is_visible("No trunks yet")
  tab.click("Undo")
  expect tiles(tab) == ["Jati", "Rp 1,096,000"]
}

test "the trunk that's renamed or removed is the one on the workbench" {
  tab = open_middle_trunk()
  enter(tab, "Name of the trunk", "Tengah")
  expect middle_trunk(tab).name == "Tengah"
  tab.click("Remove this trunk")
  expect tab.texts(css(".tile .name")) == ["Jati", "Last"]
}

test "Undo goes to the trunk that it changes" {
  tab = open_tab("/")
  tab.click("Remove cut 1")
  tab.click(css(".tile", showing: "Kali"))
  tab.click("Undo")
  expect tab.value("Name of the trunk") == "Sumur"
}

test "what's half typed for one trunk doesn't follow to the next" {
  tab = open_tab("/")
  tab.type("New girth", "88")
  tab.click(css(".tile", showing: "Kali"))
  expect tab.value("New girth") == ""
  tab.click(css(".tile", showing: "Sumur"))
  tab.type("New girth", "88")
  tab.click("Remove this trunk")
  expect tab.value("New girth") == ""
}

test "a double click removes only one cut, or one trunk" {
  tab = open_tab("/")
  tab.double_click("Remove cut 1")
  expect cut_marks(tab) == ["4.20", "6.30", "8.40"]
  tab.double_click("Remove this trunk")
  expect tab.texts(css(".tile .name")) == ["Tegalan", "Kali"]
}
