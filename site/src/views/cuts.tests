import test_tabs
import ../helpers {
  cut_marks, enter, middle_trunk, open_middle_trunk, open_sale, plain_sale, press_where,
}

with test_tabs

test "cuts are typed in, moved past each other and removed" {
  tab = open_sale(plain_sale())
  enter(tab, "Place of a new cut", "1,03")
  enter(tab, "Place of cut 2", "5")
  expect cut_marks(tab) == ["1.03", "4.05", "5.00"]
  expect tab.value("Place of cut 2") == "4.05"
  tab.click("Remove cut 1")
  expect cut_marks(tab) == ["4.05", "5.00"]
}

test "a cut can't go on another, or off the wood" {
  tab = open_sale(plain_sale())
  field = each("Place of a new cut", "Place of cut 1")
  for place in ["4.05", "0", "6"] { enter(tab, field, place) }
  expect tab.is_visible("A cut has to be inside the trunk's 6.00 m, where there isn't one already.")
  expect cut_marks(tab) == ["2.00", "4.05"]
}

test "a trunk that's too long to sell whole asks to be cut" {
  tab = open_sale(plain_sale())
  for _ in 0..2 { tab.click("Remove cut 1") }
  expect tab.is_visible("Still to cut") and tab.is_visible("6.00 m · Too long")
}

test "a cut is moved and removed in its own row of its own trunk" {
  tab = open_middle_trunk()
  enter(tab, "Place of cut 2", "4.13")
  expect middle_trunk(tab).cuts == [200, 413, 600]
  tab.click("Remove cut 2")
  expect middle_trunk(tab).cuts == [200, 600]
}

test "a cut that's typed past another doesn't take the press that was meant for that one" {
  tab = open_sale(plain_sale())
  tab.resize(1280, 1700)
  tab.type("Place of cut 1", "5")
  press_where(tab, "Remove cut 2")
  expect cut_marks(tab).has("5.00")
}
