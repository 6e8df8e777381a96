import json
import test_tabs { open_blank_tab }
import ./helpers { cut_marks, enter, open_sale, plain_sale, stored_sale, worth }
import ./rules/fixtures { plain_stem }

with test_tabs

// A page test can't kill its browser. But :unsent is the one area that's written to disk at once.
test "a change is saved where it outlasts a killed browser" {
  tab = open_sale(plain_sale())
  enter(tab, "The offer", "1000")
  expect tab.stored(:unsent, "teak-sale") == json.encode(Sale { ..plain_sale(), offer: 1000 })
}

test "a sale that an earlier version saved is carried on" {
  tab = open_blank_tab()
  tab.store(:local, "teak-sale", json.encode(plain_sale()))
  tab.visit("/")
  expect worth(tab) == "Rp 1,096,000"
  enter(tab, "The offer", "1000")
  tab.reload()
  expect tab.value("The offer") == "1,000"
  expect stored_sale(tab) == Sale { ..plain_sale(), offer: 1000 }
}

test "a tab that has missed another's work doesn't save over it" {
  tab = open_sale(plain_sale())
  tab.press_in("Cut 1", "right")
  tab.press_in("Cut 2", "right")
  tab.click("Undo")
  var newer = plain_sale()
  newer.trunks.insert(0, Trunk("Newer", plain_stem()))
  tab.store(:unsent, "teak-sale", json.encode(newer), is_heard: false)
  tab.click(each("Remove this trunk", "Undo", "Redo"))
  expect stored_sale(tab) == newer
  expect tab.value("Name of the trunk") == "Newer" and cut_marks(tab).is_empty()
  expect tab.is_disabled("Undo") and tab.is_disabled("Redo")
  expect tab.is_visible("The sale was changed in another tab, so your last change wasn't made.")
}

test "changes that couldn't be saved build up, and are all saved once there's room" {
  tab = open_sale(plain_sale())
  tab.set_storage_full(true)
  tab.click("Remove cut 2")
  enter(tab, "The offer", "1000")
  tab.set_storage_full(false)
  enter(tab, "Place of a new cut", "5")
  tab.reload()
  expect cut_marks(tab) == ["2.00", "5.00"] and tab.value("The offer") == "1,000"
}
