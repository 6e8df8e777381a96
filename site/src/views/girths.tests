import json
import test_tabs { css, open_tab }
import ../helpers {
  cut_marks, enter, middle_trunk, open_middle_trunk, open_sale, plain_sale, stored_sale,
}
import ../rules/sale { Sale }
import ../rules/stem { Defect }

with test_tabs

test "a new girth goes in its place, and reprices the logs that end near it" {
  tab = open_sale(plain_sale())
  tab.type("Place of a new girth", "2")
  enter(tab, "New girth", "94,5")
  expect tab.value("Girth at 2.00 m") == "94.5"
  expect tab.value("New girth") == "" and tab.is_focused("Place of a new girth")

  // The first log is now 30 cm across, and the second 24 cm.
  expect tab.has_text(css(".workbench"), "Rp 846,000")
    and tab.has_text(css(".workbench"), "Rp 180,000")
  tab.click("Remove the girth at 2.00 m")
  expect tab.has_text(css(".workbench"), "Rp 900,000")
}

test "a girth that's typed in metres is refused, and the field goes back" {
  tab = open_sale(plain_sale())
  enter(tab, "Girth at 0.00 m", "1.2")
  expect tab.is_visible("Girth at 0.00 m: type a number from 10 to 1000 (cm).")
  expect tab.value("Girth at 0.00 m") == "120" and tab.is_disabled("Undo")
}

test "a half-filled form adds nothing, and keeps what was typed" {
  tab = open_sale(plain_sale())
  enter(tab, "Place of a new girth", "3")
  expect tab.is_visible("New girth: type a number from 10 to 1000 (cm).")
  expect tab.value("Place of a new girth") == "3" and tab.is_disabled("Undo")
}

test "a shorter trunk loses the cuts beyond its top, until that's undone" {
  tab = open_sale(plain_sale())
  enter(tab, "Length of the trunk", "4")
  expect cut_marks(tab) == ["2.00"]
  tab.click("Undo")
  expect cut_marks(tab) == ["2.00", "4.05"] and tab.value("Length of the trunk") == "6.00"
}

test "a measurement can't be moved past another" {
  tab = open_sale(plain_sale())
  tab.type("Place of a new girth", "3")
  enter(tab, "New girth", "90")
  enter(tab, "Length of the trunk", "2.5")
  expect tab.is_visible("A measurement has to stay between the ones above and below it.")
  expect tab.value("Length of the trunk") == "6.00"
}

test "a girth is corrected, moved and removed in its own row of its own trunk" {
  tab = open_middle_trunk()
  expect tab.value("Girth at 2.00 m") == "123.3"
  enter(tab, "Girth at 4.00 m", "110.7")
  enter(tab, "Place of girth 3", "4.5")
  expect middle_trunk(tab).wood.measurements.map(it => (Int(it.at), Int(it.girth)))
    == [(0, 1400), (200, 1233), (450, 1107), (600, 1000), (800, 900)]
  expect tab.texts(css(".tape")) == ["140 cm", "123.3 cm", "110.7 cm", "100 cm", "90 cm"]
  tab.click("Remove the girth at 4.50 m")
  expect middle_trunk(tab).wood.measurements.map(it => Int(it.at)) == [0, 200, 600, 800]
}

const sumur_lost = "Sumur lost what was marked beyond its new top. Undo brings it back."

test "a trunk that's made shorter says so once a cut goes" {
  tab = open_tab("/")
  enter(tab, "Length of the trunk", "9")
  expect not tab.is_visible(sumur_lost)
  enter(tab, "Length of the trunk", "8")
  expect cut_marks(tab) == ["2.10", "4.20", "6.30"] and tab.is_visible(sumur_lost)
  tab.click("Undo")
  expect cut_marks(tab) == ["2.10", "4.20", "6.30", "8.40"]
}

test "it says so if just the end of a bend goes" {
  tab = open_tab("/")
  tab.click("Remove cut 4")
  tab.click("Remove the girth at 7.00 m")
  enter(tab, "Length of the trunk", "6.4")
  expect cut_marks(tab) == ["2.10", "4.20", "6.30"] and tab.value("End of defect 2") == "6.40"
  expect tab.is_visible(sumur_lost)
}

const jati_lost = "Jati lost what was marked beyond its new top. Undo brings it back."

test "a new length is said to lose something just when the saved cuts or defects change" {
  set_time_limit(120s)
  var marked = plain_sale()
  marked.trunks[0].set_cuts([200])
  match each("cut", "defect") {
    "cut" => marked.trunks[0].add_cut(400)
    else =>
      marked.trunks[0].change_wood(it => it.mark(Defect { kind: :heart_rot, from: 300, to: 400 }))
  }

  tab = open_sale(marked)
  enter(tab, "Length of the trunk", each("2.99", "3", "3.99", "4", "4.01", "7"))
  before = marked.trunks[0]
  after = (stored_sale(tab) else panic("the sale is saved")).trunks[0]
  expect tab.is_visible(jati_lost)
    == (after.cuts != before.cuts or after.wood.defects != before.wood.defects)
}

test "a new length that's dropped for another tab's change is said to lose nothing" {
  tab = open_sale(plain_sale())
  tab.store(
    :unsent,
    "teak-sale",
    json.encode(Sale { ..plain_sale(), offer: 1000 }),
    is_heard: false,
  )
  enter(tab, "Length of the trunk", "4")
  expect cut_marks(tab) == ["2.00", "4.05"] and not tab.is_visible(jati_lost)
}
