// An entry is made as its field loses the focus, and may move the rows of its list. The press that
// took the focus can then miss, but it must never act on some other row.
import test_tabs { BrowserTab, css }
import ../helpers {
  cut_marks, drawing, middle_trunk, open_middle_trunk, open_sale, plain_sale, press_where,
  stored_sale,
}
import ../rules/prices { Band, PriceTable }
import ../rules/stem { Defect }

with test_tabs

// In each list of three, the first or the last row is sent past one of the others, or past both.
fn open_table() -> BrowserTab {
  var three = plain_sale()
  three.terms.prices.add_class("Stout", 45)
  three.terms.prices.add_band(Band { shortest: 400, longest: 450 })
  tab = open_sale(three)
  tab.resize(1280, 1700)
  tab.click("Buyer's table")
  tab
}

fn stored_table(tab: BrowserTab) -> PriceTable {
  stored_sale(tab)?.terms.prices else panic("the sale is saved")
}

test "no cut is removed but the one that was pressed" {
  set_time_limit(120s)
  (row, metres, others) =
    each((1, 5, [500, 600]), (1, 7, [600, 700]), (3, 3, [200, 300]), (3, 1, [100, 200]))
  tab = open_middle_trunk()
  tab.resize(1280, 1700)
  tab.type("Place of cut {row}", "{metres}")
  press_where(tab, "Remove cut 2")
  expect middle_trunk(tab).cuts.map(it => Int(it)).filter(it => it != 400) == others
}

test "no cut is dragged but the one that was pressed" {
  tab = open_sale(plain_sale())
  tab.resize(1280, 1700)
  tab.type("Place of cut 1", "5")
  tab.hover("Cut 2")
  tab.pointer_down()
  tab.point_at(drawing, 300.0, 80.0)
  tab.pointer_up()
  expect cut_marks(tab) == ["3.00", "5.00"]
}

test "no class is removed but the one that was pressed" {
  set_time_limit(120s)
  (name, from) = each(("Thin", 35), ("Thin", 50), ("Stout", 20), ("Stout", 10))
  tab = open_table()
  tab.type("Least diameter of {name}", "{from}")
  press_where(tab, "Remove class Thick")
  classes = stored_table(tab).classes
  expect classes.any(it => it.name == name and it.from == from)
  expect classes.map(it => it.name).filter(it => it != "Thick").sorted() == ["Stout", "Thin"]
}

test "no band is removed but the one that was pressed" {
  set_time_limit(120s)
  (field, metres, others) = each(
    ("Shortest of band 1", "3", [300, 400]),
    ("Shortest of band 1", "5", [400, 500]),
    ("Longest of band 3", "1.7", [100, 170]),
    ("Longest of band 3", "0.5", [50, 100]),
  )

  tab = open_table()
  tab.type(field, metres)
  press_where(tab, "Remove the band 2.00–2.90 m")
  expect stored_table(tab).bands.map(it => Int(it.shortest)).filter(it => it != 200) == others
}

test "no defect is removed but the one that was pressed, when a shorter trunk loses one" {
  var rotten = plain_sale()
  at_butt = Defect { kind: :heart_rot, from: 20, to: 80 }
  rotten.trunks[0].change_wood(it => it.mark(Defect { kind: :heart_rot, from: 520, to: 580 }))
  rotten.trunks[0].change_wood(it => it.mark(at_butt))
  tab = open_sale(rotten)
  tab.resize(1280, 1700)
  tab.type("Length of the trunk", "5")
  press_where(tab, "Remove defect 1")
  saved = stored_sale(tab) else panic("the sale is saved")
  expect saved.trunks[0].wood.defects == [at_butt]
}
