// What the large drawing shows, before and during a drag, and the keys on its marks.
import test_tabs { BrowserTab, css, open_tab }
import ../helpers {
  cut_marks, cutter, finding, hold, open_desktop, open_example, open_sale, plain_sale, point, worth,
  worths,
}
import ../rules/costs { Costs }
import ../rules/sale { Sale }
import ../rules/stem { Defect }

with test_tabs

fn labels(tab: BrowserTab) -> List<Text> { tab.texts(css(".to-scale > .piece-labels li")) }

test "dragging a cut updates each log's class, volume and price before it's let go" {
  tab = open_sale(plain_sale())
  expect labels(tab) == [
    "1 Thick · Grade A 2.00 m · 0.150 m³ Rp 900,000",
    "2 Thin · Grade A 2.00 m · 0.098 m³ Rp 196,000",
    "Waste 1.94 m · Unwanted length",
  ]

  // At 2.8 m the trunk is only 29 cm across, and the next piece is 1.24 m long.
  hold(tab, :mouse, 200)
  point(tab, 281)
  expect labels(tab) == [
    "1 Thin · Grade A 2.80 m · 0.184 m³ Rp 368,000",
    "2 Thin · Grade A 1.20 m · 0.058 m³ Rp 58,000",
    "Waste 1.94 m · Unwanted length",
  ]

  tab.pointer_up()
  tab.reload()
  expect cut_marks(tab) == ["2.80", "4.05"]
  expect tab.texts(css(".length-sum"))
    == ["4.04 m of logs + 0.02 m of saw cuts + 1.94 m of waste = 6.00 m"]
}

test "the trunk stays under the pointer when a drag leaves wood still to cut" {
  tab = open_tab("/")
  tab.resize(each(390, 1280), 1400)
  tab.press_in("Cut 2", "right")
  before = tab.bounding_box(cutter).y
  hold(tab, :mouse, 210)
  point(tab, 0)
  expect tab.has_text(css(".offer"), "still to cut")
  expect tab.bounding_box(cutter).y == before
}

test "the trunk stays under the pointer when a drag leaves a log behind" {
  tab = open_example(Costs { hauling: 1_200_000 })
  tab.resize(each(390, 1280), 1400)
  tab.click(css(".tile", showing: "Tegalan"))
  before = tab.bounding_box(cutter).y
  expect not tab.has_text(css(".offer"), "left behind")
  hold(tab, :mouse, 210)
  point(tab, 310)
  expect tab.has_text(css(".offer"), "left behind")
  expect tab.bounding_box(cutter).y == before
}

test "the keys move a cut by a step or a centimetre, and remove it" {
  tab = open_sale(plain_sale())
  tab.press_in("Cut 2", "right")
  tab.press_in("Cut 1", "left")
  tab.press("shift+left")
  expect cut_marks(tab) == ["1.89", "4.10"]
  tab.press("delete")
  expect cut_marks(tab) == ["4.10"]
}

test "the Up and Down arrows move a cut too" {
  tab = open_desktop()
  tab.press_in("Cut 1", "up")
  expect cut_marks(tab)[0] == "2.20" and worth(tab) == "Rp 2,925,525"
  for _ in 0..2 { tab.press("down") }
  expect cut_marks(tab)[0] == "2.00" and worth(tab) == "Rp 3,295,125"
}

test "Backspace removes a cut too" {
  tab = open_desktop()
  tab.press_in("Cut 2", "backspace")
  expect cut_marks(tab) == ["2.10", "6.30", "8.40"] and worth(tab) == "Rp 1,964,250"
}

test "the left arrow never moves a cut to the right" {
  var near_butt = Sale { ..plain_sale(), step: 50 }
  near_butt.trunks[0].set_cuts([40, 405])
  tab = open_sale(near_butt)
  tab.press_in("Cut 1", "left")
  expect cut_marks(tab) == ["0.40", "4.05"]
}

test "a bend that's dragged out lowers the grade of just the log that it's in" {
  tab = open_sale(plain_sale())
  tab.click("Slight bend")
  hold(tab, :mouse, 150)
  point(tab, 50)
  tab.pointer_up()
  expect tab.texts(css(".defect-labels li")) == ["Slight bend"]
  expect labels(tab)[0] == "1 Thick · Grade B 2.00 m · 0.150 m³ Rp 450,000"
  expect ["b", "a", "waste"].all(grade => tab.count(css(".cutter [data-grade={grade}]")) == 1)
}

test "while rot is being dragged out, no best price is shown for the sound wood" {
  tab = open_sale(Sale { ..plain_sale(), step: 50 })
  tab.click("Heart rot")
  hold(tab, :mouse, 1)
  point(tab, 599)
  expect worths(tab) == ["Rp 0", "Searching…"]
  expect tab.texts(finding) == ["Searching…"]
  tab.pointer_up()
  expect worths(tab) == ["Rp 0", "Rp 0"]
}

test "the bars under a cut are highest where it pays best" {
  tab = open_sale(Sale { ..plain_sale(), step: 50 })
  expect tab.has_text(css(".hint"), "While a mark is held or selected, green bars show")
  expect tab.count(css(".payoff")) == 0
  tab.focus("Cut 1")

  // At 2.5 m the two logs fetch Rp 1,129,000, and at 2 m they fetch Rp 1,096,000.
  expect tab.attribute(css(".payoff .peak"), "x") == "225"
}

test "a resting mouse shows where a click would cut, but only with the Cut tool" {
  tab = open_desktop()
  point(tab, 102)
  expect tab.texts(css(".guide")) == ["+ 1.00"]
  tab.click("Heart rot")
  point(tab, 102)
  expect tab.count(css(".guide")) == 0
}

test "each girth is shown where it was measured" {
  tab = open_sale(plain_sale())
  expect tab.texts(css(".tape")) == ["120 cm", "60 cm"]
}

// Where each match begins and ends along the trunk, to the nearest 5 cm.
fn spans(tab: BrowserTab, selector: Str) -> List<(F64, F64)> {
  whole = tab.bounding_box(cutter)
  tab.bounding_boxes(css(selector)).map(box => {
    from = (box.x - whole.x) / whole.width * 120.0
    (from.round() * 5.0, (from + box.width / whole.width * 120.0).round() * 5.0)
  })
}

fn middles(tab: BrowserTab, selector: Str) -> List<F64> {
  spans(tab, selector).map(((from, to)) => ((from + to) / 10.0).round() * 5.0)
}

test "everything is drawn at its own place along the trunk" {
  var rotten = Sale { ..plain_sale(), step: 50 }
  rotten.trunks[0].change_wood(it => it.mark(Defect { kind: :heart_rot, from: 520, to: 580 }))
  tab = open_sale(rotten)
  sawn: List<(F64, F64)> = [(0.0, 200.0), (200.0, 405.0), (405.0, 600.0)]
  expect spans(tab, ".cutter .piece") == sawn and spans(tab, ".piece-labels li") == sawn
  expect middles(tab, ".grip") == [200.0, 405.0] and middles(tab, ".tape") == [0.0, 600.0]
  expect spans(tab, ".cutter .rot, .defect-labels li") == [(520.0, 580.0), (520.0, 580.0)]
  expect middles(tab, ".ruler span") == [0.0, 100.0, 200.0, 300.0, 400.0, 500.0, 600.0]
  expect spans(tab, ".best-cuts .piece") == [(0.0, 250.0), (250.0, 500.0), (500.0, 600.0)]
}
