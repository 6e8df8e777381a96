// Steps that several page tests share.
import json
import test_tabs { BrowserTab, css, open_blank_tab, open_tab }
import ./rules/buyer { Grading }
import ./rules/costs { Costs }
import ./rules/example { example_sale }
import ./rules/fixtures { plain_buyer, plain_stem }
import ./rules/rounding { Rounding, Scaling }
import ./rules/sale { Sale }
import ./rules/stem { Defect, Measurement, Stem }
import ./rules/trunk { Trunk }

// One plain trunk, cut at 2.00 m and 4.05 m. It gives logs of Rp 900,000 and Rp 196,000.
pub fn plain_sale() -> Sale {
  var tree = Trunk("Jati", plain_stem())
  tree.add_cut(200)
  tree.add_cut(405)
  Sale { terms: plain_buyer(), trunks: [tree] }
}

// The same, from a buyer whose rules all differ from the usual ones, and from one another.
pub fn fussy_sale() -> Sale {
  var fussy = plain_sale()
  fussy.terms.scaling = Scaling {
    bark: 3,
    diameter: Rounding { direction: :nearest, step: 2 },
    length: Rounding { direction: :nearest, step: 5 },
    volume: Rounding { direction: :nearest, step: 100 },
  }

  fussy.terms.grading = Grading {
    slight_bend: :a,
    sharp_bend: :b,
    surface_rot: :rejected,
    heart_rot: :c,
  }

  fussy.terms.kerf = 4
  fussy
}

pub fn open_sale(saved: Sale) -> BrowserTab {
  tab = open_tab("/")
  tab.store(:unsent, "teak-sale", json.encode(saved))
  tab
}

pub fn open_example(costs: Costs) -> BrowserTab {
  var example = example_sale()
  example.terms.costs = costs
  open_sale(example)
}

// These two open the example, on the trunk Sumur.
pub fn open_phone(browser: Str = "tab") -> BrowserTab {
  tab = open_blank_tab(browser: browser)
  tab.add_touch_screen()
  tab.resize(390, 800)
  tab.visit("/")
  tab
}

pub fn open_desktop(browser: Str = "tab") -> BrowserTab {
  tab = open_blank_tab(browser: browser)
  tab.resize(1280, 900)
  tab.visit("/")
  tab
}

pub type Hand = mouse | finger

pub const cutter = css(".cutter")
pub const drawing = css(".cutter svg.picture")

// How many pixels along the drawing a place on the trunk is, which is given in centimetres.
pub fn along(tab: BrowserTab, place: Int) -> F64 {
  length = tab.attribute(drawing, "viewBox")?.words().list()[2].to_float()
    else panic("the drawing is as wide as the trunk is long")
  F64(place) / length * tab.bounding_box(cutter).width
}

// Halfway down the drawing, in pixels.
const heart = 80.0

// Sumur's bare wood, a mark's line and a mark's label, each as a place and a height in pixels.
pub const grips: List<(Int, F64)> = [(305, heart), (210, heart), (210, 148.0)]

// Presses the trunk at a place, moves by each offset from there in pixels, and doesn't let go.
pub fn hold(tab: BrowserTab, hand: Hand, place: Int, offsets: [(F64, F64)] = [], y: F64 = heart) {
  x = along(tab, place)
  match hand {
    :mouse => {
      tab.point_at(cutter, x, y)
      tab.pointer_down()
      for (right, down) in offsets { tab.point_at(cutter, x + right, y + down) }
    }
    :finger => {
      tab.finger_down(cutter, x, y)
      for (right, down) in offsets { tab.finger_move(cutter, x + right, y + down) }
    }
  }
}

// The same, and then lets go.
pub fn stroke(tab: BrowserTab, hand: Hand, place: Int, offsets: [(F64, F64)] = [], y: F64 = heart) {
  hold(tab, hand, place, offsets, y: y)
  if hand == :mouse { tab.pointer_up() } else { tab.finger_up() }
}

// Moves the mouse to a place on the trunk, whether or not it's held down.
pub fn point(tab: BrowserTab, place: Int) { tab.point_at(cutter, along(tab, place), heart) }

// The places of the cut marks, as they're labelled on the drawing.
pub fn cut_marks(tab: BrowserTab) -> List<Text> { tab.texts(css("[role=slider]")) }

pub fn enter(tab: BrowserTab, field: Str, text: Str) {
  tab.type(field, text)
  tab.press("enter")
}

pub fn add_defect(tab: BrowserTab, kind: Str, from: Str, to: Str) {
  tab.type("Kind of a new defect", kind)
  tab.type("Start of a new defect", from)
  enter(tab, "End of a new defect", to)
}

// This leaves the dialog open, with the focus in its last field.
pub fn fill_in_new_trunk(tab: BrowserTab, length: Str, butt: Str, top: Str) {
  tab.click("Add a trunk")
  tab.type("Length", length)
  tab.type("Girth at the butt", butt)
  tab.type("Girth at the top", top)
}

// A4 is this many pixels wide, inside margins of 2 cm.
pub fn print_on_a4(tab: BrowserTab) {
  tab.resize(642, 970)
  tab.set_printing(true)
}

// Clicks where the target is now, even if the press then moves it.
pub fn press_where(tab: BrowserTab, target: Str) {
  tab.hover(target)
  tab.pointer_down()
  tab.pointer_up()
}

pub fn table_headings(tab: BrowserTab) -> Text { tab.texts(css(".log-table th")).join(" | ") }
pub fn table_rows(tab: BrowserTab) -> List<Text> { tab.texts(css(".log-table tbody tr")) }

pub fn open_prices() -> BrowserTab {
  tab = open_sale(plain_sale())
  tab.click("Buyer's table")
  tab
}

pub const cost_labels = ["Felling", "Sawing", "Loading", "Hauling", "Papers and other costs"]

// Each of these leaves the tab on the Trunks screen.
pub fn enter_cost(tab: BrowserTab, label: Str, text: Str) {
  tab.click("Buyer's table")
  enter(tab, label, text)
  tab.click("Trunks")
}

pub fn enter_usual_costs(tab: BrowserTab) {
  tab.click("Buyer's table")
  for index, text in ["75000", "10.000", "Rp 15,000", "400000", "300000"] {
    enter(tab, cost_labels[index], text)
  }

  tab.click("Trunks")
}

// What the page says that the logs are worth as they're marked.
pub fn worth(tab: BrowserTab) -> Text { tab.texts(css(".offer .marked strong")).join("") }

// That, and then what they'd be worth with the best cuts.
pub fn worths(tab: BrowserTab) -> List<Text> { tab.texts(css(".offer strong")) }

// Whether the example is still as it opened.
pub fn is_untouched(tab: BrowserTab) -> Bool {
  worth(tab) == "Rp 3,247,125" and tab.is_disabled("Undo")
}

// What the page says of the proposal for the trunk on the workbench.
pub const finding = css(".best-cuts .outcome")

// The sentences that set the offer against the logs, at the top of the screen.
pub fn said_on_screen(tab: BrowserTab) -> Text { tab.texts(css(".offer p")).join(" ") }

// The sentences under the printed list's total. This leaves the tab on the Trunks screen.
pub fn said_on_paper(tab: BrowserTab) -> Text {
  tab.click("Log list")
  tab.set_printing(true)
  said = tab.texts(css(".totals p")).join(" ")
  tab.set_printing(false)
  tab.click("Trunks")
  said
}

pub fn as_metres(cm: Int) -> Text { "{cm / 100}.{(cm % 100).zero_pad(2)}" }

// The sale as the browser has it saved.
pub fn stored_sale(tab: BrowserTab) -> Sale? {
  json.try_decode<Sale>(try tab.stored(:unsent, "teak-sale"))
}

// The middle trunk is 8 m long, and has three inner girths, three defects and three cuts. So an
// edit that goes to the first or the last of anything gives a different sale.
fn three_trunks() -> Sale {
  var wood = Stem(800, 1400, 900)
  for (at, girth) in [(200, 1233), (400, 1140), (600, 1000)] {
    wood.measure(Measurement { at, girth })
  }

  wood.mark(Defect { kind: :slight_bend, from: 10, to: 20 })
  wood.mark(Defect { kind: :sharp_bend, from: 310, to: 320 })
  wood.mark(Defect { kind: :surface_rot, from: 710, to: 720 })
  var tree = Trunk("Middle", wood)
  tree.set_cuts([200, 400, 600])
  Sale {
    ..plain_sale(),
    step: 25,
    trunks: [plain_sale().trunks[0], tree, Trunk("Last", plain_stem())],
  }
}

pub fn open_middle_trunk() -> BrowserTab {
  tab = open_sale(three_trunks())
  tab.click(css(".tile", showing: "Middle"))
  tab
}

// The middle trunk as it's saved. The test fails if anything else in the sale has changed.
pub fn middle_trunk(tab: BrowserTab) -> Trunk {
  var saved = stored_sale(tab) else panic("the sale is saved")
  tree = replace(edit saved.trunks[1], three_trunks().trunks[1])
  expect saved == three_trunks()
  tree
}
