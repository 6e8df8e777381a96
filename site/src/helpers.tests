// Steps that several page tests share.
import json
import test_tabs { BrowserTab, css, open_blank_tab }
import ./rules/buyer { Grading }
import ./rules/fixtures { plain_buyer, plain_stem }
import ./rules/rounding { Rounding, Scaling }
import ./rules/sale { Sale }
import ./rules/trunk { Trunk }

// One plain trunk, cut at 2.00 m and 4.05 m. It gives logs of Rp 900,000 and Rp 196,000.
pub fn plain_sale() -> Sale {
  var tree = Trunk("Jati", plain_stem())
  tree.add_cut(200)
  tree.add_cut(405)
  Sale { terms: plain_buyer(), trunks: [tree] }
}

// The same, from a buyer whose rules all differ from the usual ones, and from one another.
pub fn fussy_sale() -> Sale {
  var fussy = plain_sale()
  fussy.terms.scaling = Scaling {
    bark: 3,
    diameter: Rounding { direction: :nearest, step: 2 },
    length: Rounding { direction: :nearest, step: 5 },
    volume: Rounding { direction: :nearest, step: 100 },
  }

  fussy.terms.grading = Grading {
    slight_bend: :a,
    sharp_bend: :b,
    surface_rot: :rejected,
    heart_rot: :c,
  }

  fussy.terms.kerf = 4
  fussy
}

pub fn open_sale(saved: Sale) -> BrowserTab {
  tab = open_blank_tab()
  tab.store(:local, "teak-sale", json.encode(saved))
  tab.visit("/")
  tab
}

// The places of the cut marks, as they're labelled on the drawing.
pub fn cut_marks(tab: BrowserTab) -> List<Text> { tab.texts(css("[role=slider]")) }

pub fn enter(tab: BrowserTab, field: Str, text: Str) {
  tab.type(field, text)
  tab.press("enter")
}

pub fn table_rows(tab: BrowserTab) -> List<Text> { tab.texts(css(".log-table tbody tr")) }

pub fn open_prices() -> BrowserTab {
  tab = open_sale(plain_sale())
  tab.click("Buyer's table")
  tab
}

// What the page says that the logs are worth as they're marked.
pub fn worth(tab: BrowserTab) -> Text { tab.texts(css(".offer .marked strong")).join("") }

// The sale as the browser has it saved.
pub fn stored_sale(tab: BrowserTab) -> Sale? {
  json.try_decode<Sale>(try tab.stored(:local, "teak-sale"))
}
