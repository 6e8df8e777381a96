import test_tabs { BrowserTab, css, open_tab, wait }
import ../helpers { add_defect, cut_marks, enter, finding, open_sale, plain_sale, worths }
import ../rules/buyer { Buyer }
import ../rules/prices { Band, PriceTable }
import ../rules/sale { Sale }
import ../rules/stem { Stem }

with test_tabs

test "the proposal is drawn and priced, and changes nothing until it's taken" {
  tab = open_sale(plain_sale())
  tab.type("Best cuts at steps of", "50 cm")

  // That is 0.176 m³ at 6 million, and 2.4 m at 22 cm, which is 0.091 m³ at 2 million.
  expect tab.texts(css(".best-cuts li")) == ["2.50", "5.00"]
  expect tab.texts(finding) == ["Rp 1,238,000, which is Rp 142,000 more than your cuts."]
  expect cut_marks(tab) == ["2.00", "4.05"]
  tab.click("Use these cuts")
  expect cut_marks(tab) == ["2.50", "5.00"]
  expect tab.texts(finding) == ["Your cuts are as good as any at these steps."]
  expect tab.is_disabled("Use these cuts")
}

test "the proposal follows the wood" {
  tab = open_sale(Sale { ..plain_sale(), step: 50 })
  add_defect(tab, "Heart rot", "0", "0.5")
  expect tab.texts(css(".best-cuts li")).first() == "0.50"
}

test "her own cuts between the steps can't be swapped for worse ones" {
  tab = open_sale(Sale { ..plain_sale(), step: 50 })
  enter(tab, "Place of cut 1", "2.5")
  enter(tab, "Place of cut 2", "4.91")
  expect tab.has_text(finding, "Your cuts beat the best at these steps")
  expect worths(tab) == ["Rp 1,266,000", "Rp 1,266,000"]
  expect tab.is_disabled("Use these cuts")
}

test "with no prices, nothing is proposed" {
  tab = open_sale(Sale { ..plain_sale(), terms: Buyer { prices: PriceTable() } })
  expect tab.texts(finding) == ["No cuts at these steps give a log that the buyer has a price for."]
}

test "a buyer who wants exactly 2 m gets logs of exactly 2 m, at steps of a centimetre" {
  var strict = Sale { ..plain_sale(), step: 1 }
  strict.terms.scaling.length.step = 1
  strict.terms.prices.change_band(1, Band { shortest: 200, longest: 200 })
  strict.terms.prices.remove_band(0)
  tab = open_sale(strict)
  wait(1s)
  tab.click("Use these cuts")
  expect tab.texts(css(".length-sum"))
    == ["4.00 m of logs + 0.02 m of saw cuts + 1.98 m of waste = 6.00 m"]
}

test "a long search says so, and never shows an answer for the old prices" {
  tab = open_sale(Sale { ..plain_sale(), step: 1 })
  wait(1s)
  expect tab.has_text(finding, "more than your cuts")
  tab.click("Buyer's table")
  enter(tab, "Thick, 2.00–2.90 m", "")
  expect tab.texts(css(".offer .best strong")) == ["Searching…"]
  tab.click("Trunks")
  expect tab.texts(finding) == ["Searching…"] and tab.is_disabled("Use these cuts")
  wait(1s)
  expect tab.is_enabled("Use these cuts")
}

test "each trunk has its own proposal, and taking one leaves the others alone" {
  var two = Sale { ..plain_sale(), step: 50 }
  two.trunks.push(Trunk("Short", Stem(350, 1200, 850)))
  tab = open_sale(two)
  tab.click(css(".tile", showing: "Short"))
  expect tab.texts(css(".best-cuts li")) == ["2.50"]
  tab.click("Use these cuts")
  expect tab.texts(css(".tile .price")) == ["Rp 1,096,000", "Rp 1,056,000"]
}

test "the proposal says what each of its logs is, above that log" {
  tab = open_tab("/")
  tab.resize(1280, 1000)
  label = css(".proposed-logs div")
  expect tab.count(label) == 5 and tab.count(css(".best-cuts .log-number")) == 0
  expect tab.texts(label)[0] == "A3 Grade A 3.00 m Rp 1,849,600"
  expect tab.texts(label)[2].starts_with("A2 Grade B 1.00 m")

  // That first log runs from 0.41 to 3.50 m, of 10 m.
  (drawing, box) = (tab.bounding_box(css(".best-cuts .picture")), tab.bounding_boxes(label)[0])
  expect (box.x - drawing.x - 0.041 * drawing.width).abs() < 1.0
  expect (box.width - 0.309 * drawing.width).abs() < 1.0
}

test "a line of a proposed log's label shows whole or not at all, and a desktop has room for all" {
  tab = open_tab("/")
  width = each(360, 1280)
  tab.resize(width, 1000)
  var hidden = 0
  lines = tab.bounding_boxes(css(".proposed-logs p"))
  for index, words in tab.bounding_boxes(css(".proposed-logs p > *")) {
    if words.y < lines[index].y + lines[index].height {
      expect words.width <= lines[index].width
    } else {
      hidden += 1
    }
  }

  expect (hidden == 0) == (width == 1280) and hidden < lines.size
}
