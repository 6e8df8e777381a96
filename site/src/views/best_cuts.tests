import test_tabs { BrowserTab, css, open_tab, wait }
import ../helpers {
  add_defect, as_metres, cut_marks, enter, finding, open_sale, plain_sale, said_on_paper,
  said_on_screen, stored_sale, worths,
}
import ../rules/buyer { Buyer, Kerf }
import ../rules/prices { Band, PriceTable }
import ../rules/rounding { Direction, Rounding }
import ../rules/sale { Sale }
import ../rules/stem { Stem }

with test_tabs

test "the proposal is drawn and priced, and changes nothing until it's taken" {
  tab = open_sale(plain_sale())
  tab.type("Best cuts at steps of", "50 cm")

  // That is 0.176 m³ at 6 million, and 2.4 m at 22 cm, which is 0.091 m³ at 2 million.
  expect tab.texts(css(".best-cuts li")) == ["2.50", "5.00"]
  expect tab.texts(finding) == ["Rp 1,238,000, which is Rp 142,000 more than your cuts."]
  expect cut_marks(tab) == ["2.00", "4.05"]
  tab.click("Use these cuts")
  expect cut_marks(tab) == ["2.50", "5.00"]
  expect tab.texts(finding) == ["Your cuts are as good as any at these steps."]
  expect tab.is_disabled("Use these cuts")
}

test "the proposal follows the wood" {
  tab = open_sale(Sale { ..plain_sale(), step: 50 })
  add_defect(tab, "Heart rot", "0", "0.5")
  expect tab.texts(css(".best-cuts li")).first() == "0.50"
}

test "her own cuts between the steps can't be swapped for worse ones" {
  tab = open_sale(Sale { ..plain_sale(), step: 50 })
  enter(tab, "Place of cut 1", "2.5")
  enter(tab, "Place of cut 2", "4.91")
  expect tab.has_text(finding, "Your cuts beat the best at these steps")
  expect worths(tab) == ["Rp 1,266,000", "Rp 1,266,000"]
  expect tab.is_disabled("Use these cuts")
}

test "with no prices, nothing is proposed" {
  tab = open_sale(Sale { ..plain_sale(), terms: Buyer { prices: PriceTable() } })
  expect tab.texts(finding) == ["No cuts at these steps give a log that the buyer has a price for."]
}

test "a buyer who wants exactly 2 m gets logs of exactly 2 m, at steps of a centimetre" {
  var strict = Sale { ..plain_sale(), step: 1 }
  strict.terms.scaling.length.step = 1
  strict.terms.prices.change_band(1, Band { shortest: 200, longest: 200 })
  strict.terms.prices.remove_band(0)
  tab = open_sale(strict)
  wait(1s)
  tab.click("Use these cuts")
  expect tab.texts(css(".length-sum"))
    == ["4.00 m of logs + 0.02 m of saw cuts + 1.98 m of waste = 6.00 m"]
}

test "a long search says so, and never shows an answer for the old prices" {
  tab = open_sale(Sale { ..plain_sale(), step: 1 })
  wait(1s)
  expect tab.has_text(finding, "more than your cuts")
  tab.click("Buyer's table")
  enter(tab, "Thick, 2.00–2.90 m", "")
  expect tab.texts(css(".offer .best strong")) == ["Searching…"]
  tab.click("Trunks")
  expect tab.texts(finding) == ["Searching…"] and tab.is_disabled("Use these cuts")
  wait(1s)
  expect tab.is_enabled("Use these cuts")
}

test "each trunk has its own proposal, and taking one leaves the others alone" {
  var two = Sale { ..plain_sale(), step: 50 }
  two.trunks.push(Trunk("Short", Stem(350, 1200, 850)))
  tab = open_sale(two)
  tab.click(css(".tile", showing: "Short"))
  expect tab.texts(css(".best-cuts li")) == ["2.50"]
  tab.click("Use these cuts")
  expect tab.texts(css(".tile .price")) == ["Rp 1,096,000", "Rp 1,056,000"]
}

test "the proposal says what each of its logs is, above that log" {
  tab = open_tab("/")
  tab.resize(1280, 1000)
  label = css(".proposed-logs div")
  expect tab.count(label) == 5 and tab.count(css(".best-cuts .log-number")) == 0
  expect tab.texts(label)[0] == "A3 Grade A 3.00 m Rp 1,849,600"
  expect tab.texts(label)[2].starts_with("A2 Grade B 1.00 m")

  // That first log runs from 0.41 to 3.50 m, of 10 m.
  (drawing, box) = (tab.bounding_box(css(".best-cuts .picture")), tab.bounding_boxes(label)[0])
  expect (box.x - drawing.x - 0.041 * drawing.width).abs() < 1.0
  expect (box.width - 0.309 * drawing.width).abs() < 1.0
}

test "a line of a proposed log's label shows whole or not at all, and a desktop has room for all" {
  tab = open_tab("/")
  width = each(360, 1280)
  tab.resize(width, 1000)
  var hidden = 0
  lines = tab.bounding_boxes(css(".proposed-logs p"))
  for index, words in tab.bounding_boxes(css(".proposed-logs p > *")) {
    if words.y < lines[index].y + lines[index].height {
      expect words.width <= lines[index].width
    } else {
      hidden += 1
    }
  }

  expect (hidden == 0) == (width == 1280) and hidden < lines.size
}

const best_figure = css(".offer .best strong")

// The example, on the buyer's screen, with its first bands cut down to one length each.
fn open_with_exact_lengths(bands: Int) -> BrowserTab {
  tab = open_tab("/")
  tab.click("Buyer's table")
  for number in 1..=bands { enter(tab, "Longest of band {number}", "{number}") }
  tab
}

test "a step that misses the buyer's lengths is warned of everywhere, and a finer one is offered" {
  tab = open_with_exact_lengths(3)
  tab.type("Length: step to round to", "1 cm")
  warning = "Steps of 10 cm miss logs of 1.00 m, 2.00 m and 3.00 m, so finer steps may fetch more."
  expect tab.texts(best_figure) == ["Rp 1,194,000"]
  expect said_on_paper(tab).ends_with(warning)
  for name in ["Trunks", "Log list", "Buyer's table"] {
    tab.click(name)
    expect said_on_screen(tab).ends_with(warning)
  }

  before = stored_sale(tab) else panic("the sale is saved")
  tab.click("Use steps of 1 cm")
  wait(1s)
  expect tab.texts(best_figure) == ["Rp 5,265,630"] and not said_on_screen(tab).contains("miss")
  expect stored_sale(tab) == Sale { ..before, step: 1 }
  tab.click("Undo")
  expect stored_sale(tab) == before and said_on_screen(tab).ends_with(warning)
  tab.type("Width of a saw cut", "0 cm")
  expect tab.texts(best_figure) == ["Rp 5,265,630"] and not said_on_screen(tab).contains("miss")
}

test "the step that's offered is no finer than it has to be" {
  tab = open_with_exact_lengths(3)
  tab.click("Trunks")
  tab.type("Best cuts at steps of", "25 cm")
  expect tab.texts(best_figure) == ["Rp 2,814,750"]
  tab.click("Use steps of 10 cm")
  expect tab.texts(best_figure) == ["Rp 5,162,410"]
}

test "the warning names only the lengths that are missed" {
  tab = open_with_exact_lengths(1)
  tab.type("Length: step to round to", "1 cm")
  expect tab.is_visible("Steps of 10 cm miss logs of 1.00 m, so finer steps may fetch more.")
}

test "no step misses any of the example's own lengths" {
  tab = open_tab("/")
  for step in [1, 5, 10, 25, 50] {
    tab.type("Best cuts at steps of", "{step} cm")
    expect not said_on_screen(tab).contains("miss")
  }
}

const listed_steps = [50, 25, 10, 5, 1]

type Pick = Int where 0 <= it < 5
type Near = Int where 0 <= it <= 12

// This tries every number of steps, up to well beyond the test's bands.
fn can_saw(band: Band, terms: Buyer, step: Int) -> Bool {
  rule = terms.scaling.length
  for span in step..=500 by step {
    sawn = max(span - terms.kerf, 0)
    over = sawn % rule.step
    goes_up = rule.direction == :nearest and 2 * over >= rule.step
    paid = sawn - over + if goes_up { rule.step } else { 0 }
    if band.shortest <= paid <= band.longest { return true }
  }

  false
}

fn written(band: Band) -> Text {
  from = if band.shortest == band.longest { "" } else { "{as_metres(band.shortest)}–" }
  " {from}{as_metres(band.longest)} m"
}

fn slowly_missed(terms: Buyer, step: Int) -> List<Band> {
  terms.prices.bands.filter(band => can_saw(band, terms, 1) and not can_saw(band, terms, step))
}

test "the page warns just when its step misses a band, and offers the largest that misses none" (
  pick: Pick,
  rounding: Pick,
  direction: Direction,
  kerf: Kerf,
  bands: [(Near, Near); 3],
) {
  set_time_limit(120s)
  var terms = Buyer { prices: PriceTable(), kerf }
  terms.scaling.length = Rounding { direction, step: listed_steps[rounding] }
  for position, (offset, width) in bands {
    shortest = 100 * (position + 1) - offset
    terms.prices.add_band(Band { shortest, longest: shortest + width })
  }

  step = listed_steps[pick]
  tab = open_sale(Sale { terms, step })
  (said, missed) = (said_on_screen(tab), slowly_missed(terms, step))
  expect said.contains("Steps of {step} cm miss") == not missed.is_empty()
  expect terms.prices.bands.filter(band => said.contains(written(band))) == missed

  finer = listed_steps.filter(it => it < step and slowly_missed(terms, it).is_empty())
  expect tab.texts(css(".offer button")).join(" ")
    == if missed.is_empty() { "" } else { "Use steps of {finer[0]} cm" }
}
