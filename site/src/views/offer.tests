import json
import test_tabs { BrowserTab, css, open_tab, wait }
import ../helpers {
  as_metres, enter, open_desktop, open_sale, plain_sale, said_on_paper, said_on_screen, stored_sale,
  worths,
}
import ../rules/buyer { Buyer, Kerf }
import ../rules/fixtures { plain_stem }
import ../rules/prices { Band, PriceTable }
import ../rules/rounding { Direction, Rounding }
import ../rules/sale { Sale }
import ../rules/trunk { Trunk }

with test_tabs

fn conclusion(tab: BrowserTab) -> Text { tab.texts(css(".offer footer b")).join("") }

test "the offer is set against the logs as they're marked" {
  tab = open_sale(Sale { ..plain_sale(), step: 50 })
  expect worths(tab) == ["Rp 1,096,000", "Rp 1,238,000"]
  expect tab.is_visible("Your 2 logs as marked, 0.248 m³")
  expect tab.has_text(css(".offer footer"), "Better cuts would add Rp 142,000.")
  expect conclusion(tab) == "Type in the offer to check it."
  enter(tab, "The offer", "619.000")
  expect conclusion(tab)
    == "The offer is Rp 477,000 short. It pays 56% of what these logs are worth."
  widths =
    ["asked", "marked", "best"].map(bar => tab.attribute(css(".{bar} .bar div"), "style") else "")
  expect widths[0].contains("50") and widths[1].contains("88.5") and widths[2].contains("100")
  enter(tab, "The offer", "1096000")
  expect conclusion(tab) == "The offer is just what these logs are worth."
  enter(tab, "The offer", "Rp 1,100,000")
  expect conclusion(tab) == "The offer is Rp 4,000 more than these logs are worth."
  enter(tab, "The offer", "")
  expect conclusion(tab) == "Type in the offer to check it."
}

test "an offer isn't called generous when there are no logs to set against it" {
  tab = open_sale(Sale { ..plain_sale(), trunks: [], offer: 1000 })
  expect conclusion(tab) == "There are no priced logs to check an offer against yet."
}

test "one press recuts every trunk, and one Undo puts them all back" {
  tab = open_tab("/")
  before = worths(tab)
  tab.click("Use the best cuts on every trunk")
  expect worths(tab) == [before[1], before[1]] and before[0] != before[1]
  expect not tab.is_visible("Use the best cuts on every trunk")
  tab.click("Undo")
  expect worths(tab) == before
}

test "an offer that only looks good because a price is missing comes with a warning" {
  var gappy = Sale { ..plain_sale(), offer: 500_000 }
  gappy.terms.prices.set_rate(1, 1, :a, none)
  tab = open_sale(gappy)
  warned =
    "The offer is Rp 304,000 more than these logs are worth. 1 piece has no price in the table."
  expect conclusion(tab) == warned
  tab.click("Log list")
  expect tab.texts(css(".totals p")) == ["{warned} Better cuts would add Rp 792,000."]
}

test "the warning counts every piece that has no price, on every trunk" {
  var gappy = Sale { ..plain_sale(), offer: 500_000 }
  gappy.terms.prices.set_rate(0, 0, :a, none)
  gappy.trunks.push(copy gappy.trunks[0])
  gappy.trunks[0].set_cuts([200, 301, 402, 503])
  gappy.trunks[1].set_cuts([200, 301])
  expect conclusion(open_sale(gappy)).ends_with(" 4 pieces have no price in the table.")
}

test "the paper says what better cuts would add, until they're taken" {
  tab = open_tab("/")
  expect said_on_paper(tab)
    == "The offer is Rp 752,875 more than these logs are worth. Better cuts would add Rp 2,132,985."
  tab.click("Use the best cuts on every trunk")
  expect said_on_paper(tab)
    == "The offer is Rp 1,380,110 short. It pays 74% of what these logs are worth."
}

test "wood that's still to cut is added up over the trunks, on the screen and on paper" {
  tab = open_tab("/")
  for number in reverse 1..=4 { tab.click("Remove cut {number}") }
  warned = "The offer is Rp 2,304,025 more than these logs are worth."
    + " 10.00 m of wood is still to cut, and isn't counted. Better cuts would add Rp 3,684,135."
  expect worths(tab)[0] == "Rp 1,695,975"
  expect said_on_paper(tab) == warned
  expect said_on_screen(tab) == warned
  tab.click(css(".tile", showing: "Tegalan"))
  tab.click("Remove cut 3")
  tab.click("Remove cut 2")
  expect worths(tab)[0] == "Rp 1,348,725"
  for said in [said_on_screen(tab), said_on_paper(tab)] {
    expect said.contains(" 16.09 m of wood is still to cut, and isn't counted.")
  }
}

test "with no offer, the paper has the warnings and doesn't ask for one" {
  tab = open_tab("/")
  enter(tab, "The offer", "")
  tab.click("Buyer's table")
  tab.click("Grade C")
  enter(tab, "A2, 2.00–2.90 m", "")
  expect said_on_paper(tab)
    == "4 pieces have no price in the table. Better cuts would add Rp 2,746,650."
  tab.click("Log list")
  expect tab.texts(css(".totals dd")) == ["Rp 2,628,150"]
}

test "a list that's printed during a long search says that it isn't over" {
  tab = open_sale(Sale { ..plain_sale(), step: 1 })
  tab.click("Log list")
  tab.set_printing(true)
  expect tab.texts(css(".totals dd")) == ["Rp 1,096,000", "Searching…"]
  wait(1s)
  expect tab.texts(css(".totals dd")) == ["Rp 1,096,000"]
  expect tab.has_text(css(".totals p"), "Better cuts would add")
}

fn sale_cut_at(trunks: List<List<Int>>) -> Sale {
  var drawn = Sale { ..plain_sale(), trunks: [] }
  for position, cuts in trunks {
    drawn.trunks.push(Trunk("Jati {position}", plain_stem()))
    for cut in cuts { drawn.trunks[position].add_cut(cut) }
  }

  drawn
}

test "the paper says all that the screen does, but never asks for the offer" {
  set_time_limit(120s)
  var current = sale_cut_at(each([], [[]], [[250, 491]], [[200, 405], [200]]))
  current.offer = each(none, some(1_000_000))
  if each(false, true) {
    current.terms.prices.set_rate(0, 1, :a, none)

    // Steps of 50 cm miss this length.
    current.terms.prices.change_band(0, Band { shortest: 100, longest: 100 })
    current.step = 50
  }

  tab = open_sale(current)
  expect said_on_paper(tab)
    == said_on_screen(tab).replace("Type in the offer to check it.", "").trim()
}

test "the screen and the paper give every warning, in the same order" {
  tab = open_desktop()
  for number in [4, 3] { tab.click("Remove cut {number}") }
  tab.type("Best cuts at steps of", "50 cm")
  tab.click("Buyer's table")
  enter(tab, "Longest of band 1", "1")
  enter(tab, "Felling", "300,000")
  enter(tab, "Loading", "100,000")
  tab.click("Grade C")
  enter(tab, "A2, 2.00–2.90 m", "")
  expect worths(tab) == ["Rp 808,000", "Rp 2,995,175"]
  in_bold = "The offer is Rp 3,192,000 more than these logs are worth after costs."
    + " 4 pieces have no price in the table. 5.79 m of wood is still to cut, and isn't counted."
    + " 1 log costs more to load and haul than it fetches, and is left behind."
    + " 1 trunk costs more than it fetches."
  better = "Better cuts would add Rp 2,187,175."
  missed = "Steps of 50 cm miss logs of 1.00 m, so finer steps may fetch more."
  expect tab.texts(css(".offer p")) == ["{in_bold} {better}", missed] and conclusion(tab) == in_bold
  expect said_on_paper(tab) == "{in_bold} {better} {missed}"
}

// The longest log is 2.90 m after rounding down to 10 cm, and the saw takes 1 cm.
fn too_long_to_sell(cuts: [Int]) -> Int {
  var total = 0, from = 0
  for mark in cuts.sorted() + [600] {
    if mark - from >= 300 { total += mark - from }
    from = mark + 1
  }

  total
}

test "all the wood that's too long to sell is said to be left out" {
  set_time_limit(120s)
  var ways: List<List<Int>> = [[]]
  for place in [1, 298, 299, 300, 301, 599] { ways += ways.map(cuts => cuts + [place]) }
  tab = open_tab("/")
  other: List<Int> = each([], [200, 400])
  for cuts in ways {
    tab.store(:unsent, "teak-sale", json.encode(sale_cut_at([cuts, other])))
    too_long = too_long_to_sell(cuts) + too_long_to_sell(other)
    if too_long == 0 {
      expect not said_on_screen(tab).contains("still to cut")
    } else {
      expect said_on_screen(tab).contains(" {as_metres(too_long)} m of wood is still to cut")
    }
  }
}

const best_figure = css(".offer .best strong")

// The example, on the buyer's screen, with its first bands cut down to one length each.
fn open_with_exact_lengths(bands: Int) -> BrowserTab {
  tab = open_tab("/")
  tab.click("Buyer's table")
  for number in 1..=bands { enter(tab, "Longest of band {number}", "{number}") }
  tab
}

test "a step that misses the buyer's lengths is warned of everywhere, and a finer one is offered" {
  tab = open_with_exact_lengths(3)
  tab.type("Length: step to round to", "1 cm")
  warning = "Steps of 10 cm miss logs of 1.00 m, 2.00 m and 3.00 m, so finer steps may fetch more."
  expect tab.texts(best_figure) == ["Rp 1,194,000"]
  expect said_on_paper(tab).ends_with(warning)
  for name in ["Trunks", "Log list", "Buyer's table"] {
    tab.click(name)
    expect said_on_screen(tab).ends_with(warning)
  }

  before = stored_sale(tab) else panic("the sale is saved")
  tab.click("Use steps of 1 cm")
  wait(1s)
  expect tab.texts(best_figure) == ["Rp 5,265,630"] and not said_on_screen(tab).contains("miss")
  expect stored_sale(tab) == Sale { ..before, step: 1 }
  tab.click("Undo")
  expect stored_sale(tab) == before and said_on_screen(tab).ends_with(warning)
  tab.type("Width of a saw cut", "0 cm")
  expect tab.texts(best_figure) == ["Rp 5,265,630"] and not said_on_screen(tab).contains("miss")
}

test "the step that's offered is no finer than it has to be" {
  tab = open_with_exact_lengths(3)
  tab.click("Trunks")
  tab.type("Best cuts at steps of", "25 cm")
  expect tab.texts(best_figure) == ["Rp 2,814,750"]
  tab.click("Use steps of 10 cm")
  expect tab.texts(best_figure) == ["Rp 5,162,410"]
}

test "the warning names only the lengths that are missed" {
  tab = open_with_exact_lengths(1)
  tab.type("Length: step to round to", "1 cm")
  expect tab.is_visible("Steps of 10 cm miss logs of 1.00 m, so finer steps may fetch more.")
}

test "no step misses any of the example's own lengths" {
  tab = open_tab("/")
  for step in [1, 5, 10, 25, 50] {
    tab.type("Best cuts at steps of", "{step} cm")
    expect not said_on_screen(tab).contains("miss")
  }
}

const listed_steps = [50, 25, 10, 5, 1]

type Pick = Int where 0 <= it < 5
type Near = Int where 0 <= it <= 12

// This tries every number of steps, up to well beyond the test's bands.
fn can_saw(band: Band, terms: Buyer, step: Int) -> Bool {
  rule = terms.scaling.length
  for span in step..=500 by step {
    sawn = max(span - terms.kerf, 0)
    over = sawn % rule.step
    goes_up = rule.direction == :nearest and 2 * over >= rule.step
    paid = sawn - over + if goes_up { rule.step } else { 0 }
    if band.shortest <= paid <= band.longest { return true }
  }

  false
}

fn written(band: Band) -> Text {
  from = if band.shortest == band.longest { "" } else { "{as_metres(band.shortest)}–" }
  " {from}{as_metres(band.longest)} m"
}

fn slowly_missed(terms: Buyer, step: Int) -> List<Band> {
  terms.prices.bands.filter(band => can_saw(band, terms, 1) and not can_saw(band, terms, step))
}

test "the page warns just when its step misses a band, and offers the largest that misses none" (
  pick: Pick,
  rounding: Pick,
  direction: Direction,
  kerf: Kerf,
  bands: [(Near, Near); 3],
) {
  set_time_limit(120s)
  var terms = Buyer { prices: PriceTable(), kerf }
  terms.scaling.length = Rounding { direction, step: listed_steps[rounding] }
  for position, (offset, width) in bands {
    shortest = 100 * (position + 1) - offset
    terms.prices.add_band(Band { shortest, longest: shortest + width })
  }

  step = listed_steps[pick]
  tab = open_sale(Sale { terms, step })
  (said, missed) = (said_on_screen(tab), slowly_missed(terms, step))
  expect said.contains("Steps of {step} cm miss") == not missed.is_empty()
  expect terms.prices.bands.filter(band => said.contains(written(band))) == missed

  finer = listed_steps.filter(it => it < step and slowly_missed(terms, it).is_empty())
  expect tab.texts(css(".offer button")).join(" ")
    == if missed.is_empty() { "" } else { "Use steps of {finer[0]} cm" }
}
