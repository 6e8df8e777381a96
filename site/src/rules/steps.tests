import ./prices { Length, PriceTable }
import ./rounding { Rounding, Scaling }

fn taking_only(length: Length, rounding: Rounding) -> Buyer {
  var terms = Buyer { prices: PriceTable(), scaling: Scaling { length: rounding } }
  terms.prices.add_band(Band { shortest: length, longest: length })
  terms
}

test "a length that the rounding rules out isn't blamed on the step" {
  terms = taking_only(205, Rounding { step: 10 })
  expect missed_bands(terms, 50).is_empty() and finer_step(terms, 50) is none
}

test "rounding to the nearest makes up for the saw" {
  expect finer_step(taking_only(200, Rounding { direction: :nearest, step: 5 }), 50) is none
  expect finer_step(taking_only(200, Rounding { direction: :down, step: 5 }), 50) == 5
}

test "the shortest length and the longest are judged like any other" {
  expect finer_step(taking_only(1, Rounding { step: 1 }), 5) == 1

  // That takes 40.10 m of wood, which no trunk has, but the trunks play no part.
  expect finer_step(taking_only(4000, Rounding { step: 10 }), 10) is none
}

test "a coarser step isn't offered, even if it would do" {
  terms = taking_only(124, Rounding { step: 1 })
  expect missed_bands(terms, 25).is_empty() and finer_step(terms, 10) == 5
}
