import ./fixtures { plain_buyer, plain_stem, sawn_at, usual_costs }

fn spans(tree: Trunk, terms: Buyer) -> List<(Int, Int)> {
  saw(tree, terms).map(piece => (Int(piece.from), Int(piece.to)))
}

test "the saw takes its width from above each mark" {
  expect spans(sawn_at([200, 405]), plain_buyer()) == [(0, 200), (201, 405), (406, 600)]
}

test "two logs, two cuts and an offcut make up the trunk" {
  // 0.150 m³ at 6 million, 0.098 m³ at 2 million, and 1.94 m that the buyer has no band for.
  expected = Tally { logs: 404, sawdust: 2, waste: 194, price: 900_000 + 196_000, worth: 1_096_000 }
  expect tally(sawn_at([200, 405]), plain_buyer()) == expected
}

test "a trunk that's too long to sell whole is all waste until it's cut" {
  expect tally(sawn_at([]), plain_buyer())
    == Tally { logs: 0, sawdust: 0, waste: 600, price: 0, worth: 0 }
}

test "a trunk pays for its felling and every cut, but loads and hauls only the logs that are sold" {
  terms = Buyer { ..plain_buyer(), costs: usual_costs }
  sums = tally(sawn_at([200, 405, 450]), terms)
  expect sums.price == 900_000 + 196_000 + 39_000
  expect sums.worth == sums.price - 75_000 - 3 * 10_000 - 3 * 15_000 - (60_000 + 39_200 + 15_600)
  expect tally(sawn_at([]), terms).worth == -75_000
}

test "cuts that are closer than the saw is wide don't take the same wood twice" {
  wide_saw = Buyer { ..plain_buyer(), kerf: 5 }
  tree = sawn_at([200, 202, 599])
  expect spans(tree, wide_saw) == [(0, 200), (202, 202), (207, 599), (600, 600)]
  expect tally(tree, wide_saw).sawdust == 2 + 5 + 1
}

test "a cut's payoff is the price of the pieces on both sides of it" {
  found = payoffs(plain_stem(), plain_buyer(), 0, 400, 100).map(it => (Int(it.at), it.margin))
  expect found == [(100, 384_000 + 284_000), (200, 900_000), (300, 0)]
}
