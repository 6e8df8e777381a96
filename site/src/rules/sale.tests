import ./example { example_sale }
import ./fixtures { plain_buyer, sawn_at }

test "a new trunk's name isn't one that's in use" {
  trunks: List<Trunk> = [Trunk("Trunk 2", Stem(300, 900, 800))]
  expect Sale { terms: plain_buyer(), trunks }.unused_name("Trunk") == "Trunk 3"
}

test "cuts that beat the proposal are left alone" {
  // No cut at a whole metre gives two long logs, since one of them would be 3 m or more.
  var tree = sawn_at([250], wood: Stem(510, 1000, 1000))
  adopt(edit tree, proposed(tree.wood, plain_buyer(), 100), plain_buyer())
  expect tree.cuts == [250]
}

test "better cuts turn the example's offer from fair to short" {
  var example = example_sale()
  expect example.trunks.sum(tree => tally(tree, example.terms).price) < 4_000_000
  terms = example.terms
  for edit tree in example.trunks { adopt(edit tree, proposed(tree.wood, terms, 10), terms) }
  expect example.trunks.sum(tree => tally(tree, example.terms).price) > 4_000_000
}

test "a sale reads back as it was saved" {
  expect json.try_decode<Sale>(json.encode(example_sale())) == example_sale()
}
