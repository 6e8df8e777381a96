import ./fixtures { plain_buyer, plain_stem }

// The first trunk isn't cut, and is worth Rp 1,238,000 at its best. The second has cuts between the
// steps that fetch Rp 1,266,000.
fn two_trunks() -> Sale {
  var clever = Trunk("Clever", plain_stem())
  clever.set_cuts([250, 491])
  Sale { terms: plain_buyer(), step: 50, trunks: [Trunk("Whole", plain_stem()), clever] }
}

fn searched(current: Sale) -> Findings {
  var known = Findings(current.terms, current.step)
  for tree in current.trunks { known.search(tree.wood) }
  known
}

test "the best worth takes each trunk's own cuts or the proposal, whichever fetch more" {
  known = searched(two_trunks())
  expect known.best_worth(two_trunks()) == 1_238_000 + 1_266_000
  expect known.recut_all(two_trunks()).trunks.map(tree => tree.cuts) == [[250, 500], [250, 491]]
}

test "nothing is proposed for other wood, other terms or another step" {
  known = searched(two_trunks())
  var changed = two_trunks()
  match each("wood", "terms", "step") {
    "wood" => changed.trunks[0].change_wood(it => it.move_measurement(1, 590))
    "terms" => changed.terms.kerf = 0
    else => changed.step = 25
  }

  expect known.best_worth(changed) is none
  expect known.recut_all(changed) == changed
}

test "a sale with no trunks is worth nothing at its best" {
  bare = Sale { terms: plain_buyer() }
  expect searched(bare).best_worth(bare) == 0
}
