// Everything that the grower has entered for one sale. This is what the browser saves.
import json { Json }
import ./buyer { Buyer }
import ./pieces { tally }
import ./proposal { CutStep, best_cuts }
import ./trunk { Trunk }

pub const max_offer = 1_000_000_000_000

pub type Offer = Int where 1 <= it <= max_offer

pub data Sale {
  grower_name: Text = "",
  buyer_name: Text = "",
  offer: Offer? = none,
  terms: Buyer,
  trunks: List<Trunk> = [],
  step: CutStep = 10,
}

pub Sale is Json

pub fn Sale.has_trunk_named(self, name: Str) -> Bool { @trunks.any(tree => tree.name == name) }

// Gives a name such as "Trunk 4" that no trunk has yet.
pub fn Sale.unused_name(self, prefix: Str) -> Text {
  claim not @has_trunk_named(result)

  var number = @trunks.size + 1
  while @has_trunk_named("{prefix} {number}") { number += 1 }
  "{prefix} {number}"
}

// The grower's own cuts may lie between the steps, so they can beat the proposal. Then they stay.
pub fn improve(edit tree: Trunk, terms: Buyer, step: CutStep) {
  claim tally(tree, terms).price >= tally(old tree, terms).price
  claim tree.wood == old tree.wood

  var proposed = copy tree
  proposed.set_cuts(best_cuts(tree.wood, terms, step))
  if tally(proposed, terms).price > tally(tree, terms).price { tree = proposed }
}

pub fn Sale.improve_all(edit self) {
  for edit tree in @trunks { improve(edit tree, @terms, @step) }
}
