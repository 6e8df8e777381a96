// Everything that the grower has entered for one sale. This is what the browser saves.
import json { Json }
import ./buyer { Buyer }
import ./example { has_example_prices }
import ./pieces { saw, still_to_cut, tally }
import ./prices { PriceTable }
import ./proposal { CutStep, best_cuts }
import ./stem { Stem }
import ./trunk { Trunk }

pub const max_offer = 1_000_000_000_000

pub type Offer = Int where 1 <= it <= max_offer

pub data Sale {
  grower_name: Text = "",
  buyer_name: Text = "",
  offer: Offer? = none,
  terms: Buyer,
  trunks: List<Trunk> = [],
  step: CutStep = 10,

  // Only she can say when the last made-up price has gone, since a real one may be the same.
  is_table_from_example: Bool = false,
}

pub Sale is Json

pub fn Sale.with_same_buyer(self) -> Sale {
  claim result.offer is none and result.trunks.is_empty()

  // Nothing else is lost, so the same wood fetches the same price as it did in the last sale.
  claim Sale { ..result, offer: @offer, trunks: @trunks } == self

  Sale { ..self, offer: none, trunks: [] }
}

pub fn Sale.has_made_up_prices(self) -> Bool {
  @is_table_from_example or has_example_prices(@terms.prices)
}

pub fn Sale.change_prices(edit self, make_change: fn(edit PriceTable)) {
  // No edit of the table passes the example's prices off as the buyer's.
  claim if (old self).has_made_up_prices() { @has_made_up_prices() }

  // And a table of her own isn't marked as the example's by being edited.
  claim if @is_table_from_example { (old self).has_made_up_prices() }

  is_made_up = @has_made_up_prices()
  before = copy @terms.prices
  make_change(edit @terms.prices)

  // An edit that changes nothing mustn't become a step to undo.
  if @terms.prices != before { @is_table_from_example = is_made_up }
}

// Pieces that the buyer might take, but whose box in the price table is blank.
pub fn Sale.unpriced_pieces(self) -> Int {
  @trunks.sum(tree => saw(tree, @terms).count(piece => piece.verdict == :waste(:no_price)))
}

// Logs that the buyer has a price for, but that cost more than that to load and haul.
pub fn Sale.logs_left_behind(self) -> Int {
  @trunks.sum(tree => saw(tree, @terms).count(piece => piece.verdict == :waste(:not_worth_hauling)))
}

pub fn Sale.losing_trunks(self) -> Int { @trunks.count(tree => tally(tree, @terms).worth < 0) }

pub fn Sale.uncut_length(self) -> Int { @trunks.sum(tree => still_to_cut(tree, @terms)) }

pub fn Sale.has_trunk_named(self, name: Str) -> Bool { @trunks.any(tree => tree.name == name) }

// Gives a name such as "Trunk 4" that no trunk has yet.
pub fn Sale.unused_name(self, prefix: Str) -> Text {
  claim not @has_trunk_named(result)

  var number = @trunks.size + 1
  while @has_trunk_named("{prefix} {number}") { number += 1 }
  "{prefix} {number}"
}

pub fn proposed(wood: Stem, terms: Buyer, step: CutStep) -> Trunk {
  claim result.wood == wood and result.cuts == best_cuts(wood, terms, step)

  var tree = Trunk("", wood)
  tree.set_cuts(best_cuts(wood, terms, step))
  tree
}

// The grower's own cuts may lie between the steps, so they can beat the proposal. Then they stay.
pub fn adopt(edit tree: Trunk, best: Trunk, terms: Buyer) {
  claim if tree.wood == best.wood { tally(tree, terms).worth >= tally(best, terms).worth }
  claim tree.wood == old tree.wood and tree.name == old tree.name
  claim tree == old tree or tally(tree, terms).worth > tally(old tree, terms).worth

  if tree.wood == best.wood and tally(best, terms).worth > tally(tree, terms).worth {
    tree.set_cuts(best.cuts)
  }
}
