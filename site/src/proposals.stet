// The best cuts for each trunk. They depend on the wood and the buyer but not on the grower's own
// cuts, so they aren't worked out again while she drags one.
import ./rules/pieces { tally }
import ./rules/sale { adopt, proposed }
import ./store

live woods = store.saved.trunks.map(tree => tree.wood)
live step = store.saved.step

pub live trunks = @woods.map(wood => proposed(wood, store.terms, @step))

// What the sale would fetch if every proposal that's better than her own cuts were taken.
pub live best_price = total_with_best_cuts()

fn total_with_best_cuts() -> Int {
  var total = 0
  for position, tree in store.shown.trunks {
    total += max(tally(tree, store.terms).price, tally(@trunks[position], store.terms).price)
  }

  total
}

pub fn use_for_selected() {
  best = @trunks.get(store.selected) else return
  store.change_trunk(tree => adopt(edit tree, best, store.terms))
}

pub fn use_for_all() {
  store.change(it => {
    for position, best in @trunks { adopt(edit it.trunks[position], best, store.terms) }
  })
}
