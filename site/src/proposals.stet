// The best cuts for each trunk. They depend on the wood and the buyer but not on the grower's own
// cuts, so they aren't searched for again while she drags one.
import ./rules/findings { Findings }
import ./store

// A search compares every pair of steps. This many pairs take a laptop a few hundredths of a
// second.
const pairs_between_pauses = 100_000

var found = Findings(store.terms, store.saved.step)

live woods = store.saved.trunks.map(tree => tree.wood)
live question = (store.terms, store.saved.step)

// These are none until the search has ended. A defect that's being dragged out changes the wood,
// and that isn't searched until it's let go.
pub live best_worth = @found.best_worth(store.shown)

pub live for_selected = if store.shown.trunks.get(store.selected) is some(tree) {
  @found.best_for(tree.wood, store.terms, store.saved.step).map(it => copy it)
} else {
  none
}

// Fine steps or many trunks take a while, so this pauses between trunks to let the page respond.
task search {
  restart on @woods, @question

  (terms, step) = @question
  if not @found.are_for(terms, step) { @found = Findings(terms, step) }
  @found.keep_only(@woods)
  var pairs = 0
  for wood in @woods {
    if @found.has(wood) { continue }
    pairs += Int(wood.length() / step).pow(2) / 2
    if pairs > pairs_between_pauses {
      await sleep(30ms)
      pairs = 0
    }

    @found.search(wood)
  }
}

pub fn use_for_selected() {
  store.change_trunk(tree => tree = @found.recut(tree, store.terms, store.saved.step))
}

pub fn use_for_all() { store.change(it => it = @found.recut_all(it)) }
