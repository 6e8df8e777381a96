// The best cuts for each trunk. They depend on the wood and the buyer but not on the grower's own
// cuts, so they aren't searched for again while she drags one.
import ./rules/buyer { Buyer }
import ./rules/pieces { tally }
import ./rules/proposal { CutStep }
import ./rules/sale { adopt, proposed }
import ./rules/trunk { Trunk }
import ./store

// A search compares every pair of steps. This many pairs take a laptop a few hundredths of a
// second.
const pairs_between_pauses = 100_000

// A proposal is only shown while the wood, the terms and the step are those that it was made for.
var found = List<Trunk>()
var found_for: (Buyer, CutStep)? = none

live woods = store.saved.trunks.map(tree => tree.wood)
live question = (store.terms, store.saved.step)
live current = if @found_for == @question { @found } else { List<Trunk>() }

// There's an entry for each trunk of the sale, which is none until its search has ended.
pub live trunks =
  @woods.map(wood => @current.first_where(best => best.wood == wood).map(it => copy it))

// What the sale would fetch if every proposal that's better than her own cuts were taken.
pub live best_price = total_with_best_cuts()

// Fine steps or many trunks take a while, so this pauses between trunks to let the page respond.
task search {
  restart on @woods, @question

  (terms, step) = @question
  if @found_for != @question { (@found, @found_for) = ([], @question) }
  @found.retain(best => @woods.has(best.wood))
  var pairs = 0
  for wood in @woods {
    if @found.any(best => best.wood == wood) { continue }
    pairs += Int(wood.length() / step).pow(2) / 2
    if pairs > pairs_between_pauses {
      await sleep(30ms)
      pairs = 0
    }

    @found.push(proposed(wood, terms, step))
  }
}

fn total_with_best_cuts() -> Int? {
  var total = 0
  for position, tree in store.shown.trunks {
    best = try @trunks[position]
    total += max(tally(tree, store.terms).price, tally(best, store.terms).price)
  }

  total
}

pub fn use_for_selected() {
  some(some(best)) = @trunks.get(store.selected) else return
  store.change_trunk(tree => adopt(edit tree, best, store.terms))
}

pub fn use_for_all() {
  store.change(it => {
    for position, entry in @trunks {
      if entry is some(best) { adopt(edit it.trunks[position], best, store.terms) }
    }
  })
}
