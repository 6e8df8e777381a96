// The proposal for the trunk on the workbench, drawn to the same scale so the two can be compared.
import icons { Icon }
import ../proposals
import ../rules/pieces { saw, tally }
import ../rules/steps { cut_steps }
import ../rules/trunk { Trunk }
import ../store
import ../wording { in_metres, rupiah }
import ../words { say }
import ./annotations { ProposedLogs }
import ./picture { Picture, percent_along }

// `best` is none while the search is still going.
pub view BestCuts(best: Trunk?, own_price: Int) {
  live price = best.map(tree => tally(tree, store.terms).price)
  live is_better = @price is some(price) and price > own_price

  <section class="best-cuts" class.better={@is_better}>
    <header>
      <label>
        <strong>{say(:best_cuts_at)}</strong>
        <select value={store.saved.step} on.change={store.change(it => it.step = value)}>
          for step in cut_steps { <option value={step}>"{step} cm"</option> }
        </select>
      </label>
      <p class="outcome">{outcome(@price, own_price)}</p>
      <button class="primary" disabled={not @is_better} on.click={proposals.use_for_selected()}>
        <Icon name={icons.sparkles}/>
        {say(:use_these_cuts)}
      </button>
    </header>
    <div class="drawing">
      if best is some(tree) { <Proposal tree={tree}/> }
    </div>
  </section>
}

view Proposal(tree: Trunk) {
  live sawn = saw(tree, store.terms)

  <ProposedLogs wood={tree.wood} pieces={@sawn} terms={store.terms}/>
  <Picture wood={tree.wood} pieces={@sawn} role="img" aria-label={say(:best_cuts_picture)}/>
  <ol>
    for cut in tree.cuts {
      <li style.left="{percent_along(cut, tree.wood)}%">{in_metres(cut)}</li>
    }
  </ol>
}

fn outcome(found: Int?, own_price: Int) -> Text {
  best_price = found else return say(:searching)
  if best_price > own_price {
    return say(:best_gains(rupiah(best_price), rupiah(best_price - own_price)))
  }

  if own_price == 0 { return say(:nothing_sells) }
  say(if best_price == own_price { :already_best } else { :better_than_steps(rupiah(best_price)) })
}
