// The proposal for the trunk on the workbench, drawn to the same scale so the two can be compared.
import icons { Icon }
import ../proposals
import ../rules/pieces { saw, tally }
import ../rules/steps { cut_steps }
import ../rules/trunk { Trunk }
import ../store
import ../wording { in_metres, rupiah }
import ../words { say }
import ./annotations { ProposedLogs }
import ./picture { Picture, percent_along }

// `best` is none while the search is still going.
pub view BestCuts(best: Trunk?, own_worth: Int) {
  live worth = best.map(tree => tally(tree, store.terms).worth)
  live is_better = @worth is some(worth) and worth > own_worth

  <section class="best-cuts" class.better={@is_better}>
    <header>
      <label>
        <strong>{say(:best_cuts_at)}</strong>
        <select value={store.saved.step} on.change={store.change(it => it.step = value)}>
          for step in cut_steps { <option value={step}>"{step} cm"</option> }
        </select>
      </label>
      <p class="outcome">{outcome(@worth, own_worth)}</p>
      <button class="primary" disabled={not @is_better} on.click={proposals.use_for_selected()}>
        <Icon name={icons.sparkles}/>
        {say(:use_these_cuts)}
      </button>
    </header>
    <div class="drawing">
      if best is some(tree) { <Proposal tree={tree}/> }
    </div>
  </section>
}

view Proposal(tree: Trunk) {
  live sawn = saw(tree, store.terms)

  <ProposedLogs wood={tree.wood} pieces={@sawn} terms={store.terms}/>
  <Picture wood={tree.wood} pieces={@sawn} role="img" aria-label={say(:best_cuts_picture)}/>
  <ol>
    for cut in tree.cuts {
      <li style.left="{percent_along(cut, tree.wood)}%">{in_metres(cut)}</li>
    }
  </ol>
}

fn outcome(found: Int?, own_worth: Int) -> Text {
  best = found else return say(:searching)
  (figure, costs) = (rupiah(best), store.terms.costs)
  if best > own_worth {
    gain = rupiah(best - own_worth)
    return say(
      if store.has_costs {
        :best_gains_after_costs(figure, gain)
      } else {
        :best_gains(figure, gain)
      }
    )
  }

  // No cuts bring in anything. If a log has costs of its own, that needn't be for want of a price.
  if own_worth == -costs.felling {
    return say(
      if costs.sawing + costs.loading + costs.hauling > 0 { :nothing_pays } else { :nothing_sells }
    )
  }

  if best == own_worth { return say(:already_best) }
  say(if store.has_costs { :better_after_costs(figure) } else { :better_than_steps(figure) })
}
