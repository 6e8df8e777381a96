// The proposal for the trunk on the workbench, drawn to the same scale so the two can be compared.
import icons { Icon }
import ../proposals
import ../rules/pieces { saw }
import ../rules/trunk { Trunk }
import ../store
import ../wording { in_metres, rupiah }
import ../words { say }
import ./picture { Picture, percent_along }

const steps = [5, 10, 25, 50]

pub view BestCuts(best: Trunk, own_price: Int) {
  live sawn = saw(best, store.terms)
  live price = @sawn.sum(piece => piece.price())

  <section class="best-cuts" class.better={@price > own_price}>
    <header>
      <label>
        <strong>{say(:best_cuts_at)}</strong>
        <select value={store.saved.step} on.change={store.change(it => it.step = value)}>
          for step in steps { <option value={step}>"{step} cm"</option> }
        </select>
      </label>
      <p class="outcome">{outcome(@price, own_price)}</p>
      <button
        class="primary"
        disabled={@price <= own_price}
        on.click={proposals.use_for_selected()}
      >
        <Icon name={icons.sparkles}/>
        {say(:use_these_cuts)}
      </button>
    </header>
    <div class="drawing">
      <Picture wood={best.wood} pieces={@sawn} role="img" aria-label={say(:best_cuts_picture)}/>
      <ol>
        for index, cut in best.cuts key index {
          <li style.left="{percent_along(cut, best.wood)}%">{in_metres(cut)}</li>
        }
      </ol>
    </div>
  </section>
}

fn outcome(best_price: Int, own_price: Int) -> Text {
  if best_price > own_price {
    return say(:best_gains(rupiah(best_price), rupiah(best_price - own_price)))
  }

  if own_price == 0 { return say(:nothing_sells) }
  say(if best_price == own_price { :already_best } else { :better_than_steps(rupiah(best_price)) })
}
