// The lump sum, set against what the logs are worth. It's at the top of every screen.
import ../proposals
import ../rules/bill { Bill, compare }
import ../store
import ../wording { cubic_metres, rupiah }
import ../words { say }
import ./inputs { NumberField }

pub view OfferPanel() {
  live worth = store.log_list.price
  live best = proposals.best_price
  live offer = store.saved.offer

  // The three bars share a scale.
  live highest = max(max(@best else @worth, @offer else 0), 1)
  live gain = (@best else @worth) - @worth

  <section class="offer" aria-label={say(:offer_against_logs)}>
    <div class="figure asked">
      <span>{say(:offer)}</span>
      <NumberField
        quantity={:offer}
        label={say(:offer)}
        number={@offer}
        is_optional
        on.enter={store.change(it => it.offer = value)}
        on.clear={store.change(it => it.offer = none)}
      />
      <Bar amount={@offer else 0} highest={@highest}/>
    </div>
    <div class="figure marked">
      <span>
        {say(
          :worth_as_marked(
            store.log_list.lines.size,
            cubic_metres(store.log_list.volume(), store.terms.scaling),
          )
        )}
      </span>
      <strong>{rupiah(@worth)}</strong>
      <Bar amount={@worth} highest={@highest}/>
    </div>
    <div class="figure best">
      <span>{say(:worth_at_best)}</span>
      <strong>
        if @best is some(best) { {rupiah(best)} } else { {say(:searching)} }
      </strong>
      <Bar amount={@best else 0} highest={@highest}/>
    </div>
    <footer>
      <p>
        <b>{verdict()}</b>
        if @gain > 0 { " {say(:better_cuts_add(rupiah(@gain)))}" }
      </p>
      if @gain > 0 {
        <button class="small" on.click={proposals.use_for_all()}>{say(:use_all_best_cuts)}</button>
      }
    </footer>
  </section>
}

view Bar(amount: Int, highest: Int) {
  <div class="bar">
    <div style.width="{(100.0 * F64(amount) / F64(highest)).round_to(1)}%"></div>
  </div>
}

// A price that hasn't been typed in yet makes any offer look better, so that's pointed out too.
pub fn verdict() -> Text {
  unpriced = store.shown.unpriced_pieces()
  said = comparison(store.saved.offer, store.log_list)
  if unpriced == 0 { said } else { "{said} {say(:unpriced(unpriced))}" }
}

fn comparison(offer: Int?, logs: Bill) -> Text {
  if logs.lines.is_empty() { return say(:no_logs_to_compare) }
  amount = offer else return say(:no_offer)
  say(match compare(amount, logs.price) {
    :short(by, percent) => :offer_short(rupiah(by), percent)
    :exact => :offer_exact
    :over(by) => :offer_over(rupiah(by))
  })
}
