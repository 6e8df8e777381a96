// The lump sum, set against what the logs are worth. It's at the top of every screen.
import ../proposals
import ../rules/bill { compare }
import ../rules/steps { finer_step, missed_bands }
import ../store
import ../wording { band_range, cubic_metres, listing, metres, rupiah }
import ../words { say }
import ./number_fields { NumberField }

// The panel has a warning in bold after the comparison, or beside the button that mends it.
type PanelSpot = with_comparison | by_best_cuts | by_finer_step

// Each points out something that lowers the worth, and so makes an offer look better. The panel and
// the paper both go by this list.
table Warning    | spot: PanelSpot {
  unpriced       | :with_comparison
  uncut          | :with_comparison
  left_behind    | :with_comparison
  losing         | :with_comparison
  better_cuts    | :by_best_cuts
  missed_lengths | :by_finer_step
}

live gain = (proposals.best_worth else store.log_list.worth()) - store.log_list.worth()

pub view OfferPanel() {
  live worth = store.log_list.worth()
  live best = proposals.best_worth
  live offer = store.saved.offer

  // The three bars share a scale.
  live highest = max(max(@best else @worth, @offer else 0), 1)

  <section class="offer" aria-label={say(:offer_against_logs)}>
    <div class="figure asked">
      <span>{say(:offer)}</span>
      <NumberField
        quantity={:offer}
        label={say(:offer)}
        number={@offer}
        is_optional
        on.enter={store.change(it => it.offer = value)}
        on.clear={store.change(it => it.offer = none)}
      />
      <Bar amount={@offer else 0} highest={@highest}/>
    </div>
    <div class="figure marked">
      <span>
        {say(
          :worth_as_marked(
            store.log_list.lines.size,
            cubic_metres(store.log_list.volume(), store.terms.scaling),
          )
        )}
        if store.has_costs { ", {say(:after_costs)}" }
      </span>
      <strong>{rupiah(@worth)}</strong>
      <Bar amount={@worth} highest={@highest}/>
    </div>
    <div class="figure best">
      <span>
        {say(:worth_at_best)}
        if store.has_costs { ", {say(:after_costs)}" }
      </span>
      <strong>
        if @best is some(best) { {rupiah(best)} } else { {say(:searching)} }
      </strong>
      <Bar amount={@best else 0} highest={@highest}/>
    </div>
    <footer class.with-costs={store.has_costs}>
      <p>
        <b>{in_turn([comparison() else say(:no_offer), warnings_at(:with_comparison)])}</b>
        if warnings_at(:by_best_cuts) is some(said) { " {said}" }
      </p>
      if @gain > 0 {
        <button class="small" on.click={proposals.use_for_all()}>{say(:use_all_best_cuts)}</button>
      }
    </footer>
    if warnings_at(:by_finer_step) is some(said) {
      <div class="missed">
        <p>{said}</p>
        if finer_step(store.terms, store.saved.step) is some(step) {
          <button class="small" on.click={store.change(it => it.step = step)}>
            {say(:use_step(step))}
          </button>
        }
      </div>
    }
  </section>
}

// A worth that's below zero has no bar.
view Bar(amount: Int, highest: Int) {
  <div class="bar">
    <div style.width="{(100.0 * F64(max(amount, 0)) / F64(highest)).round_to(1)}%"></div>
  </div>
}

// The paper says all that the panel does, except that it doesn't ask for an offer.
pub fn printed_verdict() -> Text { in_turn([comparison()] + Warning.all.map(sentence_for)) }

fn warnings_at(spot: PanelSpot) -> Text? {
  said = in_turn(Warning.all.filter(it => it.spot == spot).map(sentence_for))
  if said.is_empty() { none } else { said }
}

fn in_turn(sentences: [Text?]) -> Text { sentences.filter_map(it => it).join(" ") }

// This is none if there are logs, but no offer to set against them.
fn comparison() -> Text? {
  if store.log_list.lines.is_empty() and store.logs_left_behind == 0 {
    return say(:no_logs_to_compare)
  }

  say(match compare(try store.saved.offer, store.log_list.worth()) {
    :short(by, percent) if store.has_costs => :short_after_costs(rupiah(by), percent)
    :short(by, percent) => :offer_short(rupiah(by), percent)
    :exact if store.has_costs => :exact_after_costs
    :exact => :offer_exact
    :over(by) if store.has_costs => :over_after_costs(rupiah(by))
    :over(by) => :offer_over(rupiah(by))
  })
}

// This is none if there's nothing to warn of.
fn sentence_for(warning: Warning) -> Text? {
  say(match warning {
    :unpriced => :unpriced(try if_any(store.shown.unpriced_pieces()))
    :uncut => :uncut_wood(metres(try if_any(store.shown.uncut_length())))
    :left_behind => :left_behind(try if_any(store.logs_left_behind))
    :losing => :losing_trunks(try if_any(store.shown.losing_trunks()))
    :better_cuts => :better_cuts_add(rupiah(try if_any(@gain)))
    :missed_lengths => {
      missed = missed_bands(store.terms, store.saved.step)
      if missed.is_empty() { return none }
      :steps_miss(store.saved.step, listing(missed.map(band_range)))
    }
  })
}

fn if_any(amount: Int) -> Int? {
  if amount > 0 { amount } else { none }
}
