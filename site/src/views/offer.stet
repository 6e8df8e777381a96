// The lump sum, set against what the logs are worth. It's at the top of every screen.
import ../proposals
import ../rules/bill { compare }
import ../rules/steps { finer_step, missed_bands }
import ../store
import ../wording { band_range, cubic_metres, listing, metres, rupiah }
import ../words { say }
import ./inputs { NumberField }

live gain = (proposals.best_worth else store.log_list.worth()) - store.log_list.worth()

pub view OfferPanel() {
  live worth = store.log_list.worth()
  live best = proposals.best_worth
  live offer = store.saved.offer

  // The three bars share a scale.
  live highest = max(max(@best else @worth, @offer else 0), 1)

  <section class="offer" aria-label={say(:offer_against_logs)}>
    <div class="figure asked">
      <span>{say(:offer)}</span>
      <NumberField
        quantity={:offer}
        label={say(:offer)}
        number={@offer}
        is_optional
        on.enter={store.change(it => it.offer = value)}
        on.clear={store.change(it => it.offer = none)}
      />
      <Bar amount={@offer else 0} highest={@highest}/>
    </div>
    <div class="figure marked">
      <span>
        {say(
          :worth_as_marked(
            store.log_list.lines.size,
            cubic_metres(store.log_list.volume(), store.terms.scaling),
          )
        )}
        if store.has_costs { ", {say(:after_costs)}" }
      </span>
      <strong>{rupiah(@worth)}</strong>
      <Bar amount={@worth} highest={@highest}/>
    </div>
    <div class="figure best">
      <span>
        {say(:worth_at_best)}
        if store.has_costs { ", {say(:after_costs)}" }
      </span>
      <strong>
        if @best is some(best) { {rupiah(best)} } else { {say(:searching)} }
      </strong>
      <Bar amount={@best else 0} highest={@highest}/>
    </div>
    <footer class.with-costs={store.has_costs}>
      <p>
        <b>
          {in_turn([
            comparison() else say(:no_offer),
            unpriced(),
            uncut(),
            left_behind(),
            losing(),
          ])}
        </b>
        if better_cuts() is some(sentence) { " {sentence}" }
      </p>
      if @gain > 0 {
        <button class="small" on.click={proposals.use_for_all()}>{say(:use_all_best_cuts)}</button>
      }
    </footer>
    if missed_lengths() is some(sentence) {
      <div class="missed">
        <p>{sentence}</p>
        if finer_step(store.terms, store.saved.step) is some(step) {
          <button class="small" on.click={store.change(it => it.step = step)}>
            {say(:use_step(step))}
          </button>
        }
      </div>
    }
  </section>
}

// A worth that's below zero has no bar.
view Bar(amount: Int, highest: Int) {
  <div class="bar">
    <div style.width="{(100.0 * F64(max(amount, 0)) / F64(highest)).round_to(1)}%"></div>
  </div>
}

// The paper says all that the panel does, except that it doesn't ask for an offer.
pub fn printed_verdict() -> Text {
  in_turn([
    comparison(), unpriced(), uncut(), left_behind(), losing(), better_cuts(), missed_lengths(),
  ])
}

fn in_turn(sentences: [Text?]) -> Text { sentences.filter_map(it => it).join(" ") }

// This is none if there are logs, but no offer to set against them.
fn comparison() -> Text? {
  if store.log_list.lines.is_empty() and store.logs_left_behind == 0 {
    return say(:no_logs_to_compare)
  }

  say(match compare(try store.saved.offer, store.log_list.worth()) {
    :short(by, percent) if store.has_costs => :short_after_costs(rupiah(by), percent)
    :short(by, percent) => :offer_short(rupiah(by), percent)
    :exact if store.has_costs => :exact_after_costs
    :exact => :offer_exact
    :over(by) if store.has_costs => :over_after_costs(rupiah(by))
    :over(by) => :offer_over(rupiah(by))
  })
}

// Each of the rest points out something that lowers the worth, and so makes an offer look better.
fn unpriced() -> Text? {
  pieces = store.shown.unpriced_pieces()
  if pieces > 0 { say(:unpriced(pieces)) } else { none }
}

fn uncut() -> Text? {
  length = store.shown.uncut_length()
  if length > 0 { say(:uncut_wood(metres(length))) } else { none }
}

fn left_behind() -> Text? {
  if store.logs_left_behind > 0 { say(:left_behind(store.logs_left_behind)) } else { none }
}

fn losing() -> Text? {
  trunks = store.shown.losing_trunks()
  if trunks > 0 { say(:losing_trunks(trunks)) } else { none }
}

fn better_cuts() -> Text? {
  if @gain > 0 { say(:better_cuts_add(rupiah(@gain))) } else { none }
}

fn missed_lengths() -> Text? {
  missed = missed_bands(store.terms, store.saved.step)
  if missed.is_empty() { return none }
  say(:steps_miss(store.saved.step, listing(missed.map(band_range))))
}
