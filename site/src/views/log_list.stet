// The numbered list of logs, as a sheet of paper to take to the buyer.
import icons { Icon }
import locale
import ../proposals
import ../rules/bill { Charge, TrunkLines }
import ../rules/buyer { Buyer }
import ../rules/pieces { saw, tally }
import ../rules/stem { DefectKind }
import ../rules/trunk { Trunk }
import ../store
import ../wording {
  cost_name, cubic_metres, defect_name, direction_name, grade_name, in_metres, rupiah, volume_rule,
  volume_step,
}
import ../words { say }
import ./annotations { LengthSum, LogNumbers }
import ./log_table { LogTable, log_row }
import ./offer { printed_verdict }
import ./picture { Picture }
import ./text_fields { EchoedField }

pub view LogListScreen() {
  var today = locale.local_date(Clock.now())

  live trunks = store.shown.trunks
  live rows =
    store.log_list.lines.map(line => log_row(line, @trunks[line.position].name, store.terms))

  <article class="card sheet">
    <header>
      <h2>{say(:log_list_title)}</h2>
      if @today is some(day) { <time>{locale.date(day, :long)}</time> }
      <button class="primary" on.click={Window.print()}>
        <Icon name={icons.printer}/>
        {say(:print)}
      </button>
    </header>
    <Parties/>
    <LogTable
      rows={@rows}
      label={say(:log_list)}
      shows_trunk
      shows_mean={store.pays_on_mean}
      has_left_behind={store.logs_left_behind > 0}
    />
    <Totals/>
    if not @trunks.is_empty() { <h3>{say(:where_to_cut)}</h3> }
    for position, tree in @trunks key position {
      <CuttingPlan tree={tree} lines={store.log_list.lines_of(position)}/>
    }
    <SmallPrint terms={store.terms}/>
  </article>
}

view Parties() {
  <div class="parties">
    <Party
      label={say(:grower)}
      name={store.saved.grower_name}
      on.change={store.change(it => it.grower_name = copy value)}
    />
    <Party
      label={say(:buyer)}
      name={store.saved.buyer_name}
      on.change={store.change(it => it.buyer_name = copy value)}
    />
  </div>
}

// A field can't wrap, so the paper has its text in a paragraph.
view Party(label: Str, name: Str, on.change: Text) {
  // She may print from the keyboard before she has left the field.
  var typed: Text? = none

  <div>
    <label>
      {label}
      <EchoedField
        class="name"
        maxlength="60"
        text={name}
        typed={edit @typed}
        on.enter={on.change(value)}
      />
    </label>
    <p>{@typed else name}</p>
  </div>
}

view Totals() {
  logs = store.log_list
  verdict = printed_verdict()

  <div class="totals">
    <dl>
      <dt>{say(:total_of(logs.lines.size, cubic_metres(logs.volume(), store.terms.scaling)))}</dt>
      <dd>{rupiah(logs.price)}</dd>
      if store.has_costs { <dt class="less-costs">{say(:less_costs)}</dt> }
      for charge in logs.charges key charge.kind {
        <dt class="charge">
          "{cost_name(charge.kind)}, "
          <span>"{quantity(charge)} × {rupiah(charge.rate)}"</span>
          if charge.kind == :hauling { <small>{say(:rounded_by_log)}</small> }
        </dt>
        <dd class="charge">{rupiah(charge.amount)}</dd>
      }
      if store.has_costs {
        <dt>{say(:worth_after_costs)}</dt>
        <dd>{rupiah(logs.worth())}</dd>
      }
      if store.saved.offer is some(amount) {
        <dt>{say(:offer)}</dt>
        <dd>{rupiah(amount)}</dd>
      }
      // Without this, a list that's printed too soon would read as if no cuts were better.
      if proposals.best_worth is none {
        <dt>{say(:worth_at_best)}</dt>
        <dd>{say(:searching)}</dd>
      }
    </dl>
    if not verdict.is_empty() { <p>{verdict}</p> }
  </div>
}

fn quantity(charge: Charge) -> Text {
  match charge.kind {
    :felling => say(:count_of_trunks(charge.quantity))
    :sawing => say(:count_of_cuts(charge.quantity))
    :loading => say(:count_of_logs(charge.quantity))
    :hauling => cubic_metres(charge.quantity, store.terms.scaling)
    :papers => say(:one_sale)
  }
}

view CuttingPlan(tree: Trunk, lines: TrunkLines) {
  live sawn = saw(tree, store.terms)
  live sums = tally(tree, store.terms)
  live places = tree.cuts.map(cut => in_metres(cut)).join(" · ")

  <div class="plan">
    <h4>
      "{tree.name} "
      <span>
        {rupiah(@sums.worth)}
        if store.has_costs { " " <small>{say(:after_costs)}</small> }
      </span>
    </h4>
    <div class="drawing">
      <Picture wood={tree.wood} pieces={@sawn} role="img" aria-label={say(:picture_of(tree.name))}/>
      <LogNumbers wood={tree.wood} lines={lines}/>
    </div>
    <p class="places">
      {say(if tree.cuts.is_empty() { :not_cut } else { :cut_at(@places) })}
    </p>
    <LengthSum sums={@sums} wood={tree.wood}/>
  </div>
}

// The rules that the figures came from, so that the buyer can say if one isn't his.
view SmallPrint(terms: Buyer) {
  scaling = terms.scaling
  grades =
    DefectKind.all.map(kind => "{defect_name(kind)}: {grade_name(terms.grading.grade_with(kind))}")

  <footer class="small-print">
    <p>{volume_rule(scaling)}</p>
    <ul>
      <li>
        "{say(:diameter)}: {direction_name(scaling.diameter.direction)} {scaling.diameter.step} cm"
      </li>
      <li>"{say(:length)}: {direction_name(scaling.length.direction)} {scaling.length.step} cm"</li>
      <li>
        "{say(:volume)}: {direction_name(scaling.volume.direction)} {volume_step(scaling.volume.step)}"
      </li>
      <li>"{say(:bark)}: {scaling.bark} cm"</li>
      <li>"{say(:kerf)}: {terms.kerf} cm"</li>
    </ul>
    <ul>
      for grade in grades { <li>{grade}</li> }
    </ul>
  </footer>
}
