// The fields for what it costs her to sell by the log.
import ../rules/costs { CostKind, Costs }
import ../store
import ../wording { cost_name }
import ../words { Say, say }
import ./number_fields { NumberField }

table basis(kind: CostKind) -> Say {
  :felling => :per_trunk
  :sawing  => :per_cut
  :loading => :per_log
  :hauling => :per_cubic_metre
  :papers  => :per_sale
}

pub view CostFields(costs: Costs) {
  <section class="card entries">
    <h3>{say(:costs)}</h3>
    <p>{say(:costs_hint)}</p>
    <div class="costs">
      for kind in CostKind.all {
        rate = costs.rate(kind)
        <label>
          <span>{cost_name(kind)} " " <small>{say(basis(kind))}</small></span>
          <NumberField
            quantity={:cost}
            label={cost_name(kind)}
            number={if rate > 0 { rate } else { none }}
            is_optional
            placeholder="0"
            on.enter={store.change(it => it.terms.costs.set(kind, value))}
            on.clear={store.change(it => it.terms.costs.set(kind, 0))}
          />
        </label>
      }
    </div>
  </section>
}
