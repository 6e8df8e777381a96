// The small print of the buyer's table: how sizes are rounded, and what each defect does to a
// grade.
import ../rules/buyer { Buyer, Grading }
import ../rules/prices { Grade }
import ../rules/rounding { Direction, Rounding, VolumeAt }
import ../rules/stem { DefectKind }
import ../store
import ../wording { defect_name, direction_name, grade_name, volume_rule, volume_step }
import ../words { say }

pub view Measuring(terms: Buyer) {
  scaling = terms.scaling

  <section class="card entries">
    <h3>{say(:measuring)}</h3>
    <p>{volume_rule(scaling)}</p>
    <label class="rule volume-at">
      <span>{say(:volume_at)}</span>
      <select
        value={scaling.volume_at}
        on.change={store.change(it => it.terms.scaling.volume_at = value)}
      >
        for choice in VolumeAt.all {
          <option value={choice.name}>
            {say(if choice == :mean { :at_mean } else { :at_thinner_end })}
          </option>
        }
      </select>
    </label>
    <RoundingChoice
      size={say(:diameter)}
      rule={scaling.diameter}
      steps={in_centimetres([1, 2, 3, 5, 10])}
      on.change={store.change(it => it.terms.scaling.diameter = value)}
    />
    <RoundingChoice
      size={say(:length)}
      rule={scaling.length}
      steps={in_centimetres([1, 5, 10, 25, 50])}
      on.change={store.change(it => it.terms.scaling.length = value)}
    />
    <RoundingChoice
      size={say(:volume)}
      rule={scaling.volume}
      steps={[1, 10, 100].map(step => (step, volume_step(step)))}
      on.change={store.change(it => it.terms.scaling.volume = value)}
    />
    <Allowance
      label={say(:bark)}
      cm={scaling.bark}
      most={10}
      on.change={store.change(it => it.terms.scaling.bark = value)}
    />
    <Allowance
      label={say(:kerf)}
      cm={terms.kerf}
      most={5}
      on.change={store.change(it => it.terms.kerf = value)}
    />
  </section>
}

fn in_centimetres(steps: [Int]) -> List<(Int, Text)> { steps.map(step => (step, "{step} cm")) }

view RoundingChoice(size: Str, rule: Rounding, steps: List<(Int, Text)>, on.change: Rounding) {
  <div class="rule rounding">
    <span>{size}</span>
    <select
      aria-label={say(:direction_for(size))}
      value={rule.direction}
      on.change={on.change(Rounding { ..rule, direction: value })}
    >
      for direction in Direction.all {
        <option value={direction.name}>{direction_name(direction)}</option>
      }
    </select>
    <select
      aria-label={say(:step_for(size))}
      value={rule.step}
      on.change={on.change(Rounding { ..rule, step: value })}
    >
      for (step, name) in steps key step { <option value={step}>{name}</option> }
    </select>
  </div>
}

view Allowance(label: Str, cm: Int, most: Int, on.change: Int) {
  <label class="rule">
    <span>{label}</span>
    <select value={cm} on.change={on.change(value)}>
      for choice in 0..=most { <option value={choice}>"{choice} cm"</option> }
    </select>
  </label>
}

pub view DefectGrades(grading: Grading) {
  <section class="card entries">
    <h3>{say(:grading)}</h3>
    <p>{say(:grading_hint)}</p>
    for kind in DefectKind.all {
      <label class="rule">
        <span>{defect_name(kind)}</span>
        <select
          value={grading.grade_with(kind)}
          on.change={store.change(it => it.terms.grading.set(kind, value))}
        >
          for grade in Grade.all { <option value={grade.name}>{grade_name(grade)}</option> }
        </select>
      </label>
    }
  </section>
}
