// A small hill under a cut mark, which is highest where that cut would pay best.
import ../rules/pieces { payoffs }
import ../rules/proposal { CutStep }
import ../rules/stem { Place, Stem }
import ../store

// The cut can go anywhere between the marks `below` and `above`.
pub view Payoff(wood: Stem, below: Place, above: Place, step: CutStep) {
  live choices = payoffs(wood, store.terms, below, above, step)
  live lowest = @choices.map(it => it.margin).min() else 0
  live highest = @choices.map(it => it.margin).max() else 0

  <svg class="payoff" viewBox="0 0 {wood.length()} 1" preserveAspectRatio="none" aria-hidden="true">
    for choice in @choices if choice.margin > @lowest key choice.at {
      height = F64(choice.margin - @lowest) / F64(@highest - @lowest)
      <rect
        class.peak={choice.margin == @highest}
        x={F64(choice.at) - F64(step) / 2.0}
        y={1.0 - height}
        width={step}
        height={height}
      />
    }
  </svg>
}
