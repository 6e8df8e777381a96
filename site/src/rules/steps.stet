// Which of the buyer's lengths can't be sawn between two cuts that are at steps.
import ./buyer { Buyer }
import ./pieces { piece_between }
import ./prices { Band }
import ./proposal { CutStep }
import ./stem { Place, Stem }

// The steps that she can choose from, finest first.
pub const cut_steps: List<CutStep> = [1, 5, 10, 25, 50]

// Whether a whole number of steps, less one saw cut and then rounded, falls in the band.
spec fn is_reached(band: Band, terms: Buyer, step: CutStep) -> Bool {
  any sawn: Size {
    (sawn + terms.kerf) % step == 0
      and any paid in band.shortest..=band.longest { terms.scaling.length.gives(paid, sawn, 1) }
  }
}

// A band that's out of reach even at steps of a centimetre isn't the step's fault.
spec fn is_missed(band: Band, terms: Buyer, step: CutStep) -> Bool {
  is_reached(band, terms, 1) and not is_reached(band, terms, step)
}

pub fn missed_bands(terms: Buyer, step: CutStep) -> List<Band> {
  claim result == terms.prices.bands.filter(band => is_missed(band, terms, step))

  terms.prices.bands.filter(band => can_saw(band, terms, 1) and not can_saw(band, terms, step))
}

// The step to offer in place of one that misses a band.
pub fn finer_step(terms: Buyer, step: CutStep) -> CutStep? {
  claim (result is none) == misses_none(terms, step)
  claim if result is some(finer) {
    cut_steps.has(finer) and finer < step and misses_none(terms, finer)
  }

  claim if result is some(finer) {
    every other in cut_steps {
      if finer < other < step { not misses_none(terms, other) }
    }
  }

  if missed_bands(terms, step).is_empty() { return none }
  cut_steps.last_where(it => it < step and missed_bands(terms, it).is_empty())
}

spec fn misses_none(terms: Buyer, step: CutStep) -> Bool {
  every band in terms.prices.bands { not is_missed(band, terms, step) }
}

fn can_saw(band: Band, terms: Buyer, step: CutStep) -> Bool {
  claim result == is_reached(band, terms, step)

  // Rounding moves a length by less than its own step.
  rule = terms.scaling.length
  for sawn in max(band.shortest - rule.step, 0)..band.longest + rule.step {
    if (sawn + terms.kerf) % step == 0 and band.has(rule.apply(sawn)) { return true }
  }

  false
}

// She's never told that a length is missed if two cuts at those steps give a log of it.
pub proof fn no_false_alarm(
  band: Band,
  terms: Buyer,
  step: CutStep,
  wood: Stem,
  cut: Place,
  next_cut: Place,
) {
  require 0 < cut < next_cut < wood.length() and cut % step == 0 and next_cut % step == 0
  claim if piece_between(wood, terms, cut, next_cut).verdict is :log(log) and band.has(log.length) {
    not is_missed(band, terms, step)
  }

  piece = piece_between(wood, terms, cut, next_cut)
  if piece.verdict is :log(log) and band.has(log.length) {
    prove piece.length() + terms.kerf == next_cut - cut
  }
}

// The bands that are let off here are just those that the buyer's screen warns of.
pub proof fn unreachable_bands_are_warned_of(band: Band, terms: Buyer) {
  claim can_saw(band, terms, 1) == band.has_multiple_of(terms.scaling.length.step)

  rule = terms.scaling.length
  multiple = band.longest / rule.step * rule.step
  prove rule.gives(multiple, multiple, 1)
}
