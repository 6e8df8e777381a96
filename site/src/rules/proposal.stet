// Finds the way to saw a trunk that leaves her the most, with every cut at a multiple of a step.
//
// The best cuts up to some mark are the best cuts up to an earlier mark, and then one more piece.
// So the search works up from the butt, and keeps the best plan for each mark that it passes.
import ./buyer { Buyer }
import ./pieces { piece_between, worth }
import ./stem { Place, Stem }
import ./trunk { are_cuts_of }

pub type CutStep = Int where 1 <= it <= 100

// A way to saw the wood from the butt up to `top`.
data Plan { cuts: List<Place>, top: Place, worth: Int }

pub spec fn are_at_steps(cuts: [Place], top: Place, step: CutStep) -> Bool {
  are_cuts_of(cuts, top) and every cut in cuts { cut % step == 0 }
}

pub fn best_cuts(wood: Stem, terms: Buyer, step: CutStep) -> List<Place> {
  spec top = wood.length()
  claim are_at_steps(result, top, step)

  // No other cuts at these steps would leave her more after costs.
  claim every other: List<Place> {
    if are_at_steps(other, top, step) {
      worth(wood, terms, other, top) <= worth(wood, terms, result, top)
    }
  }

  // And none that leave her as much have fewer cuts.
  claim every other: List<Place> {
    if are_at_steps(other, top, step)
        and worth(wood, terms, other, top) == worth(wood, terms, result, top) {
      other.size >= result.size
    }
  }

  var plans = List<Plan>()
  for mark in 1..wood.length() {
    // This is why the search works: each step so far has a plan that nothing beats.
    invariant are_best_below(plans, wood, terms, step, mark)

    if mark % step == 0 { plans.push(best_plan(plans, wood, terms, step, mark)) }
  }

  best_plan(plans, wood, terms, step, wood.length()).cuts
}

// Of two plans that leave her the same, the one with less sawing wins.
fn best_plan(earlier: [Plan], wood: Stem, terms: Buyer, step: CutStep, top: Place) -> Plan {
  proved require 0 < top <= wood.length() and are_best_below(earlier, wood, terms, step, top)
  claim result.top == top and is_best(result, wood, terms, step)

  var best = Plan { cuts: [], top, worth: worth_uncut(wood, terms, top) }
  for index, plan in earlier {
    invariant best.top == top and is_sound(best, wood, terms, step)
    invariant is_as_good(best, worth_uncut(wood, terms, top), 0)
    invariant every tried in earlier[..index] {
      is_as_good(best, tried.worth + worth_above(wood, terms, tried.top, top), tried.cuts.size + 1)
    }

    total = plan.worth + worth_above(wood, terms, plan.top, top)
    if total > best.worth or (total == best.worth and plan.cuts.size + 1 < best.cuts.size) {
      best = Plan { cuts: plan.cuts + [plan.top], top, worth: total }
      prove best.cuts[..plan.cuts.size] == plan.cuts
    }
  }

  prove every other: List<Place> {
    if are_at_steps(other, top, step) {
      is_as_good(best, worth(wood, terms, other, top), other.size)
    }
  } by {
    if are_at_steps(other, top, step) { no_better(other, earlier, wood, terms, step, top) }
  }

  best
}

// The piece at the butt pays for the felling, and each later one for the cut below it.
fn worth_uncut(wood: Stem, terms: Buyer, top: Place) -> Int {
  require 0 < top <= wood.length()

  piece_between(wood, terms, 0, top).margin(terms.costs) - terms.costs.felling
}

fn worth_above(wood: Stem, terms: Buyer, cut: Place, top: Place) -> Int {
  require cut < top <= wood.length()

  piece_between(wood, terms, cut, top).margin(terms.costs) - terms.costs.sawing
}

// Any cuts end with one last piece, and the best plan for the wood below that piece is known.
proof fn no_better(
  cuts: [Place],
  earlier: [Plan],
  wood: Stem,
  terms: Buyer,
  step: CutStep,
  top: Place,
) {
  require 0 < top <= wood.length() and are_at_steps(cuts, top, step)
  require are_best_below(earlier, wood, terms, step, top)
  claim cuts.is_empty() or any plan in earlier {
    is_as_good(
      plan,
      worth(wood, terms, cuts, top) - worth_above(wood, terms, plan.top, top),
      cuts.size - 1,
    )
  }

  if cuts.last() is some(last) {
    prove are_at_steps(cuts[..cuts.size - 1], last, step)
    prove any plan in earlier { plan.top == last }
  }
}

// The plan's cuts are at steps, and its worth is theirs.
spec fn is_sound(plan: Plan, wood: Stem, terms: Buyer, step: CutStep) -> Bool {
  0 < plan.top <= wood.length()
    and are_at_steps(plan.cuts, plan.top, step)
    and plan.worth == worth(wood, terms, plan.cuts, plan.top)
}

// The plan leaves her more than `total`, or just as much with no more cuts.
spec fn is_as_good(plan: Plan, total: Int, cuts: Int) -> Bool {
  plan.worth > total or (plan.worth == total and plan.cuts.size <= cuts)
}

spec fn is_best(plan: Plan, wood: Stem, terms: Buyer, step: CutStep) -> Bool {
  is_sound(plan, wood, terms, step) and every other: List<Place> {
    if are_at_steps(other, plan.top, step) {
      is_as_good(plan, worth(wood, terms, other, plan.top), other.size)
    }
  }
}

// These are the best plans for just the steps that are below `top`.
spec fn are_best_below(plans: [Plan], wood: Stem, terms: Buyer, step: CutStep, top: Int) -> Bool {
  (every plan in plans {
    plan.top < top and plan.top % step == 0 and is_best(plan, wood, terms, step)
  })
    and every mark in 1..top {
      if mark % step == 0 {
        any plan in plans { plan.top == mark }
      }
    }
}
