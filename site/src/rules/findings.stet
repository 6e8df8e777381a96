// The proposals that have been found so far, and what a sale comes to once they're taken.
import ./bill { Bill }
import ./buyer { Buyer }
import ./pieces { tally, trunk_worth, worth }
import ./proposal { CutStep, are_at_steps }
import ./sale { Sale, adopt, proposed }
import ./stem { Place, Stem }
import ./trunk { Trunk }

pub type Findings { pub readonly terms: Buyer, pub readonly step: CutStep, found: List<Trunk> }
  // No proposal outlasts the terms and the step that it was made for.
  claim every best in @found { is_proposal(best, @terms, @step) }

spec fn is_proposal(tree: Trunk, terms: Buyer, step: CutStep) -> Bool {
  are_at_steps(tree.cuts, tree.wood.length(), step) and is_unbeaten(tree, terms, step)
}

// No cuts at these steps would leave her more than the trunk's own.
spec fn is_unbeaten(tree: Trunk, terms: Buyer, step: CutStep) -> Bool {
  (wood, top) = (tree.wood, tree.wood.length())
  every other: List<Place> {
    if are_at_steps(other, top, step) {
      worth(wood, terms, other, top) <= worth(wood, terms, tree.cuts, top)
    }
  }
}

pub fn Findings.new(take terms: Buyer, step: CutStep) -> Findings {
  Findings { terms, step, found: [] }
}

pub fn Findings.are_for(self, terms: Buyer, step: CutStep) -> Bool {
  @terms == terms and @step == step
}

pub fn Findings.has(self, wood: Stem) -> Bool { @found.any(best => best.wood == wood) }

pub fn Findings.search(edit self, wood: Stem) {
  claim @has(wood) and @are_for(old @terms, old @step)

  @found.push(proposed(wood, @terms, @step))
}

pub fn Findings.keep_only(edit self, woods: [Stem]) { @found.retain(best => woods.has(best.wood)) }

// This is none until that very wood has been searched, at these terms and this step.
pub fn Findings.best_for(self, wood: Stem, terms: Buyer, step: CutStep) -> read Trunk? {
  claim (result is not none) == (@are_for(terms, step) and @has(wood))
  claim if result is some(best) { best.wood == wood and is_proposal(best, terms, step) }

  if not @are_for(terms, step) { return none }
  @found.first_where(best => best.wood == wood)
}

// The trunk with the proposed cuts, unless its own are as good or its search hasn't ended.
pub fn Findings.recut(self, take tree: Trunk, terms: Buyer, step: CutStep) -> Trunk {
  claim result.wood == tree.wood and result.name == tree.name
  claim result == tree or tally(result, terms).worth > tally(tree, terms).worth
  claim trunk_worth(result, terms) == @better_worth(tree, terms, step)
  claim result.cuts == tree.cuts or are_at_steps(result.cuts, tree.wood.length(), step)
  claim if @are_for(terms, step) and @has(tree.wood) { is_unbeaten(result, terms, step) }

  var taken = tree
  if @best_for(taken.wood, terms, step) is some(best) { adopt(edit taken, best, terms) }
  taken
}

pub fn Findings.recut_all(self, take before: Sale) -> Sale {
  claim result == Sale { ..before, trunks: result.trunks }
  claim result.trunks == before.trunks.map(tree => @recut(tree, before.terms, before.step))
  claim result.trunks.sum(tree => trunk_worth(tree, before.terms))
    == before.trunks.sum(tree => @better_worth(tree, before.terms, before.step))

  Sale { ..before, trunks: before.trunks.map(tree => @recut(tree, before.terms, before.step)) }
}

// What the sale would be worth if every proposal that's better than her own cuts were taken.
pub fn Findings.best_worth(self, current: Sale) -> Int? {
  spec is_ready = every tree in current.trunks {
    @are_for(current.terms, current.step) and @has(tree.wood)
  }

  claim (result is not none) == is_ready

  // It's what the log list comes to, once the best cuts are taken on every trunk.
  claim if result is some(total) {
    total == Bill(@recut_all(current).trunks, current.terms).worth()
  }

  // So it's never less than the list as she has marked it.
  claim if result is some(total) { total >= Bill(current.trunks, current.terms).worth() }

  (terms, step) = (current.terms, current.step)
  var total = 0
  for position, tree in current.trunks {
    invariant total == current.trunks[..position].sum(it => @better_worth(it, terms, step))

    best = try @best_for(tree.wood, terms, step)
    total += max(tally(tree, terms).worth, tally(best, terms).worth)
  }

  total - terms.costs.papers
}

spec fn Findings.better_worth(self, tree: Trunk, terms: Buyer, step: CutStep) -> Int {
  own = trunk_worth(tree, terms)
  best = @best_for(tree.wood, terms, step) else return own
  max(own, trunk_worth(best, terms))
}
