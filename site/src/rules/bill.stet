// The numbered list of all the logs in a sale, and the costs that come off their total.
import ./buyer { Buyer, Log, Verdict }
import ./costs { Cost, CostKind, Costs }
import ./pieces { Piece, saw, tally }
import ./stem { Place }
import ./trunk { Trunk }

// `tree` is the trunk's position in the sale.
pub data Line { number: Int, tree: Size, from: Place, to: Place, log: Log }

// `quantity` is a volume for hauling, and a count for the other costs.
pub data Charge { kind: CostKind, quantity: Int, rate: Cost, amount: Int }

pub type Bill {
  pub readonly lines: List<Line>,
  pub readonly price: Int,
  pub readonly charges: List<Charge>,
}
  claim @price == @lines.sum(line => line.log.price)
  claim every index, line in @lines { line.number == index + 1 }

// The logs are numbered trunk by trunk, from the butt up.
pub fn Bill.new(trunks: [Trunk], terms: Buyer) -> Bill {
  claim result.lines.size == trunks.sum(tree => saw(tree, terms).count(it => it.is_log()))
  claim result.price == trunks.sum(tree => saw(tree, terms).sum(it => it.price()))

  // The lines are just the trunks' logs, each one once and in order.
  claim result.lines.map(listed) == logs_of_all(trunks, terms)

  // Each line is priced as the buyer would price that very wood.
  claim every line in result.lines {
    line.tree < trunks.size
      and line.from <= line.to <= trunks[line.tree].wood.length()
      and terms.appraise(trunks[line.tree].wood, line.from, line.to) == :log(line.log)
  }

  // Each cost that isn't 0 has just one line, with its own rate and quantity.
  claim every kind: CostKind {
    result.charges.count(it => it.kind == kind) == if terms.costs.rate(kind) == 0 { 0 } else { 1 }
  }

  claim every charge in result.charges {
    charge.rate == terms.costs.rate(charge.kind) and is_due(charge, trunks, result.lines)
  }

  // What they leave is the sum of the trunks' worth, less the papers.
  claim result.worth() == trunks.sum(tree => tally(tree, terms).worth) - terms.costs.papers
  claim result.charges.sum(it => it.amount) + result.worth() == result.price

  // So costs never add to the worth, and with none it's the logs' total.
  claim result.worth() <= result.price
  claim if not terms.costs.are_any() { result.worth() == result.price }

  var bill = Bill { lines: [], price: 0, charges: [] }
  for position, tree in trunks { bill.add_logs(position, saw(tree, terms)) }

  bill.charges = charges_for(trunks, bill.lines, terms.costs)
  bill
}

spec fn is_due(charge: Charge, trunks: [Trunk], lines: [Line]) -> Bool {
  is_multiplied = charge.amount == charge.rate * charge.quantity
  match charge.kind {
    :felling => charge.quantity == trunks.size and is_multiplied
    :sawing => charge.quantity == trunks.sum(tree => tree.cuts.size) and is_multiplied
    :loading => charge.quantity == lines.size and is_multiplied
    :hauling => charge.quantity == lines.sum(line => line.log.volume)
      and charge.amount == lines.sum(line => charge.rate * line.log.volume / 10_000)
    :papers => charge.quantity == 1 and is_multiplied
  }
}

fn charges_for(trunks: [Trunk], lines: [Line], rates: Costs) -> List<Charge> {
  hauling = Charge {
    kind: :hauling,
    quantity: lines.sum(line => line.log.volume),
    rate: rates.hauling,
    amount: lines.sum(line => rates.hauling_for(line.log.volume)),
  }

  [
    counted(:felling, trunks.size, rates),
    counted(:sawing, trunks.sum(tree => tree.cuts.size), rates),
    counted(:loading, lines.size, rates),
    hauling,
    counted(:papers, 1, rates),
  ].filter(it => it.rate > 0)
}

fn counted(kind: CostKind, quantity: Int, rates: Costs) -> Charge {
  Charge { kind, quantity, rate: rates.rate(kind), amount: rates.rate(kind) * quantity }
}

// A log, as its trunk's position, its two ends and what the buyer makes of it.
spec data Listed { tree: Int, from: Place, to: Place, verdict: Verdict }

spec fn listed(line: Line) -> Listed {
  Listed { tree: line.tree, from: line.from, to: line.to, verdict: :log(line.log) }
}

spec fn logs_among(pieces: [Piece], tree: Int) -> [Listed] {
  pieces
    .filter(it => it.is_log())
    .map(it => Listed { tree, from: it.from, to: it.to, verdict: it.verdict })
}

spec fn logs_of_all(trunks: [Trunk], terms: Buyer) -> [Listed] {
  last = trunks.last() else return []
  position = trunks.size - 1
  logs_of_all(trunks[..position], terms) + logs_among(saw(last, terms), position)
}

fn Bill.add_logs(edit self, tree: Size, pieces: [Piece]) {
  claim @lines.size == old @lines.size + pieces.count(it => it.is_log())
  claim @price == old @price + pieces.sum(it => it.price())
  claim @lines.map(listed) == (old @lines).map(listed) + logs_among(pieces, tree)
  claim every line in @lines {
    (old @lines).has(line)
      or line.tree == tree and any piece in pieces {
        piece.from == line.from and piece.to == line.to and piece.verdict == :log(line.log)
      }
  }

  for piece in pieces {
    :log(log) = piece.verdict else continue
    @lines.push(Line { number: @lines.size + 1, tree, from: piece.from, to: piece.to, log })
    @price += log.price
  }
}

// What the sale leaves her after costs, which may be less than nothing.
pub fn Bill.worth(self) -> Int { @price - @charges.sum(it => it.amount) }

pub fn Bill.volume(self) -> Int { @lines.sum(line => line.log.volume) }

// The number that a trunk's first log has, or would have.
pub fn Bill.first_number(self, tree: Size) -> Int { @lines.count(line => line.tree < tree) + 1 }

// `percent` is the offer as a share of what the logs are worth. It's rounded down, so that an offer
// that falls short never shows as 100%.
pub type Comparison = short(by: Int, percent: Int) | exact | over(by: Int)

pub fn compare(offer: Size, worth: Int) -> Comparison {
  require offer <= 1_000_000_000_000
  claim match result {
    :short(by, percent) => by > 0
      and offer + by == worth
      and 0 <= percent < 100
      and percent * worth <= 100 * offer < (percent + 1) * worth
    :exact => offer == worth
    :over(by) => by > 0 and offer - by == worth
  }

  if offer < worth { return :short(worth - offer, offer * 100 / worth) }
  if offer == worth { :exact } else { :over(offer - worth) }
}
