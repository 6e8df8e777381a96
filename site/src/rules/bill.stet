// The numbered list of all the logs in a sale, and the costs that come off their total.
import ./buyer { Buyer, Log, Verdict }
import ./costs { Cost, CostKind, Costs }
import ./pieces { Piece, dearer_is_never_better, saw, trunk_worth }
import ./stem { Place }
import ./trunk { Trunk }

// `position` is that of the log's trunk in the sale.
pub data Line { number: Int, position: Size, from: Place, to: Place, log: Log }

pub type TrunkLines = Map<Place, Line>

// `quantity` is a volume for hauling, and a count for the other costs.
pub data Charge { kind: CostKind, quantity: Int, rate: Cost, amount: Int }

pub type Bill {
  pub readonly lines: List<Line>,
  pub readonly price: Int,
  pub readonly charges: List<Charge>,
}
  claim @price == @lines.sum(line => line.log.price)
  claim every index, line in @lines { line.number == index + 1 }

// The logs are numbered trunk by trunk, from the butt up.
pub fn Bill.new(trunks: [Trunk], terms: Buyer) -> Bill {
  claim result.lines.size == trunks.sum(tree => saw(tree, terms).count(it => it.is_log()))
  claim result.price == trunks.sum(tree => saw(tree, terms).sum(it => it.price()))

  // The lines are just the trunks' logs, each one once and in order.
  claim result.lines.map(listed) == logs_of_all(trunks, terms)

  // Each line is priced as the buyer would price that very wood.
  claim every line in result.lines {
    line.position < trunks.size
      and line.from <= line.to <= trunks[line.position].wood.length()
      and terms.appraise(trunks[line.position].wood, line.from, line.to) == :log(line.log)
  }

  // Each cost that isn't 0 has just one line, with its own rate and quantity.
  claim every kind: CostKind {
    result.charges.count(it => it.kind == kind) == if terms.costs.rate(kind) == 0 { 0 } else { 1 }
  }

  claim every charge in result.charges {
    charge.rate == terms.costs.rate(charge.kind)
      and is_due(charge, trunks, result.lines, terms.costs)
  }

  // What they leave is the sum of the trunks' worth, less the papers.
  claim result.worth() == trunks.sum(tree => trunk_worth(tree, terms)) - terms.costs.papers

  // So costs never add to the worth, and with none it's the logs' total.
  claim result.worth() <= result.price
  claim if not terms.costs.are_any() { result.worth() == result.price }

  var bill = Bill { lines: [], price: 0, charges: [] }
  for position, tree in trunks {
    invariant bill.lines.map(listed) == logs_of_all(trunks[..position], terms)
    invariant bill.price - all_costs(trunks[..position], bill.lines, terms.costs)
      == trunks[..position].sum(it => trunk_worth(it, terms)) - terms.costs.papers
    invariant every line in bill.lines {
      line.position < position
        and line.from <= line.to <= trunks[line.position].wood.length()
        and terms.appraise(trunks[line.position].wood, line.from, line.to) == :log(line.log)
    }

    proof margins_add_up(saw(tree, terms), terms.costs)
    bill.add_logs(position, saw(tree, terms))
  }

  bill.charges = charges_for(trunks, bill.lines, terms.costs)
  bill
}

spec fn is_due(charge: Charge, trunks: [Trunk], lines: [Line], costs: Costs) -> Bool {
  is_multiplied = charge.amount == charge.rate * charge.quantity
  match charge.kind {
    :felling => charge.quantity == trunks.size and is_multiplied
    :sawing => charge.quantity == trunks.sum(tree => tree.cuts.size) and is_multiplied
    :loading => charge.quantity == lines.size and is_multiplied
    :hauling => charge.quantity == lines.sum(line => line.log.volume)
      and charge.amount == all_hauling(lines, costs)
    :papers => charge.quantity == 1 and is_multiplied
  }
}

spec fn all_hauling(lines: [Line], costs: Costs) -> Int {
  lines.sum(line => costs.hauling * line.log.volume / 10_000)
}

spec fn all_costs(trunks: [Trunk], lines: [Line], costs: Costs) -> Int {
  costs.felling * trunks.size
    + costs.sawing * trunks.sum(tree => tree.cuts.size)
    + costs.loading * lines.size
    + all_hauling(lines, costs)
    + costs.papers
}

proof fn margins_add_up(pieces: [Piece], costs: Costs) {
  claim pieces.sum(it => it.margin(costs))
    == pieces.sum(it => it.price())
      - costs.loading * pieces.count(it => it.is_log())
      - pieces.sum(it => it.hauling(costs))

  if not pieces.is_empty() { margins_add_up(pieces[..pieces.size - 1], costs) }
}

fn charges_for(trunks: [Trunk], lines: [Line], costs: Costs) -> List<Charge> {
  claim every kind: CostKind {
    result.count(it => it.kind == kind) == if costs.rate(kind) == 0 { 0 } else { 1 }
  }

  claim every charge in result {
    charge.rate == costs.rate(charge.kind) and is_due(charge, trunks, lines, costs)
  }

  claim result.sum(it => it.amount) == all_costs(trunks, lines, costs) >= 0

  proof sum_same(
    lines,
    line => costs.hauling_for(line.log.volume),
    line => costs.hauling * line.log.volume / 10_000,
  )
  hauling = Charge {
    kind: :hauling,
    quantity: lines.sum(line => line.log.volume),
    rate: costs.hauling,
    amount: lines.sum(line => costs.hauling_for(line.log.volume)),
  }

  [
    counted(:felling, trunks.size, costs),
    counted(:sawing, trunks.sum(tree => tree.cuts.size), costs),
    counted(:loading, lines.size, costs),
    hauling,
    counted(:papers, 1, costs),
  ].filter(it => it.rate > 0)
}

fn counted(kind: CostKind, quantity: Int, costs: Costs) -> Charge {
  Charge { kind, quantity, rate: costs.rate(kind), amount: costs.rate(kind) * quantity }
}

// A log, as its trunk's position, its two ends and what the buyer makes of it.
spec data Listed { position: Int, from: Place, to: Place, verdict: Verdict }

spec fn listed(line: Line) -> Listed {
  Listed { position: line.position, from: line.from, to: line.to, verdict: :log(line.log) }
}

spec fn logs_among(pieces: [Piece], position: Int) -> [Listed] {
  pieces
    .filter(it => it.is_log())
    .map(it => Listed { position, from: it.from, to: it.to, verdict: it.verdict })
}

spec fn logs_of_all(trunks: [Trunk], terms: Buyer) -> [Listed] {
  last = trunks.last() else return []
  position = trunks.size - 1
  logs_of_all(trunks[..position], terms) + logs_among(saw(last, terms), position)
}

fn Bill.add_logs(edit self, position: Size, pieces: [Piece]) {
  claim @lines.size == old @lines.size + pieces.count(it => it.is_log())
  claim @price == old @price + pieces.sum(it => it.price())
  claim every costs: Costs {
    all_hauling(@lines, costs)
      == all_hauling(old @lines, costs) + pieces.sum(it => it.hauling(costs))
  }

  claim @lines.map(listed) == (old @lines).map(listed) + logs_among(pieces, position)
  claim every line in @lines {
    (old @lines).has(line)
      or line.position == position and any piece in pieces {
        piece.from == line.from and piece.to == line.to and piece.verdict == :log(line.log)
      }
  }

  for piece in pieces {
    :log(log) = piece.verdict else continue
    @lines.push(Line { number: @lines.size + 1, position, from: piece.from, to: piece.to, log })
    @price += log.price
  }
}

// What the sale leaves her after costs, which may be less than nothing.
pub fn Bill.worth(self) -> Int {
  claim @charges.sum(it => it.amount) + result == @price

  @price - @charges.sum(it => it.amount)
}

// Raising any of the five costs never raises the sale's worth.
pub proof fn dearer_sale_is_never_better(trunks: [Trunk], terms: Buyer, dearer: Costs) {
  require every kind: CostKind { dearer.rate(kind) >= terms.costs.rate(kind) }
  claim Bill(trunks, Buyer { ..terms, costs: dearer }).worth() <= Bill(trunks, terms).worth()

  prove every tree in trunks {
    trunk_worth(tree, Buyer { ..terms, costs: dearer }) <= trunk_worth(tree, terms)
  } by {
    dearer_is_never_better(tree.wood, terms, dearer, tree.cuts, tree.wood.length())
  }
}

pub fn Bill.volume(self) -> Int { @lines.sum(line => line.log.volume) }

// One trunk's lines, by the place where each log begins. Whatever shows a log's number gets it
// here.
pub fn Bill.lines_of(self, position: Size) -> TrunkLines {
  Map.of(@lines.filter(line => line.position == position), line => (line.from, line))
}

// `percent` is the offer as a share of what the logs are worth. It's rounded down, so that an offer
// that falls short never shows as 100%.
pub type Comparison = short(by: Int, percent: Int) | exact | over(by: Int)

pub fn compare(offer: Size, worth: Int) -> Comparison {
  require offer <= 1_000_000_000_000
  claim match result {
    :short(by, percent) => by > 0
      and offer + by == worth
      and 0 <= percent < 100
      and percent * worth <= 100 * offer < (percent + 1) * worth
    :exact => offer == worth
    :over(by) => by > 0 and offer - by == worth
  }

  if offer < worth { return :short(worth - offer, offer * 100 / worth) }
  if offer == worth { :exact } else { :over(offer - worth) }
}
