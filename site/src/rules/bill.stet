// The numbered list of all the logs in a sale.
import ./buyer { Buyer, Log, Verdict }
import ./pieces { Piece, saw }
import ./stem { Place }
import ./trunk { Trunk }

// `tree` is the trunk's position in the sale.
pub data Line { number: Int, tree: Size, from: Place, to: Place, log: Log }

pub type Bill { pub readonly lines: List<Line>, pub readonly price: Int }
  claim @price == @lines.sum(line => line.log.price)
  claim every index, line in @lines { line.number == index + 1 }

// The logs are numbered trunk by trunk, from the butt up.
pub fn Bill.new(trunks: [Trunk], terms: Buyer) -> Bill {
  claim result.lines.size == trunks.sum(tree => saw(tree, terms).count(it => it.is_log()))
  claim result.price == trunks.sum(tree => saw(tree, terms).sum(it => it.price()))

  // The lines are just the trunks' logs, each one once and in order.
  claim result.lines.map(listed) == logs_of_all(trunks, terms)

  // Each line is priced as the buyer would price that very wood.
  claim every line in result.lines {
    line.tree < trunks.size
      and line.from <= line.to <= trunks[line.tree].wood.length()
      and terms.appraise(trunks[line.tree].wood, line.from, line.to) == :log(line.log)
  }

  var bill = Bill { lines: [], price: 0 }
  for position, tree in trunks { bill.add_logs(position, saw(tree, terms)) }

  bill
}

// A log, as its trunk's position, its two ends and what the buyer makes of it.
spec data Listed { tree: Int, from: Place, to: Place, verdict: Verdict }

spec fn listed(line: Line) -> Listed {
  Listed { tree: line.tree, from: line.from, to: line.to, verdict: :log(line.log) }
}

spec fn logs_among(pieces: [Piece], tree: Int) -> [Listed] {
  pieces
    .filter(it => it.is_log())
    .map(it => Listed { tree, from: it.from, to: it.to, verdict: it.verdict })
}

spec fn logs_of_all(trunks: [Trunk], terms: Buyer) -> [Listed] {
  last = trunks.last() else return []
  position = trunks.size - 1
  logs_of_all(trunks[..position], terms) + logs_among(saw(last, terms), position)
}

fn Bill.add_logs(edit self, tree: Size, pieces: [Piece]) {
  claim @lines.size == old @lines.size + pieces.count(it => it.is_log())
  claim @price == old @price + pieces.sum(it => it.price())
  claim @lines.map(listed) == (old @lines).map(listed) + logs_among(pieces, tree)
  claim every line in @lines {
    (old @lines).has(line)
      or line.tree == tree and any piece in pieces {
        piece.from == line.from and piece.to == line.to and piece.verdict == :log(line.log)
      }
  }

  for piece in pieces {
    :log(log) = piece.verdict else continue
    @lines.push(Line { number: @lines.size + 1, tree, from: piece.from, to: piece.to, log })
    @price += log.price
  }
}

pub fn Bill.volume(self) -> Int { @lines.sum(line => line.log.volume) }

// The number that a trunk's first log has, or would have.
pub fn Bill.first_number(self, tree: Size) -> Int { @lines.count(line => line.tree < tree) + 1 }

// `percent` is the offer as a share of what the logs are worth. It's rounded down, so that an offer
// that falls short never shows as 100%.
pub type Comparison = short(by: Int, percent: Int) | exact | over(by: Int)

pub fn compare(offer: Size, worth: Int) -> Comparison {
  require offer <= 1_000_000_000_000 and worth >= 0
  claim match result {
    :short(by, percent) => by > 0
      and offer + by == worth
      and 0 <= percent < 100
      and percent * worth <= 100 * offer < (percent + 1) * worth
    :exact => offer == worth
    :over(by) => by > 0 and offer - by == worth
  }

  if offer < worth { return :short(worth - offer, offer * 100 / worth) }
  if offer == worth { :exact } else { :over(offer - worth) }
}
