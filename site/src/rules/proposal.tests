import ./costs { Costs }
import ./fixtures { plain_buyer, plain_stem, sawn_at }
import ./pieces { saw, tally }
import ./prices { PriceTable }
import ./rounding { VolumeAt }
import ./stem { Defect, DefectKind, Girth, Measurement }

type Decimetres = Int where 1 <= it <= 45
data Flaw { kind: DefectKind, from: Decimetres, length: Decimetres }

fn flawed_stem(girths: (Girth, Girth, Girth), flaws: [Flaw]) -> Stem {
  var wood = Stem(473, girths.0, girths.2)
  wood.measure(Measurement { at: 220, girth: girths.1 })
  for flaw in flaws {
    wood.mark(Defect { kind: flaw.kind, from: flaw.from * 10, to: flaw.from * 10 + flaw.length })
  }

  wood
}

test "the butt log ends where it's still 30 cm thick, since that class pays three times as much" {
  // The girth falls below 94.25 cm at 2.58 m.
  expect best_cuts(plain_stem(), plain_buyer(), 50).first() == 250
}

test "rot is cut out, and the logs on each side of it are sold" {
  var wood = Stem(500, 1000, 1000)
  wood.mark(Defect { kind: :heart_rot, from: 210, to: 280 })
  expect best_cuts(wood, plain_buyer(), 10) == [210, 280]
}

test "nothing is cut if nothing can be sold, or if the trunk is best sold whole" {
  expect best_cuts(plain_stem(), Buyer { prices: PriceTable() }, 10).is_empty()
  expect best_cuts(Stem(250, 1000, 1000), plain_buyer(), 10).is_empty()
  expect best_cuts(Stem(3, 1000, 1000), plain_buyer(), 10).is_empty()
}

test "trying every set of cuts finds no higher price, nor the same with less sawing" (
  girths: (Girth, Girth, Girth),
  flaws: List<Flaw>,
) {
  set_time_limit(120s)
  (wood, terms) = (flawed_stem(girths, flaws), plain_buyer(volume_at: each(:thinner_end, :mean)))
  var best = (0, 0)
  for choice in 0..512 {
    var cuts = List<Place>()
    for bit in 0..9 {
      if (choice >> bit) % 2 == 1 { cuts.push((bit + 1) * 50) }
    }

    score = (tally(sawn_at(cuts, wood: wood), terms).price, -cuts.size)
    if score > best { best = score }
  }

  proposed = best_cuts(wood, terms, 50)
  expect (tally(sawn_at(proposed, wood: wood), terms).price, -proposed.size) == best
}

// These are of the size of a log's price, and coarse enough for ties.
type Tenths = Int where 0 <= it <= 10

// A trunk's worth by the rule in README.md, from the prices that the buyer would pay if there were
// no costs. It's kept apart from `tally`, which it checks.
fn slow_worth(wood: Stem, cuts: [Place], costs: Costs, volume_at: VolumeAt) -> Int {
  var total = -costs.felling - costs.sawing * cuts.size
  for piece in saw(sawn_at(cuts, wood: wood), plain_buyer(volume_at: volume_at)) {
    :log(log) = piece.verdict else continue
    delivery = costs.loading + costs.hauling * log.volume / 10_000
    if log.price >= delivery { total += log.price - delivery }
  }

  total
}

test "with costs, trying every set of cuts finds no higher worth, nor the same with less sawing" (
  girths: (Girth, Girth, Girth),
  flaws: List<Flaw>,
  shares: [Tenths; 4],
) {
  set_time_limit(120s)
  costs = Costs {
    felling: shares[0] * 100_000,
    sawing: shares[1] * 20_000,
    loading: shares[2] * 50_000,
    hauling: shares[3] * 500_000,
  }

  volume_at: VolumeAt = each(:thinner_end, :mean)
  wood = flawed_stem(girths, flaws)
  terms = Buyer { ..plain_buyer(volume_at: volume_at), costs }
  var ways: List<List<Place>> = [[]]
  for place in 50..473 by 50 { ways += ways.map(cuts => cuts + [place]) }
  best = ways.map(cuts => (slow_worth(wood, cuts, costs, volume_at), -cuts.size)).max()
  proposed = best_cuts(wood, terms, 50)
  expect (slow_worth(wood, proposed, costs, volume_at), -proposed.size) == best
  expect tally(sawn_at(proposed, wood: wood), terms).worth
    == slow_worth(wood, proposed, costs, volume_at)
}

test "a cut that gains just what it costs isn't made" {
  // The best cut gives one log of 2.50 m, which is 0.188 m³ at 6 million.
  wood = Stem(300, 1000, 1000)
  var terms = plain_buyer()
  terms.prices.remove_band(0)
  terms.costs.sawing = 1_128_000
  expect best_cuts(wood, terms, 50).is_empty()
  terms.costs.sawing -= 1
  expect best_cuts(wood, terms, 50).size == 1
}

test "every proposed log has a length that the buyer takes" (
  girths: (Girth, Girth, Girth),
  flaws: List<Flaw>,
  step: CutStep,
) {
  wood = flawed_stem(girths, flaws)
  for piece in saw(sawn_at(best_cuts(wood, plain_buyer(), step), wood: wood), plain_buyer()) {
    if piece.is_log() { expect piece.length() is 100..=159 | 200..=299 }
  }
}
