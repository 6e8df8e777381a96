// A buyer and some trunks whose figures are easy to work out by hand.
import ./buyer { Buyer }
import ./costs { Costs }
import ./prices { Band, PriceTable }
import ./rounding { Scaling, VolumeAt }
import ./stem { Place, Stem }
import ./trunk { Trunk, are_cuts_of }

// Grade A, in millions of rupiah per cubic metre. B is half of that, and C isn't bought.
//
//                 1.0–1.5 m   2.0–2.9 m
//     from 15 cm      1           2
//     from 30 cm      4           6
pub fn plain_buyer(volume_at: VolumeAt = :thinner_end) -> Buyer {
  var table = PriceTable()
  table.add_class("Thin", 15)
  table.add_class("Thick", 30)
  table.add_band(Band { shortest: 100, longest: 150 })
  table.add_band(Band { shortest: 200, longest: 290 })
  table.set_rate(0, 0, :a, 1_000_000)
  table.set_rate(0, 1, :a, 2_000_000)
  table.set_rate(1, 0, :a, 4_000_000)
  table.set_rate(1, 1, :a, 6_000_000)
  table.fill_from_best(:b, 50)
  Buyer { prices: table, scaling: Scaling { volume_at } }
}

// It's 6 m long, and loses 10 cm of girth each metre from 120 cm at the butt.
pub fn plain_stem() -> Stem { Stem(600, 1200, 600) }

pub fn sawn_at(cuts: [Place], wood: Stem = plain_stem()) -> Trunk {
  require are_cuts_of(cuts, wood.length())

  var tree = Trunk("Test", wood)
  tree.set_cuts(cuts)
  tree
}

pub const usual_costs = Costs {
  felling: 75_000,
  sawing: 10_000,
  loading: 15_000,
  hauling: 400_000,
  papers: 300_000,
}
