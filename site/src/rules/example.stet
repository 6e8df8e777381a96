// The sale that a first visitor sees. Its trees and its prices are made up.
import ./buyer { Buyer }
import ./prices { Band, Grade, PriceTable, Rate }
import ./sale { Sale }
import ./stem { Defect, Girth, Measurement, Place, Stem }
import ./trunk { Trunk }

const example_prices = price_table()

// The trunks are cut every two metres, as a buyer's crew might do without thinking about it.
pub fn example_sale() -> Sale {
  well = example_trunk(
    "Sumur",
    [(0, 1420), (130, 1230), (400, 1040), (700, 860), (1000, 610)],
    [
      Defect { kind: :heart_rot, from: 0, to: 40 },
      Defect { kind: :slight_bend, from: 560, to: 660 },
    ],
  )

  field = example_trunk(
    "Tegalan",
    [(0, 1180), (130, 1030), (450, 840), (820, 560)],
    [Defect { kind: :sharp_bend, from: 370, to: 450 }],
  )

  river = example_trunk(
    "Kali",
    [(0, 1050), (130, 930), (400, 760), (680, 520)],
    [Defect { kind: :surface_rot, from: 180, to: 230 }],
  )

  Sale { offer: 4_000_000, terms: Buyer { prices: example_prices }, trunks: [well, field, river] }
}

// The classes and lengths that are usual for teak, with no prices.
pub fn blank_prices() -> PriceTable {
  var table = PriceTable()
  for (name, from) in [("A1", 13), ("A2", 22), ("A3", 30), ("A4", 40)] {
    table.add_class(name, from)
  }

  for (shortest, longest) in [(100, 190), (200, 290), (300, 400)] {
    table.add_band(Band { shortest, longest })
  }

  table
}

// It's easy to type over grade A and forget the others, so one untouched grade is enough.
pub fn has_example_prices(sheet: PriceTable) -> Bool {
  [Grade.a, Grade.b, Grade.c].any(
    grade => rates_for(sheet, grade) == rates_for(example_prices, grade)
  )
}

fn rates_for(sheet: PriceTable, grade: Grade) -> List<Rate> {
  sheet.classes.flat_map(class => class.cells.filter_map(cell => cell.rate(grade)))
}

fn price_table() -> PriceTable {
  thousands = [[1200, 1800, 2000], [2400, 3500, 3900], [4200, 6000, 6800], [6000, 8500, 9600]]
  var table = blank_prices()
  for row, rates in thousands {
    for column, rate in rates { table.set_rate(row, column, :a, rate * 1000) }
  }

  table.fill_from_best(:b, 75)
  table.fill_from_best(:c, 45)
  table
}

fn example_trunk(name: Str, girths: [(Place, Girth)], defects: [Defect]) -> Trunk {
  (length, top) = girths[girths.size - 1]
  var wood = Stem(length, girths[0].1, top)
  for (at, girth) in girths { wood.measure(Measurement { at, girth }) }
  for defect in defects { wood.mark(defect) }
  var tree = Trunk(name, wood)
  for cut in 210..length by 210 { tree.add_cut(cut) }
  tree
}
