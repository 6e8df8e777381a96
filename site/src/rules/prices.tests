// The rows and columns are added out of order, and each cell's price says where it belongs.
fn two_by_two() -> PriceTable {
  var prices = PriceTable()
  prices.add_class("thick", 30)
  prices.add_band(Band { shortest: 200, longest: 290 })
  prices.add_class("thin", 10)
  prices.add_band(Band { shortest: 100, longest: 150 })
  for row in 0..2 {
    for column in 0..2 {
      prices.set_rate(row, column, :a, (row + 1) * 100 + column + 1)
    }
  }

  prices
}

fn rates(prices: PriceTable, grade: Grade) -> List<List<Int>> {
  prices.classes.map(class => class.cells.map(cell => Int(cell.rate(grade) else 0)))
}

test "a diameter belongs to the last class that it reaches" {
  expect [9, 10, 29, 30, 99].map(it => two_by_two().row_for(it)) == [none, 0, 0, 1, 1]
}

test "a length between two bands has no column" {
  found = [99, 100, 150, 160, 290, 300].map(it => two_by_two().column_for(it))
  expect found == [none, 0, 0, none, 1, none]
}

test "a class or a band that would overlap another is refused" {
  var prices = two_by_two()
  prices.add_class("again", 30)
  prices.change_class(0, "thin", 30)
  prices.add_band(Band { shortest: 150, longest: 190 })
  prices.change_band(0, Band { shortest: 100, longest: 200 })
  expect prices == two_by_two()
}

test "prices stay with their class and band when those change places" {
  var prices = two_by_two()
  prices.change_class(0, "thickest", 50)
  expect rates(prices, :a) == [[201, 202], [101, 102]]
  prices.change_band(0, Band { shortest: 400, longest: 400 })
  expect rates(prices, :a) == [[202, 201], [102, 101]]
  prices.add_band(Band { shortest: 300, longest: 390 })
  prices.remove_band(0)
  prices.remove_class(1)
  expect rates(prices, :a) == [[0, 201]]
}

test "a lower grade is filled in as a share of the best, and blanks stay blank" {
  var prices = two_by_two()
  prices.set_rate(0, 0, :a, none)
  prices.set_rate(0, 0, :b, 77)
  prices.fill_from_best(:b, 50)
  expect rates(prices, :b) == [[0, 51], [100, 101]]
  expect rates(prices, :c) == [[0, 0], [0, 0]]
}

test "a band has a multiple of the step just when one of its lengths is one" {
  for step in [1, 5, 10, 25, 50] {
    for shortest in 190..=260 {
      var is_found = false
      for longest in shortest..=260 {
        if longest % step == 0 { is_found = true }
        expect Band { shortest, longest }.has_multiple_of(step) == is_found
      }
    }
  }
}
