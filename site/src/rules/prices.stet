// A buyer's price table. It has a row for each class of thickness and a column for each band of
// lengths, and each cell has a price per cubic metre for each grade.
import json { Json }
import ./stem { max_length }

pub const max_rate = 1_000_000_000
pub const max_diameter = 300

// The best grade comes first. Rejected wood has no price.
pub type Grade = a | b | c | rejected

// Rupiah per cubic metre.
pub type Rate = Int where 1 <= it <= max_rate
pub type Diameter = Int where 1 <= it <= max_diameter
pub type Length = Int where 1 <= it <= max_length

// A grade with no rate isn't bought.
pub data Cell { a: Rate? = none, b: Rate? = none, c: Rate? = none }

// A class runs from its own diameter up to the next class's.
pub data Class { name: Text, from: Diameter, cells: List<Cell> }

// A band includes both of its ends, and they're equal if the buyer wants one length only.
pub data Band { shortest: Length, longest: Length } where shortest <= longest

pub type PriceTable { pub readonly classes: List<Class>, pub readonly bands: List<Band> }
  // No log can fall in two rows or two columns.
  // allow(slow-guard): A table has a dozen rows at most.
  claim every later in 0..@classes.size {
    every earlier in 0..later { @classes[earlier].from < @classes[later].from }
  }
  // allow(slow-guard): A table has a dozen columns at most.
  claim every later in 0..@bands.size {
    every earlier in 0..later { @bands[earlier].longest < @bands[later].shortest }
  }
  claim every class in @classes { class.cells.size == @bands.size }

pub PriceTable is Json

pub fn PriceTable.new() -> PriceTable { PriceTable { classes: [], bands: [] } }

pub fn Cell.rate(self, grade: Grade) -> Rate? {
  claim if grade == :a { result == @a }
  claim if grade == :b { result == @b }
  claim if grade == :c { result == @c }
  claim if grade == :rejected { result is none }

  match grade {
    :a => @a
    :b => @b
    :c => @c
    :rejected => none
  }
}

fn Cell.set_rate(edit self, grade: Grade, rate: Rate?) {
  match grade {
    :a => @a = rate
    :b => @b = rate
    :c => @c = rate
    :rejected => {}
  }
}

pub fn Band.has(self, length: Int) -> Bool { @shortest <= length <= @longest }

// A band of just 2.05 m, say, gets no logs if lengths are rounded to 10 cm.
pub fn Band.has_multiple_of(self, step: Length) -> Bool { @has(@longest / step * step) }

pub fn PriceTable.row_for(self, diameter: Int) -> Size? {
  claim (result is none) == @classes.all(class => diameter < class.from)
  claim if result is some(row) {
    row < @classes.size
      and every other, class in @classes { (class.from <= diameter) == (other <= row) }
  }

  @classes.find_last_where(class => class.from <= diameter)
}

pub fn PriceTable.column_for(self, length: Int) -> Size? {
  claim every column, band in @bands {
    (result == column) == (band.shortest <= length <= band.longest)
  }

  claim if result is some(column) { column < @bands.size }

  @bands.find_where(band => band.has(length))
}

pub fn PriceTable.rate(self, row: Size, column: Size, grade: Grade) -> Rate? {
  claim result
    == if @has_cell(row, column) { @classes[row].cells[column].rate(grade) } else { none }

  class = try @classes.get(row)
  cell = try class.cells.get(column)
  cell.rate(grade)
}

spec fn PriceTable.has_cell(self, row: Size, column: Size) -> Bool {
  row < @classes.size and column < @bands.size
}

// Whether two tables have the same rows and columns, whatever their prices.
spec fn PriceTable.has_headings_of(self, other: PriceTable) -> Bool {
  @bands == other.bands and @has_classes_of(other)
}

spec fn PriceTable.has_classes_of(self, other: PriceTable) -> Bool {
  @classes.size == other.classes.size and every row, class in @classes {
    class.name == other.classes[row].name and class.from == other.classes[row].from
  }
}

pub fn PriceTable.is_blank(self) -> Bool {
  @classes.all(class => class.cells.all(cell => cell == Cell {}))
}

pub fn PriceTable.set_rate(edit self, row: Size, column: Size, grade: Grade, rate: Rate?) {
  // The price goes in its own box, and in no other.
  claim @has_headings_of(old self)
  claim every r in 0..@classes.size {
    every c in 0..@bands.size {
      every g: Grade {
        is_its_box = (r, c, g) == (row, column, grade) and grade != :rejected
        @rate(r, c, g) == if is_its_box { rate } else { (old self).rate(r, c, g) }
      }
    }
  }

  if row < @classes.size and column < @bands.size {
    @classes[row].cells[column].set_rate(grade, rate)
  }
}

pub type Percent = Int where 1 <= it <= 100

// Many buyers pay a fixed share of grade A's price for a lower grade.
pub fn PriceTable.fill_from_best(edit self, grade: Grade, percent: Percent) {
  claim @has_headings_of(old self)
  claim every row, class in @classes {
    every column, cell in class.cells {
      is_filled(cell, (old @classes)[row].cells[column], grade, percent)
    }
  }

  for edit class in @classes { class.fill_from_best(grade, percent) }
}

fn Class.fill_from_best(edit self, grade: Grade, percent: Percent) {
  claim @name == old @name and @from == old @from and @cells.size == old @cells.size
  claim every column, cell in @cells { is_filled(cell, (old @cells)[column], grade, percent) }

  for edit cell in @cells {
    cell.set_rate(grade, Rate.of((cell.a else 0) * percent / 100))
  }
}

// The share is rounded down to the rupiah. If that leaves nothing, or grade A is blank, it's blank.
spec fn is_filled(cell: Cell, before: Cell, grade: Grade, percent: Percent) -> Bool {
  every other: Grade {
    if other == grade and grade != :rejected {
      (cell.rate(other) else 0) == (before.a else 0) * percent / 100
    } else {
      cell.rate(other) == before.rate(other)
    }
  }
}

pub fn PriceTable.has_class_from(self, diameter: Diameter) -> Bool {
  @classes.any(class => class.from == diameter)
}

pub fn PriceTable.add_class(edit self, name: Str, from: Diameter) {
  spec is_taken = any class in old @classes { class.from == from }
  claim @bands == old @bands
  claim if is_taken {
    @classes == old @classes
  } else {
    any row, class in @classes {
      class.name == name
        and class.from == from
        and class.cells.all(cell => cell == Cell {})
        and @classes.without(row) == old @classes
    }
  }

  @insert_class(Class { name, from, cells: List.filled(@bands.size, Cell {}) })
}

// The class keeps its prices, and moves to its new place in the order.
pub fn PriceTable.change_class(edit self, row: Size, name: Str, from: Diameter) {
  spec is_taken = any other, class in old @classes { other != row and class.from == from }
  claim @bands == old @bands
  claim if row >= old @classes.size or is_taken {
    @classes == old @classes
  } else {
    any moved, class in @classes {
      class.name == name
        and class.from == from
        and class.cells == (old @classes)[row].cells
        and @classes.without(moved) == (old @classes).without(row)
    }
  }

  if row >= @classes.size or (@classes[row].from != from and @has_class_from(from)) { return }
  before = @classes.remove(row)
  @insert_class(Class { ..before, name, from })
}

fn PriceTable.insert_class(edit self, take class: Class) {
  require class.cells.size == @bands.size

  if @has_class_from(class.from) { return }
  row = @classes.find_where(other => other.from > class.from) else @classes.size
  @classes.insert(row, class)
}

pub fn PriceTable.remove_class(edit self, row: Size) {
  claim @bands == old @bands
  claim @classes == if row < old @classes.size { (old @classes).without(row) } else { old @classes }

  if row < @classes.size { _ = @classes.remove(row) }
}

// Whether the band shares a length with one of the table's, other than the one in `except`.
pub fn PriceTable.overlaps(self, band: Band, except: Size? = none) -> Bool {
  claim result == any column, other in @bands {
    column != except and max(other.shortest, band.shortest) <= min(other.longest, band.longest)
  }

  for column, other in @bands {
    if column != except and other.shortest <= band.longest and band.shortest <= other.longest {
      return true
    }
  }

  false
}

pub fn PriceTable.add_band(edit self, band: Band) {
  claim @has_classes_of(old self)
  claim if (old self).overlaps(band) {
    self == old self
  } else {
    any column, added in @bands {
      added == band and @bands.without(column) == old @bands and every row, class in @classes {
        class.cells[column] == Cell {} and class.cells.without(column) == (old @classes)[row].cells
      }
    }
  }

  @insert_band(band, List.filled(@classes.size, Cell {}))
}

// The band keeps its prices, and moves to its new place in the order.
pub fn PriceTable.change_band(edit self, column: Size, band: Band) {
  claim @has_classes_of(old self)
  claim if column >= old @bands.size or (old self).overlaps(band, except: column) {
    self == old self
  } else {
    any moved, changed in @bands {
      changed == band
        and @bands.without(moved) == (old @bands).without(column)
        and every row, class in @classes {
          before = (old @classes)[row].cells
          class.cells[moved] == before[column]
            and class.cells.without(moved) == before.without(column)
        }
    }
  }

  if column >= @bands.size or @overlaps(band, except: column) { return }
  cells = @classes.map(class => class.cells[column])
  @remove_band(column)
  @insert_band(band, cells)
}

fn PriceTable.insert_band(edit self, band: Band, cells: [Cell]) {
  require cells.size == @classes.size

  if @overlaps(band) { return }
  column = @bands.find_where(other => other.shortest > band.longest) else @bands.size
  @bands.insert(column, band)
  for row in 0..@classes.size { @classes[row].cells.insert(column, cells[row]) }
}

pub fn PriceTable.remove_band(edit self, column: Size) {
  claim @has_classes_of(old self)
  claim if column >= old @bands.size {
    self == old self
  } else {
    @bands == (old @bands).without(column)
      and every row, class in @classes { class.cells == (old @classes)[row].cells.without(column) }
  }

  if column >= @bands.size { return }
  _ = @bands.remove(column)
  for edit class in @classes { _ = class.cells.remove(column) }
}
