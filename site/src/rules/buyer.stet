// What a buyer makes of one piece of a trunk: its grade, its sizes and its price.
import json { Json }
import ./costs { Costs }
import ./prices { Grade, PriceTable, Rate }
import ./rounding { Scaling, Volume, thicker_holds_no_less, volume_units_per_m3 }
import ./stem { DefectKind, Place, Stem }

// The best grade that a log can have with each kind of defect in it.
pub data Grading {
  slight_bend: Grade = :b,
  sharp_bend: Grade = :c,
  surface_rot: Grade = :c,
  heart_rot: Grade = :rejected,
}

// The centimetres of wood that each cut turns to sawdust.
pub type Kerf = Int where 0 <= it <= 5

pub data Buyer {
  prices: PriceTable,
  scaling: Scaling = Scaling {},
  grading: Grading = Grading {},
  kerf: Kerf = 1,

  // She pays these, but which of them she's spared depends on who is buying.
  costs: Costs = Costs {},
}

pub Buyer is Json

// This is far more than the largest log can fetch. It shows the prover that totals can't overflow.
pub type Price = Int where 0 <= it <= 1_000_000_000_000

// The sizes are those that the buyer pays for, after rounding. `row` is the class in the table.
pub data Log {
  diameter: Size,      // At the thinner end.
  mean: Size? = none,  // Of both ends, if that's where the volume is taken.
  length: Size,
  volume: Volume,
  row: Size,
  grade: Grade,
  rate: Rate,
  price: Price,
}

pub type Refusal =
  | too_short
  | too_long
  | between_lengths
  | too_thin
  | defective
  | no_price
  | not_worth_hauling

pub type Verdict = log(Log) | waste(Refusal)

pub fn Verdict.price(self) -> Price {
  if self is :log(log) { log.price } else { 0 }
}

pub fn Grading.grade_with(self, kind: DefectKind) -> Grade {
  claim if kind == :slight_bend { result == @slight_bend }
  claim if kind == :sharp_bend { result == @sharp_bend }
  claim if kind == :surface_rot { result == @surface_rot }
  claim if kind == :heart_rot { result == @heart_rot }

  match kind {
    :slight_bend => @slight_bend
    :sharp_bend => @sharp_bend
    :surface_rot => @surface_rot
    :heart_rot => @heart_rot
  }
}

pub fn Grading.set(edit self, kind: DefectKind, grade: Grade) {
  claim every other: DefectKind {
    @grade_with(other) == if other == kind { grade } else { (old self).grade_with(other) }
  }

  match kind {
    :slight_bend => @slight_bend = grade
    :sharp_bend => @sharp_bend = grade
    :surface_rot => @surface_rot = grade
    :heart_rot => @heart_rot = grade
  }
}

// `grade` ranks the grades by the order of their declaration.
claim Int(Grade.a) < Int(Grade.b) < Int(Grade.c) < Int(Grade.rejected)

pub fn Grading.grade(self, wood: Stem, from: Place, to: Place) -> Grade {
  // No defect that shares any wood with the piece is worse than its grade.
  claim every defect in wood.defects {
    if max(defect.from, from) < min(defect.to, to) { Int(@grade_with(defect.kind)) <= Int(result) }
  }

  // And a piece is only marked down for a defect that's in it.
  claim result == :a or any defect in wood.defects {
    defect.from < to and from < defect.to and @grade_with(defect.kind) == result
  }

  var worst = Grade.a
  for defect in wood.defects {
    allowed = @grade_with(defect.kind)
    if defect.reaches_into(from, to) and Int(allowed) > Int(worst) { worst = allowed }
  }

  worst
}

// A trunk can swell at a fork, so the thinner end isn't always the upper one.
pub fn Buyer.diameter(self, wood: Stem, from: Place, to: Place) -> Size {
  require from <= to <= wood.length()
  spec at_lower_end = @scaling.paid_diameter(wood.girth_at(from))
  spec at_upper_end = @scaling.paid_diameter(wood.girth_at(to))
  claim result == min(at_lower_end, at_upper_end)

  @scaling.paid_diameter(min(wood.girth_at(from), wood.girth_at(to)))
}

// This is none for a buyer who takes the volume at the thinner end.
fn Buyer.mean(self, wood: Stem, from: Place, to: Place) -> Size? {
  require from <= to <= wood.length()
  spec at_lower_end = @scaling.paid_diameter(wood.girth_at(from))
  spec at_upper_end = @scaling.paid_diameter(wood.girth_at(to))
  claim (result is not none) == (@scaling.volume_at == :mean)
  claim if result is some(mean) {
    @scaling.diameter.gives(mean, at_lower_end + at_upper_end, 2)
  }

  // However coarse the rounding, she's never paid for less than the thinner end, nor told to count
  // on more than the thicker.
  claim if result is some(mean) {
    min(at_lower_end, at_upper_end) <= mean <= max(at_lower_end, at_upper_end)
  }

  if @scaling.volume_at == :thinner_end { return none }
  @scaling.paid_mean(
    @scaling.paid_diameter(wood.girth_at(from)),
    @scaling.paid_diameter(wood.girth_at(to)),
  )
}

pub fn Buyer.appraise(self, wood: Stem, from: Place, to: Place) -> Verdict {
  require from <= to <= wood.length()

  // A piece is a log just when the table has a price for its sizes and its grade, and that price
  // covers its loading and hauling. If it doesn't, the piece is left behind for just that reason.
  spec margin = @listed_margin(wood, from, to)
  claim (result is :log(_)) == (margin is some(amount) and amount >= 0)
  claim (result == :waste(:not_worth_hauling)) == (margin is some(amount) and amount < 0)
  claim if result is :log(log) {
    log.rate == @listed_rate(wood, from, to)
      and log.grade == @grading.grade(wood, from, to)
      and log.diameter == @diameter(wood, from, to)
      and log.mean == @mean(wood, from, to)
      and log.row == @prices.row_for(log.diameter)
      and log.length == @scaling.paid_length(to - from)
      and log.volume == @scaling.paid_volume(log.mean else log.diameter, log.length)
      and log.price == log.rate * log.volume / 10_000
  }

  // The buyer can work out the volume from the log's own sizes, without seeing the wood.
  claim if result is :log(log) {
    across = log.mean else log.diameter
    @scaling.volume.gives(log.volume, 7854 * across * across * log.length, 10_000 * 100)
  }

  // The grower is never told to count on a log that the buyer would turn away.
  claim if result is :log(log) {
    @prices.bands.any(it => it.shortest <= log.length <= it.longest)
  }

  claim if result is :log(_) {
    every defect in wood.defects {
      @grading.grade_with(defect.kind) != :rejected or min(defect.to, to) <= max(defect.from, from)
    }
  }

  // She never pays more to load and haul a log than she gets for it.
  claim if result is :log(log) { @costs.loading + @costs.hauling_for(log.volume) <= log.price }

  // She's never given a reason for waste that isn't so.
  claim if result is :waste(why) { @is_true_reason(why, wood, from, to) }

  length = @scaling.paid_length(to - from)
  column = @prices.column_for(length) else return :waste(@length_refusal(length))
  grade = @grading.grade(wood, from, to)
  if grade == :rejected { return :waste(:defective) }
  diameter = @diameter(wood, from, to)
  row = @prices.row_for(diameter) else return :waste(:too_thin)
  rate = @prices.rate(row, column, grade) else return :waste(:no_price)
  mean = @mean(wood, from, to)
  volume = @scaling.paid_volume(mean else diameter, length)
  price = rate * volume / volume_units_per_m3
  if price < @costs.loading + @costs.hauling_for(volume) { return :waste(:not_worth_hauling) }
  :log(Log { diameter, mean, length, volume, row, grade, rate, price })
}

// Choosing the mean never moves a log to another class or rate, and never lowers its price.
pub proof fn mean_never_pays_less(terms: Buyer, wood: Stem, from: Place, to: Place) {
  require from <= to <= wood.length()

  spec by_mean = Buyer { ..terms, scaling: Scaling { ..terms.scaling, volume_at: :mean } }
  claim if terms.appraise(wood, from, to) is :log(before)
      and by_mean.appraise(wood, from, to) is :log(after) {
    after.row == before.row and after.rate == before.rate and after.price >= before.price
  }

  :log(before) = terms.appraise(wood, from, to) else return
  :log(after) = by_mean.appraise(wood, from, to) else return
  (thin, thick) = (before.mean else before.diameter, after.mean else after.diameter)
  thicker_holds_no_less(terms.scaling, thin, thick, before.length)
  prove after.rate == before.rate and after.volume >= before.volume
}

spec fn Buyer.listed_rate(self, wood: Stem, from: Place, to: Place) -> Rate? {
  require from <= to <= wood.length()

  row = try @prices.row_for(@diameter(wood, from, to))
  column = try @prices.column_for(@scaling.paid_length(to - from))
  @prices.rate(row, column, @grading.grade(wood, from, to))
}

// The table's price for the piece, less what it would cost to load and haul.
spec fn Buyer.listed_margin(self, wood: Stem, from: Place, to: Place) -> Int? {
  require from <= to <= wood.length()

  rate = try @listed_rate(wood, from, to)
  across = @mean(wood, from, to) else @diameter(wood, from, to)
  volume = @scaling.paid_volume(across, @scaling.paid_length(to - from))
  rate * volume / 10_000 - @costs.loading - @costs.hauling * volume / 10_000
}

spec fn Buyer.is_true_reason(self, why: Refusal, wood: Stem, from: Place, to: Place) -> Bool {
  require from <= to <= wood.length()

  length = @scaling.paid_length(to - from)
  is_accepted = @prices.bands.any(it => it.shortest <= length <= it.longest)
  is_below_one = @prices.bands.any(it => length < it.shortest)
  is_above_one = @prices.bands.any(it => length > it.longest)
  is_rejected = @grading.grade(wood, from, to) == :rejected
  is_too_thin = @prices.classes.all(it => @diameter(wood, from, to) < it.from)
  match why {
    :too_short => not is_accepted and is_below_one and not is_above_one
    :too_long => not is_accepted and is_above_one and not is_below_one
    :between_lengths => not is_accepted and is_below_one and is_above_one
    :defective => is_rejected
    :too_thin => is_too_thin
    :no_price => @prices.bands.is_empty() or (is_accepted and not is_rejected and not is_too_thin)
    :not_worth_hauling => @listed_margin(wood, from, to) is some(amount) and amount < 0
  }
}

fn Buyer.length_refusal(self, length: Int) -> Refusal {
  first = @prices.bands.first() else return :no_price
  last = @prices.bands.last() else return :no_price
  if length < first.shortest { return :too_short }
  if length > last.longest { :too_long } else { :between_lengths }
}
