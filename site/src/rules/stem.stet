// The wood of one felled trunk, as the grower has measured it. Places along it are whole
// centimetres from the butt, and girths are millimetres.
import json { Json }

// These limits are beyond any teak tree, and are here to catch a slip of the finger.
pub const max_length = 4000
pub const min_girth = 100
pub const max_girth = 10_000

pub type Place = Int where 0 <= it <= max_length
pub type Girth = Int where min_girth <= it <= max_girth
pub data Measurement { at: Place, girth: Girth }

pub type DefectKind = slight_bend | sharp_bend | surface_rot | heart_rot
pub data Defect { kind: DefectKind, from: Place, to: Place } where from < to

pub type Stem { pub readonly measurements: List<Measurement>, pub readonly defects: List<Defect> }
  // The first measurement is at the butt and the last at the top, so no girth is ever a guess
  // about wood beyond the tape.
  claim @measurements.size >= 2 and @measurements[0].at == 0
  // allow(slow-guard): A trunk is measured in a few dozen places at most.
  claim every later in 0..@measurements.size {
    every earlier in 0..later { @measurements[earlier].at < @measurements[later].at }
  }
  claim every defect in @defects { defect.to <= @measurements[@measurements.size - 1].at }

pub Stem is Json

pub fn Stem.new(length: Place, butt: Girth, top: Girth) -> Stem {
  require length > 0
  claim result.measurements
    == [Measurement { at: 0, girth: butt }, Measurement { at: length, girth: top }]
  claim result.defects.is_empty()

  Stem {
    measurements: [Measurement { at: 0, girth: butt }, Measurement { at: length, girth: top }],
    defects: [],
  }
}

pub fn Stem.length(self) -> Place {
  claim result == @measurements.last()?.at

  @measurements[@measurements.size - 1].at
}

// Between two measurements, the trunk is taken to taper evenly, and the girth is rounded down to
// the millimetre.
pub fn Stem.girth_at(self, place: Place) -> Girth {
  require place <= @length()
  claim every measured in @measurements {
    if measured.at == place { result == measured.girth }
  }

  claim every above in 1..@measurements.size {
    (lower, upper) = (@measurements[above - 1], @measurements[above])
    if lower.at <= place <= upper.at { is_on_taper(result, lower, upper, place) }
  }

  var next = 1
  while @measurements[next].at < place { next += 1 }

  girth_between(@measurements[next - 1], @measurements[next], place)
}

// Whether the girth is on the straight line between two measurements, or under a millimetre below.
spec fn is_on_taper(girth: Int, lower: Measurement, upper: Measurement, place: Place) -> Bool {
  run = upper.at - lower.at
  rise = (upper.girth - lower.girth) * (place - lower.at)
  (girth - lower.girth) * run <= rise < (girth + 1 - lower.girth) * run
}

fn girth_between(lower: Measurement, upper: Measurement, place: Place) -> Girth {
  require lower.at <= place <= upper.at and lower.at < upper.at
  claim min(lower.girth, upper.girth) <= result <= max(lower.girth, upper.girth)
  claim if place == lower.at { result == lower.girth }
  claim if place == upper.at { result == upper.girth }
  claim is_on_taper(result, lower, upper, place)

  (lower.girth * (upper.at - place) + upper.girth * (place - lower.at)) / (upper.at - lower.at)
}

// Replaces any measurement at the same place. One that's beyond the top makes the trunk longer.
pub fn Stem.measure(edit self, measurement: Measurement) {
  claim every it: Measurement {
    @measurements.has(it)
      == (it == measurement or (it.at != measurement.at and (old @measurements).has(it)))
  }

  claim @defects == old @defects

  below = @measurements.find_where(it => it.at >= measurement.at) else @measurements.size
  if below < @measurements.size and @measurements[below].at == measurement.at {
    @measurements[below] = measurement
  } else {
    @measurements.insert(below, measurement)
  }
}

// Any measurement but the butt's can move, as far as its neighbours.
pub fn Stem.can_move(self, index: Size, to: Place) -> Bool {
  if not (1 <= index < @measurements.size) { return false }
  is_last = index == @measurements.size - 1
  @measurements[index - 1].at < to and (is_last or to < @measurements[index + 1].at)
}

pub fn Stem.move_measurement(edit self, index: Size, to: Place) {
  claim @measurements.size == old @measurements.size
  claim every other, before in old @measurements {
    is_moved = other == index and (old self).can_move(index, to)
    @measurements[other] == if is_moved { Measurement { ..before, at: to } } else { before }
  }

  // The wood that's left has just the defects that it had.
  claim every kind: DefectKind {
    every at in 0..@length() { covers(@defects, kind, at) == covers(old @defects, kind, at) }
  }

  if not @can_move(index, to) { return }
  @measurements[index].at = to
  @defects = clipped(@defects, @measurements[@measurements.size - 1].at)
}

// The two ends stay, since they say how long the trunk is.
pub fn Stem.can_forget(self, index: Size) -> Bool { 1 <= index < @measurements.size - 1 }

pub fn Stem.forget_measurement(edit self, index: Size) {
  claim @length() == old @length() and @defects == old @defects
  claim @measurements
    == if (old self).can_forget(index) {
      (old @measurements).without(index)
    } else {
      old @measurements
    }

  if @can_forget(index) { _ = @measurements.remove(index) }
}

// Whatever part of the defect lies beyond the top is left out.
pub fn Stem.mark(edit self, defect: Defect) {
  claim @measurements == old @measurements
  claim every kind: DefectKind {
    every at in 0..@length() {
      is_new = kind == defect.kind and defect.from <= at < defect.to
      covers(@defects, kind, at) == (is_new or covers(old @defects, kind, at))
    }
  }

  for inside in clipped([defect], @length()) {
    if not @defects.has(inside) { @defects.push(inside) }
  }
}

pub fn Stem.change_defect(edit self, index: Size, defect: Defect) {
  claim @measurements == old @measurements and @defects.size == old @defects.size
  claim every other, before in old @defects {
    @defects[other] == if other == index and defect.to <= @length() { defect } else { before }
  }

  if index < @defects.size and defect.to <= @length() { @defects[index] = defect }
}

pub fn Stem.unmark(edit self, index: Size) {
  claim @measurements == old @measurements
  claim @defects
    == if index < old @defects.size { (old @defects).without(index) } else { old @defects }

  if index < @defects.size { _ = @defects.remove(index) }
}

// A defect that ends just where a piece begins isn't in that piece.
pub fn Defect.reaches_into(self, from: Int, to: Int) -> Bool { @from < to and from < @to }

// Whether the centimetre of wood just above `at` has a defect of this kind.
spec fn covers(defects: [Defect], kind: DefectKind, at: Int) -> Bool {
  any defect in defects { defect.kind == kind and defect.from <= at < defect.to }
}

fn clipped(defects: [Defect], length: Place) -> List<Defect> {
  claim every defect in result { defect.to <= length }
  claim every kind: DefectKind {
    every at in 0..length { covers(result, kind, at) == covers(defects, kind, at) }
  }

  var kept = List<Defect>()
  for defect in defects {
    if defect.from < length { kept.push(Defect { ..defect, to: min(defect.to, length) }) }
  }

  kept
}
