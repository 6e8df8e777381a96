// The shapes that make up the picture of a trunk. They're drawn in a box that's as wide as the
// trunk is long, in centimetres, and `height` high. Thickness and bends are exaggerated.
import ./stem { Defect, Place, Stem }

pub const height = 160.0

const widest_radius = 50.0
const pi = 3.141592653589793
const points_per_trunk = 160

// A strip along the trunk. Its edges are given as levels, where -1 is the trunk's upper side, 0 is
// its heart and 1 is its lower side.
pub fn strip(wood: Stem, from: Place, to: Place, upper: F64 = -1.0, lower: F64 = 1.0) -> Text {
  along = places(wood, from, to)
  there = along.map(place => point(wood, place, upper))
  back = along.reversed().map(place => point(wood, place, lower))
  (there + back).join(" ")
}

// A line of the grain, which wanders a little from its level.
pub fn grain(wood: Stem, level: F64) -> Text {
  wavelength = F64(wood.length()) / 19.0
  places(wood, 0, wood.length())
    .map(place => point(wood, place, level + 0.05 * (F64(place) / wavelength + level * 9.0).sin()))
    .join(" ")
}

// A ragged patch of rot round a level, which narrows to nothing at the defect's two ends.
pub fn patch(wood: Stem, defect: Defect, level: F64, spread: F64) -> Text {
  along = places(wood, defect.from, defect.to)
  there = along.map(place => point(wood, place, level - spread * raggedness(defect, place, 0.0)))
  back = along.map(place => point(wood, place, level + spread * raggedness(defect, place, 2.0)))
  (there + back.reversed()).join(" ")
}

fn raggedness(defect: Defect, place: Place, phase: F64) -> F64 {
  swell(defect, place).sqrt() * (0.85 + 0.15 * (F64(place) / 3.0 + phase).sin())
}

fn places(wood: Stem, from: Place, to: Place) -> List<Place> {
  gap = max(1, min(wood.length() / points_per_trunk, (to - from) / 8))
  var found = List<Place>()
  for place in from..to by gap { found.push(place) }
  found.push(to)
  found
}

fn point(wood: Stem, place: Place, level: F64) -> Text {
  widest = wood.measurements.map(it => it.girth).max() else panic("a stem has measurements")
  radius = widest_radius * F64(wood.girth_at(place)) / F64(widest)
  "{place},{(heart(wood, place) + level * radius).to_fixed(1)}"
}

// The heart of the trunk arches over each bend.
fn heart(wood: Stem, place: Place) -> F64 {
  var arch = 0.0
  for defect in wood.defects {
    rise = match defect.kind {
      :slight_bend => 11.0
      :sharp_bend => 24.0
      :surface_rot | :heart_rot => continue
    }

    arch = max(arch, rise * swell(defect, place) * swell(defect, place))
  }

  height / 2.0 + 4.0 - arch
}

// This rises from 0 at the ends of a defect to 1 in its middle.
fn swell(defect: Defect, place: Place) -> F64 {
  if not (defect.from < place < defect.to) { return 0.0 }
  (pi * F64(place - defect.from) / F64(defect.to - defect.from)).sin()
}

// Puts each defect's label on the first row where it's clear of the others. A label is taken to be
// at least a sixth as wide as the trunk.
pub fn label_rows(wood: Stem) -> List<Int> {
  half_label = wood.length() / 12
  var placed = List<(Int, Int, Int)>()
  for defect in wood.defects {
    middle = (defect.from + defect.to) / 2
    (from, to) = (min(defect.from, middle - half_label), max(defect.to, middle + half_label))
    var row = 0
    while placed.any(other => other.0 == row and other.1 < to and from < other.2) { row += 1 }
    placed.push((row, from, to))
  }

  placed.map(it => it.0)
}
