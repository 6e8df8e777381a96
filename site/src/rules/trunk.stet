// A trunk with its cut marks. However they're moved, the marks stay in order and on the wood.
import json { Json }
import ./stem { Place, Stem }

pub type Trunk { pub name: Text, pub readonly wood: Stem, pub readonly cuts: List<Place> }
  claim are_cuts_of(@cuts, @wood.length())

pub Trunk is Json

// Whether the cuts run upward, and lie strictly between the butt and `top`.
pub fn are_cuts_of(cuts: [Place], top: Int) -> Bool {
  every index, cut in cuts {
    0 < cut < top and every earlier in 0..index { cuts[earlier] < cut }
  }
}

pub fn Trunk.new(name: Str, take wood: Stem) -> Trunk { Trunk { name, wood, cuts: [] } }

// Cuts that a shorter trunk has no room for are dropped.
pub fn Trunk.change_wood(edit self, make_change: fn(edit Stem)) {
  claim every place in 1..@wood.length() { @cuts.has(place) == (old @cuts).has(place) }

  var wood = copy @wood
  make_change(edit wood)
  kept = @cuts.find_where(cut => cut >= wood.length()) else @cuts.size
  @cuts.truncate(kept)
  @wood = wood
}

// Whether a cut, or any part of a defect, would go if the trunk ended at `top`.
pub fn Trunk.is_marked_beyond(self, top: Place) -> Bool {
  @cuts.any(cut => cut >= top) or @wood.defects.any(defect => defect.to > top)
}

pub fn Trunk.set_cuts(edit self, take cuts: List<Place>) {
  proved require are_cuts_of(cuts, @wood.length())
  claim @cuts == cuts and @wood == old @wood

  @cuts = cuts
}

pub fn Trunk.can_cut(self, at: Int) -> Bool { 0 < at < @wood.length() and not @cuts.has(at) }

pub fn Trunk.add_cut(edit self, at: Int) {
  claim @wood == old @wood
  claim every place in 1..@wood.length() {
    @cuts.has(place) == (place == at or (old @cuts).has(place))
  }

  if not @can_cut(at) { return }
  index = @cuts.find_where(cut => cut > at) else @cuts.size
  @cuts.insert(index, at)
}

pub fn Trunk.remove_cut(edit self, index: Size) {
  claim @wood == old @wood
  claim @cuts == if index < old @cuts.size { (old @cuts).without(index) } else { old @cuts }

  if index < @cuts.size { _ = @cuts.remove(index) }
}

// The marks on each side of a cut, where the ends of the trunk count as marks.
pub fn Trunk.neighbours(self, index: Size) -> (Place, Place) {
  require index < @cuts.size
  claim result.0 < @cuts[index] < result.1 <= @wood.length()

  (if index == 0 { 0 } else { @cuts[index - 1] }, @cuts.get(index + 1) else @wood.length())
}

// The cut stops at the last multiple of `step` before it would meet a neighbour. If there's no such
// place on its way, it stays where it is.
pub fn Trunk.move_cut(edit self, index: Size, to: Int, step: Int = 1) {
  require 1 <= step <= 100
  claim @wood == old @wood and @cuts.size == old @cuts.size
  claim every other, cut in old @cuts { other == index or @cuts[other] == cut }

  // It goes just where it's sent, if that's a step between its neighbours.
  claim if index < @cuts.size and to % step == 0 {
    (lower, upper) = (old self).neighbours(index)
    if lower < to < upper { @cuts[index] == to }
  }

  // It never goes the other way, or farther than it's sent.
  claim if index < @cuts.size {
    before = (old @cuts)[index]
    min(before, to) <= @cuts[index] <= max(before, to)
  }

  if index >= @cuts.size { return }
  (below, above) = @neighbours(index)
  lowest = (below / step + 1) * step
  highest = (above - 1) / step * step
  if lowest > highest { return }
  (from, stop) = (@cuts[index], to.clamp(lowest, highest))
  if min(from, to) <= stop <= max(from, to) { @cuts[index] = stop }
}
