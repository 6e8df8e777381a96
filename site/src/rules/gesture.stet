// What a press and a drag along the picture of a trunk do to it.
import ./proposal { CutStep }
import ./stem { Defect, DefectKind, Place }
import ./trunk { Trunk }

// A hand is never quite still, so a press that strays fewer pixels than this is a still one.
const tremor = 5.0

// A click marks this much of the trunk, where a drag would say how much.
const clicked_defect_length = 20

pub type Aim = move_cut(index: Size) | add_cut | mark(DefectKind)

// Where a pointer is. `along` is in centimetres from the butt, and may be off either end. The other
// two are in pixels.
pub data Spot { along: F64, x: F64, y: F64 }

// The way that a press sets off decides what it is, until it's let go.
pub type Motion = still | drag | scroll

// `now` stays at `start` unless it's a drag.
pub data Gesture {
  aim: Aim,
  pointer: Int,
  is_finger: Bool,
  start: Spot,
  now: Spot,
  motion: Motion = :still,
}

pub fn Gesture.move_to(edit self, spot: Spot) {
  if @motion == :still { @motion = @set_off_to(spot) }
  if @motion == :drag { @now = spot }
}

// A mouse scrolls nothing, and only its sideways movement means anything on a trunk.
fn Gesture.set_off_to(self, spot: Spot) -> Motion {
  (sideways, upright) = ((spot.x - @start.x).abs(), (spot.y - @start.y).abs())
  if sideways.hypot(upright) < tremor { return :still }
  if @is_finger and upright > sideways { return :scroll }
  if @is_finger or sideways >= tremor { :drag } else { :still }
}

// Whether the trunk mustn't scroll sideways under this finger. Only one on bare wood may scroll it.
pub fn Gesture.locks_sideways(self) -> Bool {
  @is_finger and (@aim != :add_cut or @motion == :scroll)
}

pub fn Gesture.apply(self, edit tree: Trunk, step: CutStep) {
  // A cut never moves against her drag, and only the one that she holds moves at all.
  claim if @aim is :move_cut(held) {
    tree.wood == old tree.wood
      and tree.cuts.size == old tree.cuts.size
      and every index, before in old tree.cuts {
        after = tree.cuts[index]
        is_dragged = index == held and @motion == :drag
        (after <= before or (is_dragged and @now.along > @start.along))
          and (after >= before or (is_dragged and @now.along < @start.along))
      }
  }

  // It does go to the nearest step, if that lies her way and short of the next mark.
  claim if @aim is :move_cut(held) and held < tree.cuts.size and @motion == :drag {
    (before, (below, above)) = ((old tree.cuts)[held], (old tree).neighbours(held))
    nearest = snapped(F64(before) + @now.along - @start.along, step)
    if (@now.along > @start.along and before < nearest < above)
        or (@now.along < @start.along and below < nearest < before) {
      tree.cuts[held] == nearest
    }
  }

  if @motion == :scroll { return }
  match @aim {
    :move_cut(index) => {
      cut = tree.cuts.get(index) else return

      // The mark keeps its distance from the pointer, so it doesn't jump if it's held by its edge.
      to = snapped(F64(cut) + @now.along - @start.along, step)
      is_her_way = if to > cut { @now.along > @start.along } else { @now.along < @start.along }
      if @motion == :drag and is_her_way { tree.move_cut(index, to, step: step) }
    }
    :add_cut => tree.add_cut(snapped(@now.along, step))
    :mark(kind) => {
      defect = @defect(kind, tree.wood.length()) else return
      tree.change_wood(wood => wood.mark(defect))
    }
  }
}

fn Gesture.defect(self, kind: DefectKind, length: Place) -> Defect? {
  reach = if @motion == :drag { 0 } else { clicked_defect_length / 2 }
  from = (snapped(min(@start.along, @now.along), 5) - reach).clamp(0, length)
  to = (snapped(max(@start.along, @now.along), 5) + reach).clamp(0, length)
  if from < to { Defect { kind, from, to } } else { none }
}

pub fn snapped(position: F64, step: CutStep) -> Int {
  (position / F64(step)).round().to_int_clamped(-10_000, 10_000) * step
}
