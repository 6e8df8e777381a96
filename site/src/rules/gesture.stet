// What a press and a drag along the picture of a trunk do to it. Positions are centimetres from the
// butt, and a drag may take them off either end.
import ./proposal { CutStep }
import ./stem { Defect, DefectKind, Place }
import ./trunk { Trunk }

// A hand is never quite still, so a press has to move this far before it counts as a drag.
const tremor = 2.0

// A click marks this much of the trunk, where a drag would say how much.
const clicked_defect_length = 20

pub type Aim = move_cut(index: Size) | add_cut | mark(DefectKind)

pub data Gesture { aim: Aim, pointer: Int, start: F64, now: F64, is_drag: Bool = false }

pub fn Gesture.move_to(edit self, position: F64) {
  @now = position
  if (@now - @start).abs() >= tremor { @is_drag = true }
}

pub fn Gesture.apply(self, edit tree: Trunk, step: CutStep) {
  match @aim {
    :move_cut(index) => {
      cut = tree.cuts.get(index) else return

      // The mark keeps its distance from the pointer, so it doesn't jump if it's held by its edge.
      if @is_drag {
        tree.move_cut(index, snapped(F64(cut) + @now - @start, step), step: step)
      }
    }
    :add_cut => tree.add_cut(snapped(@now, step))
    :mark(kind) => {
      defect = @defect(kind, tree.wood.length()) else return
      tree.change_wood(wood => wood.mark(defect))
    }
  }
}

fn Gesture.defect(self, kind: DefectKind, length: Place) -> Defect? {
  reach = if @is_drag { 0 } else { clicked_defect_length / 2 }
  from = (snapped(min(@start, @now), 5) - reach).clamp(0, length)
  to = (snapped(max(@start, @now), 5) + reach).clamp(0, length)
  if from < to { Defect { kind, from, to } } else { none }
}

pub fn snapped(position: F64, step: CutStep) -> Int {
  (position / F64(step)).round().to_int_clamped(-10_000, 10_000) * step
}
