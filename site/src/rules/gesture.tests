import ./fixtures { sawn_at }

// Here a centimetre is a pixel.
fn spot(along: F64, y: F64 = 0.0) -> Spot { Spot { along, x: along, y } }

// Presses at the first position and drags through the rest, on a trunk that's cut at 2.03 m.
fn after(aim: Aim, path: [F64]) -> Trunk {
  var tree = sawn_at([203])
  var held = Gesture { aim, pointer: 1, is_finger: false, start: spot(path[0]), now: spot(path[0]) }
  for position in path { held.move_to(spot(position)) }
  held.apply(edit tree, 10)
  tree
}

test "a cut that's only pressed stays between the steps" {
  expect after(:move_cut(0), [210.0, 211.0]).cuts == [203]
}

test "a dragged cut goes as far as the pointer does, to the nearest step" {
  expect after(:move_cut(0), [213.0, 311.0]).cuts == [300]
  expect after(:move_cut(0), [213.0, 9000.0]).cuts == [590]
}

test "a new cut lands where it's let go, unless that's off the wood" {
  expect after(:add_cut, [100.0, 396.0]).cuts == [203, 400]
  expect after(:add_cut, [100.0, -40.0]).cuts == [203]
}

test "a defect can be dragged out in either direction, or made by a click" {
  expect after(:mark(:heart_rot), [122.0, -30.0]).wood.defects
    == [Defect { kind: :heart_rot, from: 0, to: 120 }]
  expect after(:mark(:sharp_bend), [301.0]).wood.defects
    == [Defect { kind: :sharp_bend, from: 290, to: 310 }]
  expect after(:mark(:sharp_bend), [300.0, 400.0, 300.0]).wood.defects.is_empty()
}

fn motion_after(is_finger: Bool, path: [(F64, F64)]) -> Motion {
  var held = Gesture { aim: :add_cut, pointer: 1, is_finger, start: spot(0.0), now: spot(0.0) }
  for (x, y) in path { held.move_to(spot(x, y: y)) }
  held.motion
}

test motion_after {
  true, [(4.9, 0.0), (0.0, -4.9), (3.0, 3.9)] => :still
  true, [(-5.0, 0.0), (0.0, 90.0)]            => :drag
  true, [(4.0, 4.0)]                          => :drag
  true, [(3.0, -4.0), (90.0, 0.0)]            => :scroll
  false, [(4.9, 0.0), (0.0, 90.0)]            => :still
  false, [(5.0, 90.0), (0.0, 0.0)]            => :drag
}

test "a dragged cut goes to the nearest step, or stays put if that lies the other way" {
  for step in [1, 5, 10, 25, 50] {
    for cut in 180..=230 {
      for shift in -60..=60 {
        var tree = sawn_at([cut])
        (start, now) = (spot(100.0), spot(F64(100 + shift)))
        held = Gesture {
          aim: :move_cut(0),
          pointer: 1,
          is_finger: false,
          start,
          now,
          motion: :drag,
        }

        held.apply(edit tree, step)
        nearest = (2 * (cut + shift) + step) / (2 * step) * step
        expect tree.cuts[0] == if (nearest - cut) * shift > 0 { nearest } else { cut }
      }
    }
  }
}
