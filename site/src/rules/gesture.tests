import ./fixtures { plain_stem }

// Presses at the first position and drags through the rest, on a trunk that's cut at 2.03 m.
fn after(aim: Aim, path: [F64]) -> Trunk {
  var tree = Trunk("Test", plain_stem())
  tree.add_cut(203)
  var held = Gesture { aim, pointer: 1, start: path[0], now: path[0] }
  for position in path { held.move_to(position) }
  held.apply(edit tree, 10)
  tree
}

test "a cut that's only pressed stays between the steps" {
  expect after(:move_cut(0), [210.0, 211.0]).cuts == [203]
}

test "a dragged cut goes as far as the pointer does, to the nearest step" {
  expect after(:move_cut(0), [213.0, 311.0]).cuts == [300]
  expect after(:move_cut(0), [213.0, 9000.0]).cuts == [590]
}

test "a new cut lands where it's let go, unless that's off the wood" {
  expect after(:add_cut, [100.0, 396.0]).cuts == [203, 400]
  expect after(:add_cut, [100.0, -40.0]).cuts == [203]
}

test "a defect can be dragged out in either direction, or made by a click" {
  expect after(:mark(:heart_rot), [122.0, -30.0]).wood.defects
    == [Defect { kind: :heart_rot, from: 0, to: 120 }]
  expect after(:mark(:sharp_bend), [301.0]).wood.defects
    == [Defect { kind: :sharp_bend, from: 290, to: 310 }]
  expect after(:mark(:sharp_bend), [300.0, 400.0, 300.0]).wood.defects.is_empty()
}
