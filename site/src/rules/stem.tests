fn tapered() -> Stem {
  var stem = Stem(600, 1200, 600)
  stem.measure(Measurement { at: 200, girth: 900 })
  stem
}

fn places(stem: Stem) -> List<Int> { stem.measurements.map(it => Int(it.at)) }

test "girth tapers evenly between the two nearest measurements" {
  stem = tapered()
  expect stem.girth_at(0) == 1200
  expect stem.girth_at(50) == 1125
  expect stem.girth_at(200) == 900
  expect stem.girth_at(201) == 899
  expect stem.girth_at(500) == 675
  expect stem.girth_at(600) == 600
}

test "measuring a place again replaces its girth" {
  var stem = tapered()
  stem.measure(Measurement { at: 200, girth: 1000 })
  expect places(stem) == [0, 200, 600]
  expect stem.girth_at(200) == 1000
}

test "a measurement beyond the top makes the trunk longer" {
  var stem = tapered()
  stem.measure(Measurement { at: 750, girth: 500 })
  expect stem.length() == 750
}

test "the ends can't be forgotten, and a measurement can't pass its neighbour" {
  var stem = tapered()
  stem.forget_measurement(0)
  stem.forget_measurement(2)
  stem.move_measurement(0, 10)
  stem.move_measurement(1, 600)
  stem.move_measurement(2, 200)
  expect stem == tapered()
  stem.forget_measurement(1)
  expect places(stem) == [0, 600]
}

test "shortening a trunk clips its defects" {
  var stem = tapered()
  stem.mark(Defect { kind: :heart_rot, from: 300, to: 500 })
  stem.mark(Defect { kind: :sharp_bend, from: 400, to: 600 })
  stem.move_measurement(2, 400)
  expect stem.defects == [Defect { kind: :heart_rot, from: 300, to: 400 }]
}

test "a defect that's marked twice is kept once" {
  var stem = tapered()
  for _ in 0..2 { stem.mark(Defect { kind: :heart_rot, from: 0, to: 50 }) }
  expect stem.defects.size == 1
}
