import ./fixtures { sawn_at }

test "cuts are kept in order, and never twice or off the wood" {
  var trunk = sawn_at([])
  for place in [400, 200, 400, 0, 600, 900, -5] { trunk.add_cut(place) }
  expect trunk.cuts == [200, 400]
}

test "a cut that's moved too far stops a step short of its neighbour" {
  var trunk = sawn_at([203, 300, 400])
  trunk.move_cut(1, 0, step: 10)
  expect trunk.cuts == [203, 210, 400]
  trunk.move_cut(1, 900, step: 10)
  expect trunk.cuts == [203, 390, 400]
  trunk.move_cut(0, -50)
  trunk.move_cut(2, 900)
  expect trunk.cuts == [1, 390, 599]
}

test "a cut with no step between its neighbours stays put" {
  var trunk = sawn_at([201, 203, 205])
  trunk.move_cut(1, 300, step: 10)
  expect trunk.cuts == [201, 203, 205]
}

test "shortening a trunk drops the cuts that no longer fit" {
  var trunk = sawn_at([200, 400, 500])
  trunk.change_wood(wood => wood.move_measurement(1, 400))
  expect trunk.cuts == [200]
}

test "a saved trunk with a cut beyond its top isn't read" {
  saved = json.encode(sawn_at([555]))
  expect json.try_decode<Trunk>(saved) == sawn_at([555])
  expect json.try_decode<Trunk>(saved.replace("555", "655")) is none
}
