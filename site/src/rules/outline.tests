import ./fixtures { plain_stem }

test "a strip narrows with the girth" {
  corners = strip(plain_stem(), 0, 600).split(' ').list()
  expect ["0,34.0", "600,59.0", "600,109.0", "0,134.0"].all(corner => corners.has(corner))
}

test "the trunk arches over a bend, and nowhere else" {
  var wood = plain_stem()
  wood.mark(Defect { kind: :sharp_bend, from: 200, to: 300 })
  wood.mark(Defect { kind: :heart_rot, from: 400, to: 500 })
  expect [200, 250, 450].map(place => heart(wood, place)) == [84.0, 60.0, 84.0]
}

test "labels that would collide go on different rows" {
  var wood = plain_stem()
  for from in [100, 130, 400] { wood.mark(Defect { kind: :heart_rot, from, to: from + 10 }) }
  expect label_rows(wood) == [0, 1, 0]
}
