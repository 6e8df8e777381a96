const down_to_ten = Rounding { step: 10 }
const nearest_ten = Rounding { direction: :nearest, step: 10 }

expect [199, 200, 209].map(it => down_to_ten.apply(it)) == [190, 200, 200]
expect [194, 195, 204, 205].map(it => nearest_ten.apply(it)) == [190, 200, 200, 210]

test "a girth of 94 cm is 29.9 cm across, which each table rounds its own way" {
  expect Scaling {}.paid_diameter(940) == 29
  expect Scaling { diameter: Rounding { direction: :nearest, step: 1 } }.paid_diameter(940) == 30
  expect Scaling { diameter: Rounding { step: 5 } }.paid_diameter(940) == 25
}

test "bark comes off before the rounding, and never leaves less than nothing" {
  expect Scaling { bark: 2, diameter: Rounding { step: 2 } }.paid_diameter(940) == 26
  expect Scaling { bark: 10 }.paid_diameter(100) == 0
}

test "every girth gives the same diameter as dividing by pi" {
  for girth in 100..=10_000 {
    across = F64(girth) / 31.41592653589793
    expect F64(Scaling {}.paid_diameter(girth)) == across.floor()
    to_nearest = Scaling { diameter: Rounding { direction: :nearest, step: 1 } }
    expect F64(to_nearest.paid_diameter(girth)) == across.round()
  }
}

test "a mean is rounded by the rule for diameters, and loses no more bark" {
  expect Scaling { bark: 2 }.paid_mean(55, 46) == 50
  expect Scaling { diameter: Rounding { direction: :nearest, step: 1 } }.paid_mean(55, 46) == 51
  expect Scaling { diameter: down_to_ten }.paid_mean(50, 40) == 40
  expect Scaling { diameter: nearest_ten }.paid_mean(50, 40) == 50
}

test "2.5 m at 30 cm is 0.176715 m³, which each table rounds its own way" {
  expect Scaling { volume: Rounding { step: 1 } }.paid_volume(30, 250) == 1767
  expect Scaling {}.paid_volume(30, 250) == 1760
  to_hundredths = Scaling { volume: Rounding { direction: :nearest, step: 100 } }
  expect to_hundredths.paid_volume(30, 250) == 1800
}

test "a large log shows the last digit of 0.7854" {
  expect Scaling { volume: Rounding { step: 1 } }.paid_volume(100, 400) == 31_416
}
