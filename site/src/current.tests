test "warm water holds less oxygen" {
  expect solubility(15.0).is_near(7.93, 0.02)
  expect solubility(26.0).is_near(6.50, 0.02)
}

test "a current brings its share of what the water could hold" {
  current = Current { name: "Calm", toward: 90, speed: 2.5, temperature: 26.0, saturation: 80 }
  expect current.supply().is_near(5.20, 0.02)
  expect current.meters_a_second() == 0.025
  expect Current { ..current, temperature: 26.5 }.celsius() == 26.5
}

expect [0, 22, 23, 90, 225, 337, 338].map(b => compass_point(b))
  == ["N", "N", "NE", "E", "SW", "NW", "N"]
