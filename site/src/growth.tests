test "a weight grows by the coefficient and the temperature, up to 5,000 g" {
  expect Growth {}.weight(480, 8) == 652
  expect Growth { coefficient: 0.5, temperature: 20.0 }.weight(480, 8) == 591
  expect Growth { coefficient: 2.0, temperature: 34.0 }.weight(1200, 16) == 5000
}

test "with a coefficient of 0, no weight changes" {
  for grams in 1..=5000 {
    expect Growth { coefficient: 0.0 }.weight(grams, 16) == grams
  }
}

test "a weight is the curve's, to the nearest gram" (growth: Growth, today: Grams, week: Week) {
  (coefficient, celsius) = ("{growth.coefficient}".to_float(), "{growth.temperature}".to_float())
  gain = (coefficient else panic("no number")) * (celsius else panic("no number")) * 7.0 * F64(week)
  curve = (F64(today).pow(1.0 / 3.0) + gain / 1000.0).pow(3.0)
  expect F64(growth.weight(today, week)).is_near(min(curve, 5000.0), 0.500001)
}

test "a stock is in the water through its harvest week, which counts down" {
  stock = Stock { fish: 9, mean_grams: 450, harvest: 4 }
  expect Growth {}.stock_in(stock, 0) == stock
  expect Growth {}.stock_in(stock, 4) == Stock { fish: 9, mean_grams: 528, harvest: 0 }
  expect Growth {}.stock_in(stock, 5) == Stock { fish: 0, mean_grams: 450 }
}

test "nothing grows in an empty cage" { expect Growth {}.stock_in(Stock {}, 16) == Stock {} }
