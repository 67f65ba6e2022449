const three_tonnes = Stock { fish: 10_000, mean_grams: 300 }

expect three_tonnes.breath(20.0).is_near(630_000.0, 0.01)
expect three_tonnes.breath(30.0).is_near(1_260_000.0, 0.01)
expect Stock {}.breath(30.0) == 0.0

test "fish that are 32 times lighter breathe twice as much for their weight" {
  fry = Stock { fish: 32_000, mean_grams: 10 }
  grown = Stock { fish: 1000, mean_grams: 320 }
  expect fry.breath(24.0).is_near(2.0 * grown.breath(24.0), 0.01)
}
