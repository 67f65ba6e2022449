import ./fixtures {
  a, b, calm_sample, eastward, exchanged, pen_of, row_farm, row_of_three, steps_for,
}
import ./mooring { Lease, Mooring }
import ./swap_model { endangers }

test "every swap is tried among 25 cages, even if they're all in line with 8 currents" {
  var farm = row_farm([])
  farm.set_lease(Lease { width: 800, height: 200 })
  farm.currents = List.filled(8, eastward)
  farm.growth.look_ahead = each(0, 16)
  for i, letter in ['A', 'B', 'C', 'D', 'E'] {
    farm.moor(letter, Mooring { ..row_of_three, east: 75 + 150 * i, columns: 5 })
  }

  for i, cage in farm.cages() { farm.set_pen(cage.id, pen_of(1000 * i)) }

  forecast = Forecast(farm)
  expect candidates(farm, forecast, []).size == 25 * 24 / 2 <= tries(forecast, max_legs)
}

// The search has time for just one swap here, as it has for only a few on a large farm.
test "forbidden swaps don't crowd out an allowed one, however likely they look" {
  steps = steps_for(calm_sample(1.5))
  (before, made) = (steps[3].after, steps[..4].map(step => step.swap))
  forecast = Forecast(before)
  likeliest = candidates(before, forecast, made)[0].swap
  after = exchanged(before, [(likeliest.first, likeliest.second)])
  expect before.can_swap(likeliest) and endangers(before, likeliest, after)
  expect shortlist(before, made, legs: forecast.leg_count()) == [Swap { first: a(6), second: b(7) }]
}

// A3 ⇄ A6 leaves no stock newly Low or Critical, but takes the lowest from 3.02 to 3.01.
test "a swap that only lowers the lowest is never listed, but uses a try if there's no look-ahead" {
  weeks = each(0, 1)
  farm = calm_sample(2.0, saturation: 80, toward: 105, weeks: weeks)
  expect (forecast_weeks(Forecast(farm), 2, 5) is not none) == (weeks == 0)
  expect not shortlist(farm, []).has(Swap { first: a(3), second: a(6) })
}
