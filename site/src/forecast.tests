import ./current { Bearing, Current }
import ./farm { Mixing, Swap }
import ./fixtures { eastward, mixed_farm, row_farm }
import ./grid { Net }
import ./reading { to_milligrams }
import ./survey { rate_cages }

// These stocks are light enough that no strip runs dry, which is where the forecast is exact.
test "the forecast of each swap is what a full survey then finds" (
  pens: [(u8, u8, Net); 6],
  toward: Bearing,
  more_bearings: List<Bearing>,
  mixing: Mixing,
) {
  var farm = mixed_farm(pens.map(pen => (pen.0 / 16, pen.1, pen.2)), toward, mixing)
  for bearing in more_bearings[..min(6, more_bearings.size)] {
    farm.currents.push(Current { ..eastward, toward: bearing })
  }

  forecast = Forecast(farm)
  for j, second in forecast.cages {
    for i, first in forecast.cages[..=j] {
      var swapped = copy farm
      expect swapped.swap_stocks(Swap { first: first.id, second: second.id })
      surveyed = rate_cages(swapped).filter(verdict => verdict.has_fish())
      guessed = forecast.after_swap(i, j)
      expect guessed.size == surveyed.size
      for k, verdict in surveyed {
        expect guessed[k].is_near(to_milligrams(verdict.oxygen()), 0.0051)
      }
    }
  }
}

test "the forecast for water that runs dry is no oxygen, and never less" {
  expect Forecast(row_farm([2_000_000, 2_000_000, 1])).after_swap(0, 1)[2] == 0.0
}
