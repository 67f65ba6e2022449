import ./current { Bearing }
import ./farm { Mixing, Swap }
import ./fixtures { mixed_farm }
import ./grid { Net }
import ./reading { to_milligrams }
import ./survey { rate_cages }

// These stocks are light enough that no strip runs dry, which is where the forecast is exact.
test "the forecast of each swap is what a full survey then finds" (
  pens: [(u8, u8, Net); 6],
  toward: Bearing,
  mixing: Mixing,
) {
  farm = mixed_farm(pens.map(pen => (pen.0 / 16, pen.1, pen.2)), toward, mixing)
  forecast = Forecast(farm)
  for j, second in forecast.cages {
    for i, first in forecast.cages[..=j] {
      var swapped = copy farm
      expect swapped.swap_stocks(Swap { first: first.id, second: second.id })
      surveyed = rate_cages(swapped).filter(verdict => verdict.has_fish())
      guessed = forecast.after_swap(i, j)
      expect guessed.size == surveyed.size
      for k, verdict in surveyed {
        expect guessed[k].is_near(to_milligrams(verdict.oxygen()), 0.0051)
      }
    }
  }
}
