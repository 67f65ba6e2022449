import ./current { Bearing, Current, Speed }
import ./farm { Mixing, Swap }
import ./fixtures { calm_sample, eastward, exchanged, growing_farm, mixed_farm, row_farm }
import ./grid { Net }
import ./reading { to_milligrams }
import ./setback { follow_stocks, is_allowed, are_setbacks_allowed }
import ./survey { rate_cages }

fn with_more_currents(take farm: Farm, bearings: [Bearing]) -> Farm {
  for toward in bearings[..min(6, bearings.size)] {
    farm.currents.push(Current { ..eastward, toward })
  }

  farm
}

// What becomes of each stock in a week, by a full survey, once the cages at i and j have swapped.
fn survey_after_swap(today: Farm, i: Size, j: Size, week: Week = 0) -> List<Shift> {
  farm = today.in_week(week)
  (first, second) = (farm.cages()[i].id, farm.cages()[j].id)
  after = exchanged(farm, [(first, second)])
  follow_stocks(week, rate_cages(farm), Swap { first, second }, rate_cages(after))
}

test "the forecast of each swap is what a full survey then finds" (
  pens: [(u8, u8, Net); 6],
  toward: Bearing,
  more_bearings: List<Bearing>,
  speed: Speed,
  mixing: Mixing,
) {
  var farm = with_more_currents(mixed_farm(pens, toward, mixing), more_bearings)
  farm.currents[0].speed = speed
  forecast = Forecast(farm)
  for j in 0..6 {
    for i in 0..=j {
      expect forecast.after_swap(0, i, j) == survey_after_swap(farm, i, j)
    }
  }
}

// These stocks are light enough that no strip runs dry, which is where the guess is exact.
test "the quick guess at each swap is what a full survey finds, while there's oxygen left" (
  pens: [(u8, u8, Net); 6],
  toward: Bearing,
  more_bearings: List<Bearing>,
  mixing: Mixing,
) {
  light = pens.map(pen => (pen.0 / 16, pen.1, pen.2))
  farm = with_more_currents(mixed_farm(light, toward, mixing), more_bearings)
  forecast = Forecast(farm)
  for j in 0..6 {
    for i in 0..=j {
      (guessed, surveyed) = (forecast.guess_after_swap(i, j), survey_after_swap(farm, i, j))
      expect guessed.size == surveyed.size
      for k, shift in surveyed { expect guessed[k].is_near(to_milligrams(shift.now), 0.0051) }
    }
  }
}

test "the forecast for water that runs dry is no oxygen, and never less" {
  expect Forecast(row_farm([2_000_000, 2_000_000, 1])).after_swap(0, 0, 1)[2].now == 0
}

// Whether each swap breaks a rule by its suspects, and whether it does by a full survey.
fn broken_by_each_swap(farm: Farm, rule: fn([Shift]) -> Bool) -> List<(Bool, Bool)> {
  forecast = Forecast(farm)
  var answers = List<(Bool, Bool)>()
  for j in 0..forecast.cages.size {
    for i in 0..j {
      answers.push((not rule(forecast.suspects(0, i, j)), not rule(survey_after_swap(farm, i, j))))
    }
  }

  answers
}

test "a swap's suspects never break a rule that the whole swap keeps" (
  pens: [(u8, u8, Net); 6],
  toward: Bearing,
  mixing: Mixing,
) {
  var farm = mixed_farm(pens, toward, mixing)
  farm.currents[0].speed = each(0.5, 2.0)
  expect not broken_by_each_swap(farm, are_setbacks_allowed).has((true, false))
  expect not broken_by_each_swap(farm, is_allowed).has((true, false))
}

test "on the sample farm, the suspects show every swap that endangers well fish, and no other" {
  answers = broken_by_each_swap(calm_sample(each(1.0, 1.5, 3.5)), are_setbacks_allowed)
  expect answers.has((true, true)) and answers.all(it => it.0 == it.1)
}

test "each week's forecast is what a survey of that week finds, and the guess is their least" (
  pens: [(u8, u8, Net); 6],
  harvests: [u8; 6],
  toward: Bearing,
  mixing: Mixing,
) {
  farm = growing_farm(mixed_farm(pens.map(it => (it.0 / 16, it.1, it.2)), toward, mixing), harvests)
  forecast = Forecast(farm)

  // A cage that swaps with itself changes nothing.
  expect forecast.levels_with_no_swap() == forecast.guess_after_swap(0, 0)
  for j in 0..6 {
    for i in 0..=j {
      weeks = List.filled_by(5, week => survey_after_swap(farm, i, j, week: week))
      for week, surveyed in weeks { expect forecast.after_swap(week, i, j) == surveyed }

      guessed = forecast.guess_after_swap(i, j)
      expect guessed.size == weeks[0].size
      for k, today in weeks[0] {
        figures = weeks.flat_map(week => week.filter(it => it.cage == today.cage).map(it => it.now))
        expect guessed[k].is_near(
          to_milligrams(figures.min() else panic("it's there today")),
          0.0051,
        )
      }
    }
  }
}
