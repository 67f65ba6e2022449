// Finds the few swaps that deserve a full survey, within a budget of work. A quick guess ranks
// every swap, and the likeliest are then tried by the forecast.
import ./farm { Farm, Swap }
import ./forecast { Forecast }
import ./reading { to_milligrams, to_oxygen }
import ./setback { Shift, are_setbacks_allowed, is_allowed }
import ./strain { is_worthwhile, strain_after_shifts, strain_of_levels }

// How many of the forecast's best swaps get a full survey, before the search gives up.
const shortlist_size = 8

// The most legs of strips that are followed in a week to choose among the allowed swaps. That's
// enough for every swap among 25 cages, even if they're all in line with 8 currents.
const max_legs = 20_000_000
const small_farm = 25

// A larger farm has only this many weeks' worth of legs, however far it looks ahead.
const max_weeks_of_legs = 4

// The allowed swaps that help most by the forecast, with the best first.
pub fn shortlist(farm: Farm, made: [Swap], legs: Int = max_legs) -> List<Swap> {
  claim every swap in result { is_new(swap, made) }

  forecast = Forecast(farm)

  // These are rounded as the forecast of a swap is.
  now = strain_of_levels(forecast.levels_with_no_swap().map(it => to_milligrams(to_oxygen(it))))
  var tries_left = tries(forecast, legs)
  var found = List<(Swap, F64)>()
  for candidate in candidates(farm, forecast, made) {
    invariant every entry in found { is_new(entry.0, made) }

    if tries_left == 0 { break }

    weeks = forecast_weeks(forecast, candidate.i, candidate.j) else continue
    tries_left -= 1
    strain = strain_after_shifts(weeks)
    if is_worthwhile(now - strain) and weeks.all(shifts => is_allowed(shifts)) {
      found.push((candidate.swap, strain))
    }
  }

  found.sort_by(entry => entry.1)
  found.truncate(shortlist_size)
  found.map(entry => entry.0)
}

// How many allowed swaps there's time to forecast in every week.
fn tries(forecast: Forecast, legs: Int) -> Int {
  weeks = forecast.week_count()
  paid_weeks = if forecast.cages.size <= small_farm { weeks } else { min(weeks, max_weeks_of_legs) }
  legs * paid_weeks / (forecast.leg_count() * weeks)
}

// The forecast of a swap in each week, or none if some week shows that it doesn't count as a try.
fn forecast_weeks(forecast: Forecast, i: Size, j: Size) -> List<List<Shift>>? {
  for week in 0..forecast.week_count() {
    if not counts_as_a_try(forecast, forecast.suspects(week, i, j)) { return none }
  }

  var weeks = List<List<Shift>>()
  for week in 0..forecast.week_count() {
    shifts = forecast.after_swap(week, i, j)
    if not counts_as_a_try(forecast, shifts) { return none }
    weeks.push(shifts)
  }

  weeks
}

// A forbidden swap doesn't use up a try, so that it can't crowd out an allowed one. The exception
// is one that only lowers the farm's lowest, with no look-ahead. That decides how far the search of
// a large farm goes, and never what's allowed.
fn counts_as_a_try(forecast: Forecast, shifts: [Shift]) -> Bool {
  if forecast.week_count() == 1 { are_setbacks_allowed(shifts) } else { is_allowed(shifts) }
}

// `i` and `j` are the positions of the swap's cages in the forecast. By the quick guess, it leaves
// this strain, and is promising if that's worthwhile and the lowest figure doesn't fall.
data Candidate { swap: Swap, i: Size, j: Size, strain: F64, is_promising: Bool }

// Every swap whose stocks fit and haven't been moved yet, with the likeliest to help first.
fn candidates(farm: Farm, forecast: Forecast, made: [Swap]) -> List<Candidate> {
  proved require identical(forecast.cages, farm.cages())
  claim every candidate in result { is_new(candidate.swap, made) }

  moved = Set.of(made.flat_map(swap => [swap.first, swap.second]))
  now = forecast.levels_with_no_swap()
  (strain_now, lowest_now) = (strain_of_levels(now), now.min() else 0.0)
  var found = List<Candidate>()
  for j, second in forecast.cages {
    invariant every candidate in found { is_new(candidate.swap, made) }

    if moved.has(second.id) { continue }
    for i, first in forecast.cages[..j] {
      invariant every candidate in found { is_new(candidate.swap, made) }

      swap = Swap { first: first.id, second: second.id }
      if first.stock == second.stock or moved.has(first.id) or not farm.can_swap(swap) { continue }
      guess = forecast.guess_after_swap(i, j)
      strain = strain_of_levels(guess)
      is_promising = is_worthwhile(strain_now - strain) and guess.all(it => it >= lowest_now)
      found.push(Candidate { swap, i, j, strain, is_promising })
    }
  }

  found.sort_by(it => (not it.is_promising, it.strain))
  found
}

pub spec fn are_separate(a: Swap, b: Swap) -> Bool {
  a.first != b.first and a.first != b.second and a.second != b.first and a.second != b.second
}

pub spec fn is_new(swap: Swap, made: [Swap]) -> Bool {
  swap.first != swap.second and every earlier in made { are_separate(earlier, swap) }
}
