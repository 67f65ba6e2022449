// Suggests which stocks should swap places.
import ./farm { Farm, Swap, is_safe_restocking, moves_whole_stocks }
import ./forecast { Forecast }
import ./harmless { is_harmless_swap }
import ./judgment { Judgment, judge_swap }
import ./reading { to_milligrams, to_oxygen }
import ./setback { Shift, are_setbacks_allowed, is_allowed }
import ./step { Step }
import ./strain { is_worthwhile, strain_after_shifts, strain_in_surveys, strain_of_levels }
import ./survey { Surveyed }

// Moving fish stresses them and takes a crew's day, so only a few worthwhile swaps are suggested.
const max_swaps = 5

// How many of the forecast's best swaps get a full survey, before the search gives up.
const shortlist_size = 8

// The most legs of strips that are followed in a week to choose among the allowed swaps. That's
// enough for every swap among 25 cages, even if they're all in line with 8 currents.
const max_legs = 20_000_000
const small_farm = 25

// A larger farm has only this many weeks' worth of legs, however far it looks ahead.
const max_weeks_of_legs = 4

// `step` is a swap that follows those above it, and `alone` judges that swap with none of them
// made. That's none for the first.
pub data Suggestion { step: Step, alone: Judgment? }

// Returns swaps in the order to make them. No stock moves twice.
pub fn suggest_swaps(today: Surveyed) -> List<Suggestion> {
  spec farm = today.farm
  claim every it in result { is_safe_restocking(farm, it.step.after) }
  claim every i, it in result {
    spec before = if i == 0 { farm } else { result[i - 1].step.after }
    moves_whole_stocks(before, it.step.swap, it.step.after)
  }

  claim every i, it in result {
    it.step.swap.first != it.step.swap.second
      and every j in 0..i { are_separate(result[j].step.swap, it.step.swap) }
  }

  claim every i, it in result {
    is_harmless_swap(
      if i == 0 { farm } else { result[i - 1].step.after },
      it.step.swap,
      it.step.after,
    )
  }

  // A swap that's made alone keeps the same rules, against today's plan.
  claim every it in result {
    if it.alone is some(:worthwhile(alone)) {
      alone.swap == it.step.swap
        and moves_whole_stocks(farm, alone.swap, alone.after)
        and is_safe_restocking(farm, alone.after)
        and is_harmless_swap(farm, alone.swap, alone.after)
    }
  }

  // A later card that gives no warning is safe to make without those above it.
  claim every i, it in result {
    i == 0
      or it.alone is some(:worthwhile(_) | :harmful(_))
      or is_harmless_swap(farm, it.step.swap, swapped(farm, it.step.swap))
  }

  var found = List<Suggestion>()
  var latest = copy today
  while found.size < max_swaps {
    (step, after) = best_step(latest, found.map(it => it.step.swap)) else break

    // No swap above has moved these two stocks, so they fit today too.
    alone = if found.is_empty() {
      none
    } else {
      some(judge_swap(today, step.swap, survey_swapped(today.farm, step.swap)))
    }

    found.push(Suggestion { step, alone })
    latest = after
  }

  found
}

// Also returns the surveys after the step, which the next step begins from.
fn best_step(before: Surveyed, made: [Swap]) -> (Step, Surveyed)? {
  claim if result is some((step, after)) {
    identical(after.farm, step.after)
      and is_safe_restocking(before.farm, step.after)
      and moves_whole_stocks(before.farm, step.swap, step.after)
  }

  claim if result is some((step, _)) {
    is_new(step.swap, made) and is_harmless_swap(before.farm, step.swap, step.after)
  }

  if not is_worthwhile(strain_in_surveys(before.weeks)) { return none }
  for swap in shortlist(before.farm, made) {
    after = survey_swapped(before.farm, swap)
    if judge_swap(before, swap, after) is :worthwhile(step) { return (step, after) }
  }

  none
}

fn survey_swapped(farm: Farm, swap: Swap) -> Surveyed {
  require farm.can_swap(swap)
  claim identical(result.farm, swapped(farm, swap))
  claim is_safe_restocking(farm, result.farm) and moves_whole_stocks(farm, swap, result.farm)

  var after = copy farm
  _ = after.swap_stocks(swap)
  Surveyed(after)
}

// The allowed swaps that help most by the forecast, with the best first.
fn shortlist(farm: Farm, made: [Swap], legs: Int = max_legs) -> List<Swap> {
  claim every swap in result { is_new(swap, made) }

  forecast = Forecast(farm)

  // These are rounded as the forecast of a swap is.
  now = strain_of_levels(forecast.levels_with_no_swap().map(it => to_milligrams(to_oxygen(it))))
  var tries_left = tries(forecast, legs)
  var found = List<(Swap, F64)>()
  for candidate in candidates(farm, forecast, made) {
    invariant every entry in found { is_new(entry.0, made) }

    if tries_left == 0 { break }

    weeks = forecast_weeks(forecast, candidate.i, candidate.j) else continue
    tries_left -= 1
    strain = strain_after_shifts(weeks)
    if is_worthwhile(now - strain) and weeks.all(shifts => is_allowed(shifts)) {
      found.push((candidate.swap, strain))
    }
  }

  found.sort_by(entry => entry.1)
  found.truncate(shortlist_size)
  found.map(entry => entry.0)
}

// How many allowed swaps there's time to forecast in every week.
fn tries(forecast: Forecast, legs: Int) -> Int {
  weeks = forecast.week_count()
  paid_weeks = if forecast.cages.size <= small_farm { weeks } else { min(weeks, max_weeks_of_legs) }
  legs * paid_weeks / (forecast.leg_count() * weeks)
}

// The forecast of a swap in each week, or none if some week shows that it doesn't count as a try.
fn forecast_weeks(forecast: Forecast, i: Size, j: Size) -> List<List<Shift>>? {
  for week in 0..forecast.week_count() {
    if not counts_as_a_try(forecast, forecast.suspects(week, i, j)) { return none }
  }

  var weeks = List<List<Shift>>()
  for week in 0..forecast.week_count() {
    shifts = forecast.after_swap(week, i, j)
    if not counts_as_a_try(forecast, shifts) { return none }
    weeks.push(shifts)
  }

  weeks
}

// A forbidden swap doesn't use up a try, so that it can't crowd out an allowed one. The exception
// is one that only lowers the farm's lowest, with no look-ahead. That decides how far the search of
// a large farm goes, and never what's allowed.
fn counts_as_a_try(forecast: Forecast, shifts: [Shift]) -> Bool {
  if forecast.week_count() == 1 { are_setbacks_allowed(shifts) } else { is_allowed(shifts) }
}

// `i` and `j` are the positions of the swap's cages in the forecast. By the quick guess, it leaves
// this strain, and is promising if that's worthwhile and the lowest figure doesn't fall.
data Candidate { swap: Swap, i: Size, j: Size, strain: F64, is_promising: Bool }

// Every swap whose stocks fit and haven't been moved yet, with the likeliest to help first.
fn candidates(farm: Farm, forecast: Forecast, made: [Swap]) -> List<Candidate> {
  proved require identical(forecast.cages, farm.cages())
  claim every candidate in result { is_new(candidate.swap, made) }

  moved = Set.of(made.flat_map(swap => [swap.first, swap.second]))
  now = forecast.levels_with_no_swap()
  (strain_now, lowest_now) = (strain_of_levels(now), now.min() else 0.0)
  var found = List<Candidate>()
  for j, second in forecast.cages {
    invariant every candidate in found { is_new(candidate.swap, made) }

    if moved.has(second.id) { continue }
    for i, first in forecast.cages[..j] {
      invariant every candidate in found { is_new(candidate.swap, made) }

      swap = Swap { first: first.id, second: second.id }
      if first.stock == second.stock or moved.has(first.id) or not farm.can_swap(swap) { continue }
      guess = forecast.guess_after_swap(i, j)
      strain = strain_of_levels(guess)
      is_promising = is_worthwhile(strain_now - strain) and guess.all(it => it >= lowest_now)
      found.push(Candidate { swap, i, j, strain, is_promising })
    }
  }

  found.sort_by(it => (not it.is_promising, it.strain))
  found
}

spec fn swapped(farm: Farm, swap: Swap) -> Farm {
  var after = copy farm
  _ = after.swap_stocks(swap)
  after
}

spec fn are_separate(a: Swap, b: Swap) -> Bool {
  a.first != b.first and a.first != b.second and a.second != b.first and a.second != b.second
}

spec fn is_new(swap: Swap, made: [Swap]) -> Bool {
  swap.first != swap.second and every earlier in made { are_separate(earlier, swap) }
}
