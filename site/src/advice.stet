// Suggests which stocks should swap places.
import ./cage { CageId }
import ./farm { Farm, Swap, is_safe_restocking, moves_whole_stocks, swap_lasts }
import ./forecast { Forecast }
import ./harmless { all_are_spared, is_harmless_swap, swap_spares_all }
import ./reading { to_milligrams, to_oxygen }
import ./setback { Shift, are_setbacks_allowed, end_as, find_victim, follow_stocks, is_allowed }
import ./strain { is_worthwhile, strain_after_shifts, strain_in_surveys, strain_of_levels }
import ./survey { Surveyed, Verdict, are_surveys_of, rate, rate_cages, rate_weeks }

// Moving fish stresses them and takes a crew's day, so only a few worthwhile swaps are suggested.
const max_swaps = 5

// How many of the forecast's best swaps get a full survey, before the search gives up.
const shortlist_size = 8

// The most legs of strips that are followed in a week to choose among the allowed swaps. That's
// enough for every swap among 25 cages, even if they're all in line with 8 currents.
const max_legs = 20_000_000
const small_farm = 25

// A larger farm has only this many weeks' worth of legs, however far it looks ahead.
const max_weeks_of_legs = 4

// `after` is the farm once this swap and any before it have been made, and `weeks` has what this
// one does to each stock in each week.
pub type Step { pub readonly swap: Swap, pub readonly after: Farm, weeks: List<List<Shift>> }
  claim are_figures_of(@weeks, @after)

spec fn are_figures_of(weeks: [List<Shift>], farm: Farm) -> Bool {
  weeks.size == farm.growth.look_ahead + 1 and every week, shifts in weeks {
    farm.in_week(week) returns _
      and rate_cages(farm.in_week(week)) returns _
      and end_as(shifts, week, rate_cages(farm.in_week(week)))
  }
}

// The lowest stock after this swap, in the first week that it's so low.
pub fn Step.lowest(self) -> Shift? {
  // The plan that the swap leaves has this figure in this week.
  claim if result is some(lowest) {
    lowest.week <= @after.growth.look_ahead and any it in rate_cages(@after.in_week(lowest.week)) {
      it.has_fish() and it.oxygen() == lowest.now
    }
  }

  // None of its fish ever have less, or as little any sooner.
  claim every week in 0..=@after.growth.look_ahead {
    every it in rate_cages(@after.in_week(week)) {
      not it.has_fish()
        or (result is some(lowest)
          and (lowest.now < it.oxygen() or (lowest.now == it.oxygen() and lowest.week <= week)))
    }
  }

  @weeks.flat_map(shifts => shifts).min_by(it => (it.now, it.week))
}

pub fn Step.ever_short(self) -> Size {
  claim result == @after.cages().count(cage => is_ever_short(@after, cage.id))

  cages = @after.cages()
  proof count_same(cages, cage => @leaves_short(cage.id), cage => is_ever_short(@after, cage.id))
  cages.count(cage => @leaves_short(cage.id))
}

fn Step.leaves_short(self, id: CageId) -> Bool {
  claim result == is_ever_short(@after, id)

  @weeks.any(week => week.any(it => it.cage == id and rate(it.now) is :critical | :low))
}

spec fn is_ever_short(farm: Farm, id: CageId) -> Bool {
  any week in 0..=farm.growth.look_ahead {
    any it in rate_cages(farm.in_week(week)) { it.cage.id == id and it.is_at_risk() }
  }
}

// Each stock that this swap leaves newly Low, in the first week that it does.
pub fn Step.setbacks(self) -> List<Shift> {
  var found = List<Shift>()
  for shift in @weeks.flat_map(shifts => shifts) {
    if shift.is_setback() and not found.any(it => it.cage == shift.cage) { found.push(shift) }
  }

  found
}

// A swap that's forbidden is harmful, whether or not it would be worthwhile. Its victim is the
// stock that it harms most, in the first week that it breaks a rule.
pub type Judgment = worthwhile(Step) | not_worthwhile | harmful(victim: Shift)

// `step` is a swap that follows those above it, and `alone` judges that swap with none of them
// made. That's none for the first.
pub data Suggestion { step: Step, alone: Judgment? }

// Returns swaps in the order to make them. No stock moves twice.
pub fn suggest_swaps(today: Surveyed) -> List<Suggestion> {
  spec farm = today.farm
  claim every it in result { is_safe_restocking(farm, it.step.after) }
  claim every i, it in result {
    spec before = if i == 0 { farm } else { result[i - 1].step.after }
    moves_whole_stocks(before, it.step.swap, it.step.after)
  }

  claim every i, it in result {
    it.step.swap.first != it.step.swap.second
      and every j in 0..i { are_separate(result[j].step.swap, it.step.swap) }
  }

  claim every i, it in result {
    is_harmless_swap(
      if i == 0 { farm } else { result[i - 1].step.after },
      it.step.swap,
      it.step.after,
    )
  }

  // A swap that's made alone keeps the same rules, against today's plan.
  claim every it in result {
    if it.alone is some(:worthwhile(alone)) {
      alone.swap == it.step.swap
        and moves_whole_stocks(farm, alone.swap, alone.after)
        and is_safe_restocking(farm, alone.after)
        and is_harmless_swap(farm, alone.swap, alone.after)
    }
  }

  // A later card that gives no warning is safe to make without those above it.
  claim every i, it in result {
    i == 0
      or it.alone is some(:worthwhile(_) | :harmful(_))
      or is_harmless_swap(farm, it.step.swap, swapped(farm, it.step.swap))
  }

  var found = List<Suggestion>()
  var surveys = copy today.weeks
  while found.size < max_swaps {
    latest = found.last()?.step.after else today.farm
    (step, outcome) = best_step(latest, surveys, found.map(it => it.step.swap)) else break

    // No swap above has moved these two stocks, so they fit today too.
    alone = if found.is_empty() {
      none
    } else {
      some(try_swap(today.farm, today.weeks, step.swap).0)
    }

    found.push(Suggestion { step, alone })
    surveys = outcome
  }

  found
}

// Also returns the surveys of the farm after the step, which the next step begins from.
fn best_step(farm: Farm, surveys: [List<Verdict>], made: [Swap]) -> (Step, List<List<Verdict>>)? {
  proved require are_surveys_of(surveys, farm)
  claim if result is some((step, outcome)) {
    is_safe_restocking(farm, step.after)
      and moves_whole_stocks(farm, step.swap, step.after)
      and are_surveys_of(outcome, step.after)
  }

  claim if result is some((step, _)) {
    is_new(step.swap, made) and is_harmless_swap(farm, step.swap, step.after)
  }

  if not is_worthwhile(strain_in_surveys(surveys)) { return none }
  for swap in shortlist(farm, made) {
    (judgment, outcome) = try_swap(farm, surveys, swap)
    if judgment is :worthwhile(step) { return (step, outcome) }
  }

  none
}

// Makes a swap, and judges it. Also returns the surveys of every week after it.
fn try_swap(farm: Farm, surveys: [List<Verdict>], swap: Swap) -> (Judgment, List<List<Verdict>>) {
  require farm.can_swap(swap)
  proved require are_surveys_of(surveys, farm)
  claim if result.0 is :worthwhile(step) {
    step.swap == swap
      and is_safe_restocking(farm, step.after)
      and moves_whole_stocks(farm, swap, step.after)
      and is_harmless_swap(farm, swap, step.after)
      and are_surveys_of(result.1, step.after)
  }

  claim if result.0 is :not_worthwhile { is_harmless_swap(farm, swap, swapped(farm, swap)) }

  var after = copy farm
  _ = after.swap_stocks(swap)
  outcome = rate_weeks(after)
  weeks = check_weeks(farm, surveys, swap, after, outcome) catch victim {
    return (:harmful(victim), outcome)
  }

  relief = strain_in_surveys(surveys) - strain_after_shifts(weeks)
  if not is_worthwhile(relief) { return (:not_worthwhile, outcome) }
  (:worthwhile(Step { swap, after, weeks }), outcome)
}

// What a swap does to each stock in each week. Fails at the first week that forbids it.
fn check_weeks(
  farm: Farm,
  surveys: [List<Verdict>],
  swap: Swap,
  after: Farm,
  outcome: [List<Verdict>],
) -> List<List<Shift>> {
  proved require moves_whole_stocks(farm, swap, after)
  proved require are_surveys_of(surveys, farm) and are_surveys_of(outcome, after)
  claim if succeeds {
    is_harmless_swap(farm, swap, after) and are_figures_of(result, after)
  }

  var weeks = List<List<Shift>>()
  for week, before in surveys {
    // Each week is a pair of farms that differ by this swap, so the rules for one day apply to it.
    invariant every done in 0..week {
      swap_spares_all(farm.in_week(done), swap, after.in_week(done))
    }

    shifts = follow_stocks(week, before, swap, outcome[week])
    if find_victim(shifts) is some(victim) { fail victim }
    proof swap_lasts(farm, swap, after, week)
    proof all_are_spared(week, farm.in_week(week), swap, after.in_week(week))
    weeks.push(shifts)
  }

  weeks
}

// The allowed swaps that help most by the forecast, with the best first.
fn shortlist(farm: Farm, made: [Swap], legs: Int = max_legs) -> List<Swap> {
  claim every swap in result { is_new(swap, made) }

  forecast = Forecast(farm)

  // These are rounded as the forecast of a swap is.
  now = strain_of_levels(forecast.levels_with_no_swap().map(it => to_milligrams(to_oxygen(it))))
  var tries_left = tries(forecast, legs)
  var found = List<(Swap, F64)>()
  for candidate in candidates(farm, forecast, made) {
    invariant every entry in found { is_new(entry.0, made) }

    if tries_left == 0 { break }

    weeks = forecast_weeks(forecast, candidate.i, candidate.j) else continue
    tries_left -= 1
    strain = strain_after_shifts(weeks)
    if is_worthwhile(now - strain) and weeks.all(shifts => is_allowed(shifts)) {
      found.push((candidate.swap, strain))
    }
  }

  found.sort_by(entry => entry.1)
  found.truncate(shortlist_size)
  found.map(entry => entry.0)
}

// How many allowed swaps there's time to forecast in every week.
fn tries(forecast: Forecast, legs: Int) -> Int {
  weeks = forecast.week_count()
  paid_weeks = if forecast.cages.size <= small_farm { weeks } else { min(weeks, max_weeks_of_legs) }
  legs * paid_weeks / (forecast.leg_count() * weeks)
}

// The forecast of a swap in each week, or none if some week shows that it doesn't count as a try.
fn forecast_weeks(forecast: Forecast, i: Size, j: Size) -> List<List<Shift>>? {
  for week in 0..forecast.week_count() {
    if not counts_as_a_try(forecast, forecast.suspects(week, i, j)) { return none }
  }

  var weeks = List<List<Shift>>()
  for week in 0..forecast.week_count() {
    shifts = forecast.after_swap(week, i, j)
    if not counts_as_a_try(forecast, shifts) { return none }
    weeks.push(shifts)
  }

  weeks
}

// A forbidden swap doesn't use up a try, so that it can't crowd out an allowed one. The exception
// is one that only lowers the farm's lowest, with no look-ahead. That decides how far the search of
// a large farm goes, and never what's allowed.
fn counts_as_a_try(forecast: Forecast, shifts: [Shift]) -> Bool {
  if forecast.week_count() == 1 { are_setbacks_allowed(shifts) } else { is_allowed(shifts) }
}

// `i` and `j` are the positions of the swap's cages in the forecast. By the quick guess, it leaves
// this strain, and is promising if that's worthwhile and the lowest figure doesn't fall.
data Candidate { swap: Swap, i: Size, j: Size, strain: F64, is_promising: Bool }

// Every swap whose stocks fit and haven't been moved yet, with the likeliest to help first.
fn candidates(farm: Farm, forecast: Forecast, made: [Swap]) -> List<Candidate> {
  proved require identical(forecast.cages, farm.cages())
  claim every candidate in result { is_new(candidate.swap, made) }

  moved = Set.of(made.flat_map(swap => [swap.first, swap.second]))
  now = forecast.levels_with_no_swap()
  (strain_now, lowest_now) = (strain_of_levels(now), now.min() else 0.0)
  var found = List<Candidate>()
  for j, second in forecast.cages {
    invariant every candidate in found { is_new(candidate.swap, made) }

    if moved.has(second.id) { continue }
    for i, first in forecast.cages[..j] {
      invariant every candidate in found { is_new(candidate.swap, made) }

      swap = Swap { first: first.id, second: second.id }
      if first.stock == second.stock or moved.has(first.id) or not farm.can_swap(swap) { continue }
      guess = forecast.guess_after_swap(i, j)
      strain = strain_of_levels(guess)
      is_promising = is_worthwhile(strain_now - strain) and guess.all(it => it >= lowest_now)
      found.push(Candidate { swap, i, j, strain, is_promising })
    }
  }

  found.sort_by(it => (not it.is_promising, it.strain))
  found
}

spec fn swapped(farm: Farm, swap: Swap) -> Farm {
  var after = copy farm
  _ = after.swap_stocks(swap)
  after
}

spec fn are_separate(a: Swap, b: Swap) -> Bool {
  a.first != b.first and a.first != b.second and a.second != b.first and a.second != b.second
}

spec fn is_new(swap: Swap, made: [Swap]) -> Bool {
  swap.first != swap.second and every earlier in made { are_separate(earlier, swap) }
}
