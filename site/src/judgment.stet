// Judges one swap, by full surveys of every week before it and after it.
import ./farm { Swap, moves_whole_stocks, swap_lasts }
import ./harmless { all_are_spared, is_harmless_swap, swap_spares_all }
import ./setback { Shift, find_victim, follow_stocks }
import ./step { Step, are_figures_of }
import ./strain { is_worthwhile, strain_after_shifts, strain_in_surveys }
import ./survey { Surveyed }

// A swap that's forbidden is harmful, whether or not it would be worthwhile. Its victim is the
// stock that it harms most, in the first week that it breaks a rule.
pub type Judgment = worthwhile(Step) | not_worthwhile | harmful(victim: Shift)

pub fn judge_swap(before: Surveyed, swap: Swap, after: Surveyed) -> Judgment {
  proved require moves_whole_stocks(before.farm, swap, after.farm)
  claim result is :harmful(_) or is_harmless_swap(before.farm, swap, after.farm)
  claim if result is :worthwhile(step) { step.swap == swap and identical(step.after, after.farm) }

  weeks = check_weeks(before, swap, after) catch victim { return :harmful(victim) }
  relief = strain_in_surveys(before.weeks) - strain_after_shifts(weeks)
  if is_worthwhile(relief) { :worthwhile(Step(swap, after.farm, weeks)) } else { :not_worthwhile }
}

// What a swap does to each stock in each week. Fails with its victim, in the first week that
// forbids it.
fn check_weeks(before: Surveyed, swap: Swap, after: Surveyed) -> List<List<Shift>> {
  proved require moves_whole_stocks(before.farm, swap, after.farm)
  claim if succeeds {
    is_harmless_swap(before.farm, swap, after.farm) and are_figures_of(result, after.farm)
  }

  var weeks = List<List<Shift>>()
  for week, survey in before.weeks {
    // Each week is a pair of farms that differ by this swap, so the rules for one day apply to it.
    invariant every done in 0..week {
      swap_spares_all(before.farm.in_week(done), swap, after.farm.in_week(done))
    }

    shifts = follow_stocks(week, survey, swap, after.weeks[week])
    if find_victim(shifts) is some(victim) { fail victim }
    proof swap_lasts(before.farm, swap, after.farm, week)
    proof all_are_spared(week, before.farm.in_week(week), swap, after.farm.in_week(week))
    weeks.push(shifts)
  }

  weeks
}
