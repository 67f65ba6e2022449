// Suggests which stocks should swap places.
import ./farm { Farm, Swap, is_safe_restocking, moves_whole_stocks }
import ./harmless { is_harmless_swap }
import ./judgment { Judgment, judge_swap }
import ./search { are_separate, is_new, shortlist }
import ./step { Step }
import ./strain { is_worthwhile, strain_in_surveys }
import ./survey { Surveyed }

// Each swap takes a crew's day, so only a few are suggested.
const max_swaps = 5

// `step` is a swap that follows those above it, and `alone` judges that swap with none of them
// made. That's none for the first.
pub data Suggestion { step: Step, alone: Judgment? }

// Returns swaps in the order to make them. No stock moves twice.
pub fn suggest_swaps(today: Surveyed) -> List<Suggestion> {
  spec farm = today.farm
  claim every it in result { is_safe_restocking(farm, it.step.after) }
  claim every i, it in result {
    spec before = if i == 0 { farm } else { result[i - 1].step.after }
    moves_whole_stocks(before, it.step.swap, it.step.after)
  }

  claim every i, it in result {
    it.step.swap.first != it.step.swap.second
      and every j in 0..i { are_separate(result[j].step.swap, it.step.swap) }
  }

  claim every i, it in result {
    is_harmless_swap(
      if i == 0 { farm } else { result[i - 1].step.after },
      it.step.swap,
      it.step.after,
    )
  }

  // A swap that's made alone keeps the same rules, against today's plan.
  claim every it in result {
    if it.alone is some(:worthwhile(alone)) {
      alone.swap == it.step.swap
        and moves_whole_stocks(farm, alone.swap, alone.after)
        and is_safe_restocking(farm, alone.after)
        and is_harmless_swap(farm, alone.swap, alone.after)
    }
  }

  // A later card that gives no warning is safe to make without those above it.
  claim every i, it in result {
    i == 0
      or it.alone is some(:worthwhile(_) | :harmful(_))
      or is_harmless_swap(farm, it.step.swap, swapped(farm, it.step.swap))
  }

  var found = List<Suggestion>()
  var latest = copy today
  while found.size < max_swaps {
    invariant identical(
      latest.farm,
      if found.is_empty() { farm } else { found[found.size - 1].step.after },
    )

    (step, after) = best_step(latest, found.map(it => it.step.swap)) else break

    // No swap above has moved these two stocks, so they fit today too.
    alone = if found.is_empty() {
      none
    } else {
      some(judge_swap(today, step.swap, survey_swapped(today.farm, step.swap)))
    }

    found.push(Suggestion { step, alone })
    latest = after
  }

  found
}

// Also returns the surveys after the step, which the next step begins from.
fn best_step(before: Surveyed, made: [Swap]) -> (Step, Surveyed)? {
  claim if result is some((step, after)) {
    identical(after.farm, step.after)
      and is_safe_restocking(before.farm, step.after)
      and moves_whole_stocks(before.farm, step.swap, step.after)
  }

  claim if result is some((step, _)) {
    is_new(step.swap, made) and is_harmless_swap(before.farm, step.swap, step.after)
  }

  if not is_worthwhile(strain_in_surveys(before.weeks)) { return none }
  for swap in shortlist(before.farm, made) {
    after = survey_swapped(before.farm, swap)
    if judge_swap(before, swap, after) is :worthwhile(step) { return (step, after) }
  }

  none
}

fn survey_swapped(farm: Farm, swap: Swap) -> Surveyed {
  require farm.can_swap(swap)
  claim identical(result.farm, swapped(farm, swap))
  claim is_safe_restocking(farm, result.farm) and moves_whole_stocks(farm, swap, result.farm)

  var after = copy farm
  _ = after.swap_stocks(swap)
  Surveyed(after)
}

spec fn swapped(farm: Farm, swap: Swap) -> Farm {
  var after = copy farm
  _ = after.swap_stocks(swap)
  after
}
