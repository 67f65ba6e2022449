// Suggests which stocks should swap places.
import ./farm { Farm, Swap, is_safe_restocking, moves_whole_stocks }
import ./forecast { Forecast }
import ./reading { to_milligrams }
import ./survey { Rating, rate_cages }

// Moving fish stresses them and takes a crew's day, so only a few worthwhile swaps are suggested.
const max_swaps = 5
const least_relief = 0.05

// How many of the forecast's best swaps get a full survey, before the search gives up.
const shortlist_size = 8

// How a farm's fish fare, in mg/L. `strain` adds up the square of each stocked cage's shortfall
// from Good, so that one cage in real trouble outweighs several that are a little short.
data Outlook { lowest: F64, strain: F64 }

fn Outlook.new(levels: [F64]) -> Outlook {
  good = to_milligrams(Rating.good.least)
  var outlook = Outlook { lowest: F64.infinity(), strain: 0.0 }
  for level in levels {
    outlook.lowest = min(outlook.lowest, level)
    if level < good { outlook.strain += (good - level) * (good - level) }
  }

  outlook
}

fn Outlook.of(farm: Farm) -> Outlook {
  stocked = rate_cages(farm).filter(verdict => verdict.has_fish())
  Outlook(stocked.map(verdict => to_milligrams(verdict.oxygen())))
}

fn Outlook.improves_on(self, before: Outlook) -> Bool {
  @lowest >= before.lowest and @strain <= before.strain - least_relief
}

// `after` is the farm once this swap and those before it have been made.
pub data Step { swap: Swap, after: Farm }

// Returns swaps in the order to make them. No stock moves twice.
pub fn suggest_swaps(farm: Farm) -> List<Step> {
  claim every step in result { is_safe_restocking(farm, step.after) }
  claim every i, step in result {
    moves_whole_stocks(if i == 0 { farm } else { result[i - 1].after }, step.swap, step.after)
  }

  var steps = List<Step>()
  while steps.size < max_swaps {
    latest = steps.last()?.after else farm
    steps.push(best_step(latest, steps.map(step => step.swap)) else break)
  }

  steps
}

fn best_step(farm: Farm, made: [Swap]) -> Step? {
  claim if result is some(step) {
    is_safe_restocking(farm, step.after) and moves_whole_stocks(farm, step.swap, step.after)
  }

  before = Outlook.of(farm)
  if before.strain < least_relief { return none }
  for swap in shortlist(farm, made) {
    var after = copy farm
    if after.swap_stocks(swap) and Outlook.of(after).improves_on(before) {
      return Step { swap, after }
    }
  }

  none
}

// The swaps that the forecast likes most, with the best first.
fn shortlist(farm: Farm, made: [Swap]) -> List<Swap> {
  forecast = Forecast(farm)
  moved = Set.of(made.flat_map(swap => [swap.first, swap.second]))
  now = Outlook(forecast.after_swap(0, 0))
  var found = List<(Swap, F64)>()
  for j, second in forecast.cages {
    if moved.has(second.id) { continue }
    for i, first in forecast.cages[..j] {
      swap = Swap { first: first.id, second: second.id }
      if first.stock == second.stock or moved.has(first.id) or not farm.can_swap(swap) { continue }
      guess = Outlook(forecast.after_swap(i, j))
      if guess.improves_on(now) { found.push((swap, guess.strain)) }
    }
  }

  found.sort_by(entry => entry.1)
  found.truncate(shortlist_size)
  found.map(entry => entry.0)
}
