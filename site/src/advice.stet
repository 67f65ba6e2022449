// Suggests which stocks should swap places.
import ./farm { Farm, Swap, is_safe_restocking, moves_whole_stocks }
import ./forecast { Forecast }
import ./reading { Oxygen, to_milligrams }
import ./setback { Shift, are_allowed, follow_stocks, goes_to, spares_the_lowest }
import ./survey { Rating, Verdict, rate_cages }

// Moving fish stresses them and takes a crew's day, so only a few worthwhile swaps are suggested.
const max_swaps = 5
const least_relief = 0.05

// How many of the forecast's best swaps get a full survey, before the search gives up.
const shortlist_size = 8

// The most legs of strips that are followed to choose among the allowed swaps. That's enough for
// every swap among 25 cages, even if they're all in line with 8 currents.
const max_legs = 20_000_000

// How a farm's fish fare, in mg/L. `strain` adds up the square of each stocked cage's shortfall
// from Good, so that one cage in real trouble outweighs several that are a little short.
data Outlook { lowest: F64, strain: F64 }

fn Outlook.new(levels: [F64]) -> Outlook {
  claim if every level in levels { 0.0 <= level <= 20.0 } {
    (every level in levels { result.lowest <= level })
      and (result.lowest == F64.infinity() or any level in levels { level == result.lowest })
  }

  good = to_milligrams(Rating.good.least)
  var outlook = Outlook { lowest: F64.infinity(), strain: 0.0 }
  for level in levels {
    outlook.lowest = min(outlook.lowest, level)
    if level < good { outlook.strain += (good - level) * (good - level) }
  }

  outlook
}

fn Outlook.of(verdicts: [Verdict]) -> Outlook {
  claim every verdict in verdicts {
    not verdict.has_fish() or result.lowest <= to_milligrams(verdict.oxygen())
  }

  claim result.lowest == F64.infinity() or any verdict in verdicts {
    verdict.has_fish() and result.lowest == to_milligrams(verdict.oxygen())
  }

  stocked = verdicts.filter(verdict => verdict.has_fish())
  Outlook(stocked.map(verdict => to_milligrams(verdict.oxygen())))
}

fn Outlook.after(shifts: [Shift]) -> Outlook { Outlook(shifts.map(it => to_milligrams(it.now))) }

fn Outlook.improves_on(self, before: Outlook) -> Bool {
  @lowest >= before.lowest and @strain <= before.strain - least_relief
}

// `after` is the farm once this swap and those before it have been made.
pub data Step { swap: Swap, after: Farm }

// Returns swaps in the order to make them. No stock moves twice.
pub fn suggest_swaps(farm: Farm) -> List<Step> {
  claim every step in result { is_safe_restocking(farm, step.after) }
  claim every i, step in result {
    moves_whole_stocks(if i == 0 { farm } else { result[i - 1].after }, step.swap, step.after)
  }

  claim every i, step in result {
    step.swap.first != step.swap.second
      and every j in 0..i { are_separate(result[j].swap, step.swap) }
  }

  claim every i, step in result {
    spares_the_lowest(if i == 0 { farm } else { result[i - 1].after }, step.after)
  }

  claim every i, step in result {
    spares_well_fish(if i == 0 { farm } else { result[i - 1].after }, step.swap, step.after)
  }

  var steps = List<Step>()
  while steps.size < max_swaps {
    latest = steps.last()?.after else farm
    steps.push(best_step(latest, steps.map(step => step.swap)) else break)
  }

  steps
}

fn best_step(farm: Farm, made: [Swap]) -> Step? {
  claim if result is some(step) {
    is_safe_restocking(farm, step.after) and moves_whole_stocks(farm, step.swap, step.after)
  }

  claim if result is some(step) {
    is_new(step.swap, made) and spares_the_lowest(farm, step.after)
  }

  claim if result is some(step) { spares_well_fish(farm, step.swap, step.after) }

  verdicts = rate_cages(farm)
  before = Outlook.of(verdicts)
  if before.strain < least_relief { return none }
  for swap in shortlist(farm, made) {
    var after = copy farm
    if not after.swap_stocks(swap) { continue }
    outcome = rate_cages(after)
    if not are_allowed(follow_stocks(verdicts, swap, outcome)) { continue }
    if Outlook.of(outcome).improves_on(before) {
      proof lowest_is_kept(farm, after)
      proof well_fish_are_spared(farm, swap, after)
      return Step { swap, after }
    }
  }

  none
}

// The allowed swaps that help most by the forecast, with the best first.
fn shortlist(farm: Farm, made: [Swap], legs: Int = max_legs) -> List<Swap> {
  claim every swap in result { is_new(swap, made) }

  forecast = Forecast(farm)
  now = Outlook.after(forecast.after_swap(0, 0))
  var tries_left = legs / forecast.leg_count()
  var found = List<(Swap, F64)>()
  for candidate in candidates(farm, forecast, made) {
    invariant every entry in found { is_new(entry.0, made) }

    if tries_left == 0 { break }

    // A forbidden swap doesn't use up a try, so that it can't crowd out an allowed one.
    if forecast.rules_out(candidate.i, candidate.j) { continue }
    shifts = forecast.after_swap(candidate.i, candidate.j)
    if not are_allowed(shifts) { continue }
    tries_left -= 1
    outlook = Outlook.after(shifts)
    if outlook.improves_on(now) { found.push((candidate.swap, outlook.strain)) }
  }

  found.sort_by(entry => entry.1)
  found.truncate(shortlist_size)
  found.map(entry => entry.0)
}

// `i` and `j` are the positions of the swap's cages in the forecast.
data Candidate { swap: Swap, i: Size, j: Size, guess: Outlook }

// Every swap whose stocks fit and haven't been moved yet, with the likeliest to help first.
fn candidates(farm: Farm, forecast: Forecast, made: [Swap]) -> List<Candidate> {
  proved require identical(forecast.cages, farm.cages())
  claim every candidate in result { is_new(candidate.swap, made) }

  moved = Set.of(made.flat_map(swap => [swap.first, swap.second]))
  var found = List<Candidate>()
  for j, second in forecast.cages {
    invariant every candidate in found { is_new(candidate.swap, made) }

    if moved.has(second.id) { continue }
    for i, first in forecast.cages[..j] {
      invariant every candidate in found { is_new(candidate.swap, made) }

      swap = Swap { first: first.id, second: second.id }
      if first.stock == second.stock or moved.has(first.id) or not farm.can_swap(swap) { continue }
      found.push(Candidate { swap, i, j, guess: Outlook(forecast.guess_after_swap(i, j)) })
    }
  }

  now = Outlook(forecast.guess_after_swap(0, 0))
  found.sort_by(it => (not it.guess.improves_on(now), it.guess.strain))
  found
}

spec fn are_separate(a: Swap, b: Swap) -> Bool {
  a.first != b.first and a.first != b.second and a.second != b.first and a.second != b.second
}

spec fn is_new(swap: Swap, made: [Swap]) -> Bool {
  swap.first != swap.second and every earlier in made { are_separate(earlier, swap) }
}

// No stock is newly under 3 mg/L, or newly under 4 except in a rescue, whether or not it's moved.
spec fn spares_well_fish(before: Farm, swap: Swap, after: Farm) -> Bool {
  every now in rate_cages(after) {
    not now.has_fish() or any was in rate_cages(before) {
      goes_to(swap, was.cage.id, now.cage.id)
        and not (now.oxygen() < 300 <= was.oxygen())
        and (not (now.oxygen() < 400 <= was.oxygen()) or rescues_the_lowest(before, after))
    }
  }
}

// Some fish were under 3 mg/L, and now all fish have at least 0.10 more than those had.
spec fn rescues_the_lowest(before: Farm, after: Farm) -> Bool {
  any was in rate_cages(before) {
    was.has_fish()
      and was.oxygen() < 300
      and every now in rate_cages(after) { not now.has_fish() or now.oxygen() >= was.oxygen() + 10 }
  }
}

// Outlooks are compared in mg/L, and the rule is about the hundredths that are shown.
proof fn lowest_is_kept(before: Farm, after: Farm) {
  require Outlook.of(rate_cages(before)) returns _ and Outlook.of(rate_cages(after)) returns _
  require Outlook.of(rate_cages(after)).lowest >= Outlook.of(rate_cages(before)).lowest
  claim spares_the_lowest(before, after)

  spec lowest = Outlook.of(rate_cages(before)).lowest
  prove every now in rate_cages(after) {
    not now.has_fish() or lowest <= to_milligrams(now.oxygen()) <= 20.0
  }

  if rate_cages(before).first_where(it => it.has_fish() and to_milligrams(it.oxygen()) == lowest)
      is some(was) {
    prove every now in rate_cages(after) { not now.has_fish() or was.oxygen() <= now.oxygen() } by {
      order_is_kept(was.oxygen(), now.oxygen())
    }
  }
}

proof fn order_is_kept(a: Oxygen, b: Oxygen) {
  claim if a > b { to_milligrams(a) > to_milligrams(b) }
}

// The check sees only each stock's two figures, and the rule is about the two farms.
proof fn well_fish_are_spared(before: Farm, swap: Swap, after: Farm) {
  require moves_whole_stocks(before, swap, after)
  require are_allowed(follow_stocks(rate_cages(before), swap, rate_cages(after)))
  claim spares_well_fish(before, swap, after)

  spec followed = follow_stocks(rate_cages(before), swap, rate_cages(after))
  prove every was in rate_cages(before) { before.stock_in(was.cage.id) == was.cage.stock }
  prove every now in rate_cages(after) { after.stock_in(now.cage.id) == now.cage.stock }

  prove every low in followed {
    if low.was < 300 and every it in followed { it.now >= low.was + 10 } {
      rescues_the_lowest(before, after)
    }
  }
}
