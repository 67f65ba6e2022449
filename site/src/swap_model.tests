// A slow, plain model of the rules on swaps. It goes by full surveys, and shares no code with the
// score, the search or the checks on harm.
import ./cage { CageId }
import ./farm { Farm, Swap }
import ./setback { Shift }
import ./survey { rate_cages, worst_off }

pub fn lowest(farm: Farm) -> Int { worst_off(rate_cages(farm))?.oxygen() else 0 }

// The sum of the squares of each stocked cage's shortfall from 5 mg/L, in its worst week. It's in
// hundredths squared, so a cut of 0.05 is 500.
pub fn shortfall(farm: Farm) -> Int {
  var gaps = List.filled(farm.cages().size, 0)
  for week in 0..=farm.growth.look_ahead {
    for k, verdict in rate_cages(farm.in_week(week)) {
      if verdict.has_fish() { gaps[k] = max(gaps[k], 500 - verdict.oxygen()) }
    }
  }

  gaps.sum(gap => gap * gap)
}

// Whether in some week a swap lowers the lowest cage, or endangers a stock.
pub fn is_forbidden(before: Farm, swap: Swap, after: Farm) -> Bool {
  for week in 0..=before.growth.look_ahead {
    (kept, swapped) = (before.in_week(week), after.in_week(week))
    if lowest(swapped) < lowest(kept) or endangers(kept, swap, swapped) { return true }
  }

  false
}

// Whether a swap leaves a stock newly Critical, or newly Low when it's no rescue.
pub fn endangers(before: Farm, swap: Swap, after: Farm) -> Bool {
  var had = Map.of(rate_cages(before), it => (it.cage.id, Int(it.oxygen())))
  (first, second) = (had[swap.first], had[swap.second])
  had[swap.first] = second
  had[swap.second] = first
  stocked = rate_cages(after).filter(it => it.has_fish())
  if stocked.any(it => it.oxygen() < 300 <= had[it.cage.id]) { return true }
  stocked.any(it => it.oxygen() < 400 <= had[it.cage.id])
    and (lowest(before) >= 300 or lowest(after) - lowest(before) < 10)
}

// The least shortfall that one swap can leave, of those that aren't forbidden and move no stock in
// `moved`.
pub fn least_shortfall(farm: Farm, moved: [CageId]) -> Int {
  var least = shortfall(farm)
  ids = farm.cages().map(cage => cage.id).filter(id => not moved.has(id))
  for j, second in ids {
    for first in ids[..j] {
      var other = copy farm
      swap = Swap { first, second }
      if not other.swap_stocks(swap) or shortfall(other) >= least { continue }
      if not is_forbidden(farm, swap, other) { least = shortfall(other) }
    }
  }

  least
}

// In the first week that forbids a swap, the lowest of the stocks that are newly under 4 or 3 mg/L,
// or under that week's lowest without it.
pub fn first_victim(before: Farm, swap: Swap, after: Farm) -> Shift? {
  for week in 0..=before.growth.look_ahead {
    (kept, changed) = (before.in_week(week), after.in_week(week))
    if lowest(changed) >= lowest(kept) and not endangers(kept, swap, changed) { continue }
    var had = Map.of(rate_cages(kept), it => (it.cage.id, it.oxygen()))
    (had[swap.first], had[swap.second]) = (had[swap.second], had[swap.first])
    var victim: Shift? = none
    for verdict in rate_cages(changed).filter(it => it.has_fish()) {
      (cage, was, now) = (verdict.cage.id, had[verdict.cage.id], verdict.oxygen())
      is_harmed = now < 400 <= was or now < 300 <= was or now < lowest(kept)
      if is_harmed and (victim is not some(worst) or now < worst.now) {
        victim = Shift { week, cage, fish: verdict.cage.stock.fish, was, now }
      }
    }

    return victim else panic("a forbidden swap harms some stock")
  }

  none
}
