import ./advice { suggest_swaps }
import ./current { Bearing }
import ./farm { Farm, Mixing }
import ./fixtures { mixed_farm }
import ./grid { Net }
import ./survey { rate_cages }

// Follows each stock by its head count, which has to be its own.
fn falls_into_danger(before: Farm, after: Farm) -> List<Setback> {
  var falls = List<Setback>()
  for now in rate_cages(after).filter(it => it.has_fish()) {
    fish = now.cage.stock.fish
    was = rate_cages(before).first_where(it => it.cage.stock.fish == fish) else panic("it's lost")
    if [400, 300].any(limit => now.oxygen() < limit <= was.oxygen()) {
      falls.push(Setback { cage: now.cage.id, fish, was: was.oxygen(), now: now.oxygen() })
    }
  }

  falls
}

test "every stock that a swap leaves newly Low or Critical is found, and no other" (
  pens: [(u8, Net); 6],
  toward: Bearing,
  mixing: Mixing,
) {
  stocks = List.filled_by(6, i => (pens[i].0 / 12 * 6 + u8(i), u8(130), pens[i].1))
  var farm = mixed_farm(stocks, toward, mixing)
  farm.currents[0].speed = 1.0
  for step in suggest_swaps(farm) {
    expect setbacks(rate_cages(farm), step.swap, rate_cages(step.after))
      == falls_into_danger(farm, step.after)
    farm = step.after
  }
}
