// A swap that helps the farm as a whole can still put some of its fish in danger.
import ./cage { CageId }
import ./farm { Swap }
import ./reading { Oxygen }
import ./survey { Verdict }

// `cage` is where the fish are once the swap has been made.
pub data Setback { cage: CageId, fish: Int, was: Oxygen, now: Oxygen }

// The stocks whose rating a swap lowers to Low or to Critical.
pub fn setbacks(before: [Verdict], swap: Swap, after: [Verdict]) -> List<Setback> {
  after.filter(it => it.is_at_risk()).filter_map(now => {
    cage = now.cage.id
    origin = if cage == swap.first {
      swap.second
    } else if cage == swap.second {
      swap.first
    } else {
      cage
    }

    was = before.first_where(it => it.cage.id == origin) else panic("a swap adds no cage")
    if Int(now.rating()) >= Int(was.rating()) { return none }
    Setback { cage, fish: now.cage.stock.fish, was: was.oxygen(), now: now.oxygen() }
  })
}
