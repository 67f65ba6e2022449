// What the claims mean by a harmless swap or turn. This is written from the farms' own surveys, and
// apart from the checks in setback.stet, so that a slip in those can't change it.
import ./cage { Letter }
import ./farm { Farm, Swap, moves_whole_stocks }
import ./growth { Week }
import ./setback { follow_stocks, goes_to, is_lowest_kept, are_setbacks_allowed }
import ./survey { Verdict, rate_cages }

// The rules hold in each week, against that same week without the swap.
pub spec fn is_harmless_swap(before: Farm, swap: Swap, after: Farm) -> Bool {
  opaque
  every week in 0..=before.growth.look_ahead {
    swap_spares_all(before.in_week(week), swap, after.in_week(week))
  }
}

// The rules hold in each week, against that same week without the turn.
pub spec fn is_harmless_turn(before: Farm, letter: Letter, after: Farm) -> Bool {
  opaque
  every week in 0..=before.growth.look_ahead {
    turn_spares_all(rate_cages(before.in_week(week)), letter, rate_cages(after.in_week(week)))
  }
}

pub spec fn swap_spares_all(before: Farm, swap: Swap, after: Farm) -> Bool {
  opaque
  spares_the_lowest(rate_cages(before), rate_cages(after)) and spares_well_fish(before, swap, after)
}

pub spec fn turn_spares_all(before: [Verdict], letter: Letter, after: [Verdict]) -> Bool {
  opaque
  spares_the_lowest(before, after) and spares_other_grids(before, letter, after)
}

// No fish end up with less oxygen than the worst-off had before.
spec fn spares_the_lowest(before: [Verdict], after: [Verdict]) -> Bool {
  every now in after {
    not now.has_fish() or any was in before { was.has_fish() and was.oxygen() <= now.oxygen() }
  }
}

// No stock is newly under 3 mg/L, or newly under 4 except in a rescue, whether or not it's moved.
spec fn spares_well_fish(before: Farm, swap: Swap, after: Farm) -> Bool {
  every now in rate_cages(after) {
    not now.has_fish() or any was in rate_cages(before) {
      goes_to(swap, was.cage.id, now.cage.id)
        and not (now.oxygen() < 300 <= was.oxygen())
        and (not (now.oxygen() < 400 <= was.oxygen()) or rescues_the_lowest(before, after))
    }
  }
}

// Some fish were under 3 mg/L, and now all fish have at least 0.10 more than those had.
spec fn rescues_the_lowest(before: Farm, after: Farm) -> Bool {
  any was in rate_cages(before) {
    was.has_fish()
      and was.oxygen() < 300
      and every now in rate_cages(after) { not now.has_fish() or now.oxygen() >= was.oxygen() + 10 }
  }
}

// No stock of another grid is newly under 4 mg/L, or newly under 3.
spec fn spares_other_grids(before: [Verdict], letter: Letter, after: [Verdict]) -> Bool {
  every now in after {
    not now.has_fish() or now.cage.id.grid == letter or any was in before {
      was.cage.id == now.cage.id
        and not (now.oxygen() < 400 <= was.oxygen())
        and not (now.oxygen() < 300 <= was.oxygen())
    }
  }
}

// The checks see only each stock's two figures, and the rules are about the two farms.
pub proof fn all_are_spared(week: Week, before: Farm, swap: Swap, after: Farm) {
  require moves_whole_stocks(before, swap, after)
  require are_setbacks_allowed(follow_stocks(week, rate_cages(before), swap, rate_cages(after)))
  require is_lowest_kept(follow_stocks(week, rate_cages(before), swap, rate_cages(after)))
  claim swap_spares_all(before, swap, after)

  lowest_is_kept(week, before, swap, after)
  well_fish_are_spared(week, before, swap, after)
}

proof fn lowest_is_kept(week: Week, before: Farm, swap: Swap, after: Farm) {
  require moves_whole_stocks(before, swap, after)
  require is_lowest_kept(follow_stocks(week, rate_cages(before), swap, rate_cages(after)))
  claim spares_the_lowest(rate_cages(before), rate_cages(after))

  spec followed = follow_stocks(week, rate_cages(before), swap, rate_cages(after))
  prove every was in rate_cages(before) { before.stock_in(was.cage.id) == was.cage.stock }
  prove every now in rate_cages(after) { after.stock_in(now.cage.id) == now.cage.stock }
  prove every low in followed {
    any was in rate_cages(before) { was.has_fish() and was.oxygen() == low.was }
  }
}

proof fn well_fish_are_spared(week: Week, before: Farm, swap: Swap, after: Farm) {
  require moves_whole_stocks(before, swap, after)
  require are_setbacks_allowed(follow_stocks(week, rate_cages(before), swap, rate_cages(after)))
  claim spares_well_fish(before, swap, after)

  spec followed = follow_stocks(week, rate_cages(before), swap, rate_cages(after))
  prove every was in rate_cages(before) { before.stock_in(was.cage.id) == was.cage.stock }
  prove every now in rate_cages(after) { after.stock_in(now.cage.id) == now.cage.stock }

  prove every low in followed {
    if low.was < 300 and every it in followed { it.now >= low.was + 10 } {
      rescues_the_lowest(before, after)
    }
  }
}
