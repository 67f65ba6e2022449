// The rules on harm. A swap or a turn that helps the farm as a whole can still endanger some fish.
import ./cage { CageId }
import ./farm { Farm, Swap }
import ./growth { Week }
import ./reading { Oxygen }
import ./survey { Verdict, rate, rate_cages }

// What a rescue has to add to the farm's lowest figure.
const least_rescue = 10

// What a change does to one stock in one week. `cage` is where the fish are afterwards.
pub data Shift { week: Week, cage: CageId, fish: Int, was: Oxygen, now: Oxygen }

// Whether the stock is newly Low or newly Critical.
pub fn Shift.is_setback(self) -> Bool {
  claim result == (@now < 400 <= @was or @now < 300 <= @was)

  rate(@now) is :critical | :low and Int(rate(@now)) < Int(rate(@was))
}

// What a swap does to each stock, whether or not it's moved. Both surveys are of `week`.
pub fn follow_stocks(week: Week, before: [Verdict], swap: Swap, after: [Verdict]) -> List<Shift> {
  claim every now in after {
    not now.has_fish() or any shift in result {
      shift.now == now.oxygen() and any was in before {
        goes_to(swap, was.cage.id, now.cage.id) and shift.was == was.oxygen()
      }
    }
  }

  claim every shift in result {
    any now in after {
      now.has_fish() and any was in before {
        goes_to(swap, was.cage.id, now.cage.id) and shift.was == was.oxygen()
      }
    }
  }

  claim end_as(result, week, after)

  after.filter(it => it.has_fish()).map(now => {
    cage = now.cage.id
    origin = if cage == swap.first {
      swap.second
    } else if cage == swap.second {
      swap.first
    } else {
      cage
    }

    was = before.first_where(it => it.cage.id == origin) else panic("a swap adds no cage")
    Shift { week, cage, fish: now.cage.stock.fish, was: was.oxygen(), now: now.oxygen() }
  })
}

// The shifts are of this week, and end in just its survey's stocked cages, with its figures.
pub spec fn end_as(shifts: [Shift], week: Int, after: [Verdict]) -> Bool {
  (every now in after {
    not now.has_fish() or any it in shifts { it.cage == now.cage.id and it.now == now.oxygen() }
  })
    and every it in shifts {
      it.week == week and any now in after {
        now.has_fish() and it.cage == now.cage.id and it.now == now.oxygen()
      }
    }
}

// Whether the stock that's in one cage before a swap is in the other after it.
pub spec fn goes_to(swap: Swap, from: CageId, to: CageId) -> Bool {
  (from == swap.first and to == swap.second)
    or (from == swap.second and to == swap.first)
    or (from == to and from != swap.first and from != swap.second)
}

// Whether a swap may do this in one week. It has to be allowed in every week.
pub fn is_allowed(shifts: [Shift]) -> Bool {
  are_setbacks_allowed(shifts) and is_lowest_kept(shifts)
}

// Whether no stock is newly Critical, and none is newly Low except in a rescue.
pub fn are_setbacks_allowed(shifts: [Shift]) -> Bool {
  spec rescues = any low in shifts {
    low.was < 300 and every it in shifts { it.now >= low.was + 10 }
  }

  claim result == every it in shifts {
    not (it.now < 300 <= it.was) and (not (it.now < 400 <= it.was) or rescues)
  }

  lowest = shifts.min_by(it => it.was)?.was else return true
  is_rescue = rate(lowest) == :critical and shifts.all(it => it.now >= lowest + least_rescue)
  shifts.all(it => not it.is_setback() or (is_rescue and rate(it.now) == :low))
}

// Whether no stock ends up with less than the lowest one had.
pub fn is_lowest_kept(shifts: [Shift]) -> Bool {
  claim result == every it in shifts {
    any low in shifts { low.was <= it.now }
  }

  lowest = shifts.min_by(it => it.was)?.was else return true
  shifts.all(it => it.now >= lowest)
}

// The stock that a swap harms most, if it isn't allowed.
pub fn find_victim(shifts: [Shift]) -> Shift? {
  claim (result is none) == (are_setbacks_allowed(shifts) and is_lowest_kept(shifts))

  if is_allowed(shifts) { return none }
  lowest = shifts.min_by(it => it.was)?.was else panic("only a swap with fish can be forbidden")
  most_harmed(shifts, lowest)
}

// A stock is harmed if it's newly Low or Critical, or below `lowest`, which is the farm's lowest
// figure before the change. This is the one that ends lowest, and of equals the first by grid and
// number.
pub fn most_harmed(shifts: [Shift], lowest: Oxygen) -> Shift? {
  harmed = shifts.filter(it => it.is_setback() or it.now < lowest)
  harmed.min_by(it => (it.now, it.cage.grid, it.cage.index))
}
