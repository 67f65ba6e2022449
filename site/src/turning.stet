// Tries a grid at every heading, to find those that suit the listed currents. A heading shades a
// stocked cage of another grid if it leaves that newly Low or Critical, or below the farm's lowest.
import ./cage { Letter }
import ./current { Bearing }
import ./farm { Farm }
import ./flow { Flow }
import ./mooring { Mooring }
import ./reading { Oxygen, Reading }
import ./setback { Shift, spares_the_lowest }
import ./survey { Verdict, rate_cages, worst_off }

const step_degrees = 15

// `lowest` is the least oxygen in the grid's stocked cages. It's none if it has no fish, or if
// there's no room for it at this heading. `shaded` is the lowest cage that the heading shades.
pub data Trial { heading: Bearing, lowest: Oxygen? = none, shaded: Shift? = none }

// `offer` is the heading to recommend, if there's one.
pub data Dial { trials: List<Trial>, offer: Trial? }

pub fn try_headings(farm: Farm, letter: Letter) -> Dial {
  claim if result.offer is some(offer) {
    turned(farm, letter, offer.heading) is some(after)
      and spares_the_lowest(farm, after)
      and spares_other_grids(rate_cages(farm), letter, rate_cages(after))
  }

  before = rate_cages(farm)
  trials =
    List.filled_by(360 / step_degrees, i => try_heading(farm, before, letter, i * step_degrees))
  present = worst_off(before.filter(it => it.cage.id.grid == letter))?.oxygen() else 0
  helpful = trials.filter(it => it.shaded is none and (it.lowest else 0) > present)

  // A trial takes short cuts, so the offer has to pass a full survey too. Equals stay in order.
  for trial in helpful.sorted_by(it => -(it.lowest else 0)) {
    after = turned(farm, letter, trial.heading) else continue
    if is_harmless(before, letter, rate_cages(after)) { return Dial { trials, offer: trial } }
  }

  Dial { trials, offer: none }
}

// The farm with this grid at a new heading, or none if there's no room for that.
fn turned(farm: Farm, letter: Letter, heading: Bearing) -> Farm? {
  start = try farm.grids.get(letter)?.mooring
  var after = copy farm
  after.moor(letter, farm.lease.tuck_in(Mooring { ..start, heading })) catch _ { return none }
  after
}

fn try_heading(farm: Farm, before: [Verdict], letter: Letter, heading: Bearing) -> Trial {
  floor = worst_off(before)?.oxygen() else return Trial { heading }
  after = turned(farm, letter, heading) else return Trial { heading }
  cages = after.cages()
  own = cages.filter(it => it.id.grid == letter)
  flows = farm.currents.map(current => Flow(current, farm.mixing))
  shifts = before.filter(it => it.has_fish() and it.cage.id.grid != letter).filter_map(was => {
    // Only a current that comes through the turned grid can have got worse.
    through = flows.filter(flow => own.any(it => flow.is_upstream(it, was.cage)))
    shift_to(was, try through.map(flow => Reading.of(was.cage, cages, flow).oxygen).min())
  })

  Trial {
    heading,
    lowest: worst_off(own.map(it => Verdict.of(it, cages, after)))?.oxygen(),
    shaded: shifts.filter(it => it.is_setback() or it.now < floor).min_by(it => it.now),
  }
}

fn shift_to(was: Verdict, now: Oxygen) -> Shift {
  Shift { cage: was.cage.id, fish: was.cage.stock.fish, was: was.oxygen(), now }
}

fn is_harmless(before: [Verdict], letter: Letter, after: [Verdict]) -> Bool {
  claim if result {
    any lowest in before {
      lowest.has_fish()
        and every now in after { not now.has_fish() or lowest.oxygen() <= now.oxygen() }
    }
  }

  claim if result { spares_other_grids(before, letter, after) }

  lowest = worst_off(before) else return false
  after.filter(it => it.has_fish()).all(now => {
    was = before.first_where(it => it.cage.id == now.cage.id) else panic("a turn adds no cage")
    now.oxygen() >= lowest.oxygen()
      and (now.cage.id.grid == letter or not shift_to(was, now.oxygen()).is_setback())
  })
}

// No stock of another grid is newly under 4 mg/L, or newly under 3.
spec fn spares_other_grids(before: [Verdict], letter: Letter, after: [Verdict]) -> Bool {
  every now in after {
    not now.has_fish() or now.cage.id.grid == letter or any was in before {
      was.cage.id == now.cage.id
        and not (now.oxygen() < 400 <= was.oxygen())
        and not (now.oxygen() < 300 <= was.oxygen())
    }
  }
}
