// Tries a grid at every heading, to find those that suit the listed currents.
import ./cage { Letter }
import ./current { Bearing }
import ./farm { Farm }
import ./mooring { Mooring }
import ./reading { Oxygen }
import ./setback { spares_the_lowest }
import ./survey { Verdict, rate_cages, worst_off }

const step_degrees = 15

// `lowest` is the least oxygen in the grid's stocked cages. It's none if it has no fish, or if
// there's no room for it at this heading.
pub data Trial { heading: Bearing, lowest: Oxygen? }

// `offer` is the heading to recommend, if there's one.
pub data Dial { trials: List<Trial>, offer: Trial? }

pub fn try_headings(farm: Farm, letter: Letter) -> Dial {
  claim if result.offer is some(offer) {
    turned(farm, letter, offer.heading) is some(after)
      and spares_the_lowest(farm, after)
      and spares_other_grids(farm, letter, after)
  }

  trials = List.filled_by(360 / step_degrees, i => {
    heading = i * step_degrees
    Trial { heading, lowest: lowest_at(farm, letter, heading) }
  })

  offer = trials.filter(it => it.lowest is not none).max_by(it => it.lowest else 0)
  Dial { trials, offer }
}

// The farm with this grid at a new heading, or none if there's no room for that.
fn turned(take farm: Farm, letter: Letter, heading: Bearing) -> Farm? {
  start = try farm.grids.get(letter)?.mooring
  farm.moor(letter, farm.lease.tuck_in(Mooring { ..start, heading })) catch _ { return none }
  farm
}

fn lowest_at(farm: Farm, letter: Letter, heading: Bearing) -> Oxygen? {
  after = try turned(farm, letter, heading)
  cages = after.cages()
  own = cages.filter(it => it.id.grid == letter)
  worst_off(own.map(it => Verdict.of(it, cages, after)))?.oxygen()
}

// No stock of another grid is newly under 4 mg/L, or newly under 3.
spec fn spares_other_grids(before: Farm, letter: Letter, after: Farm) -> Bool {
  every now in rate_cages(after) {
    not now.has_fish() or now.cage.id.grid == letter or any was in rate_cages(before) {
      was.cage.id == now.cage.id
        and not (now.oxygen() < 400 <= was.oxygen())
        and not (now.oxygen() < 300 <= was.oxygen())
    }
  }
}
