// Tries a grid at every heading, to find those that suit the listed currents.
import ./cage { Letter }
import ./current { Bearing }
import ./farm { Farm }
import ./mooring { Mooring }
import ./reading { Oxygen }
import ./survey { Verdict, worst_off }

const step_degrees = 15

// `lowest` is the least oxygen in the grid's stocked cages. It's none if it has no fish, or if
// there's no room for it at this heading.
pub data Trial { heading: Bearing, lowest: Oxygen? }

pub fn try_headings(farm: Farm, letter: Letter) -> List<Trial> {
  List.filled_by(360 / step_degrees, i => {
    heading = i * step_degrees
    Trial { heading, lowest: lowest_at(farm, letter, heading) }
  })
}

fn lowest_at(farm: Farm, letter: Letter, heading: Bearing) -> Oxygen? {
  var turned = copy farm
  start = try farm.grids.get(letter)?.mooring
  turned.moor(letter, turned.lease.tuck_in(Mooring { ..start, heading })) catch _ { return none }
  cages = turned.cages()
  own = cages.filter(it => it.id.grid == letter)
  worst_off(own.map(it => Verdict.of(it, cages, turned)))?.oxygen()
}
