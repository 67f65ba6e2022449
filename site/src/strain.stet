// The score that swaps are chosen by. A farm's strain adds up the square of each stock's shortfall
// from Good, in mg/L, so that one cage in real trouble outweighs several that are a little short.
import ./cage { CageId }
import ./reading { Oxygen, to_milligrams }
import ./setback { Shift }
import ./survey { Rating, Verdict }

// Moving fish stresses them, so a swap has to cut the strain by this much.
const least_relief = 0.05

// Squares of hundredths have four decimal places, so any beyond those are the floats' error.
pub fn is_worthwhile(relief: F64) -> Bool { relief.round_to(4) >= least_relief }

// `levels` has one figure for each stock, in mg/L.
pub fn strain_of_levels(levels: [F64]) -> F64 {
  good = to_milligrams(Rating.good.least)
  var strain = 0.0
  for level in levels {
    if level < good { strain += (good - level) * (good - level) }
  }

  strain
}

pub fn strain_in_surveys(weeks: [List<Verdict>]) -> F64 {
  strain_of_worst_weeks(
    weeks.flat_map(week => week.filter(it => it.has_fish()).map(it => (it.cage.id, it.oxygen())))
  )
}

pub fn strain_after_shifts(weeks: [List<Shift>]) -> F64 {
  strain_of_worst_weeks(weeks.flat_map(week => week.map(it => (it.cage, it.now))))
}

// A stock counts once, by its lowest figure in any week.
fn strain_of_worst_weeks(figures: [(CageId, Oxygen)]) -> F64 {
  var lowest = Map<CageId, Oxygen>()
  for (cage, oxygen) in figures { lowest[cage] = min(oxygen, lowest.get(cage) else oxygen) }

  strain_of_levels(lowest.values().map(to_milligrams))
}
