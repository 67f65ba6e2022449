// Tries a grid at every heading, to find those that suit the listed currents. A heading shades a
// stocked cage of another grid if it leaves that newly Low or Critical, or below the farm's lowest.
import ./cage { Letter }
import ./current { Bearing }
import ./farm { Farm }
import ./flow { Flow }
import ./growth { Week }
import ./harmless { is_harmless_turn, turn_spares_all }
import ./mooring { Mooring }
import ./reading { Oxygen, Reading }
import ./setback { Shift, most_harmed }
import ./survey { Verdict, are_surveys_of, rate_cages, rate_weeks, worst_off }

const step_degrees = 15

// `lowest` is the least oxygen in the grid's stocked cages. It's none if it has no fish, or if
// there's no room for it at this heading. `shaded` is the lowest cage that the heading shades.
pub data Trial { heading: Bearing, lowest: Oxygen? = none, shaded: Shift? = none }

// A heading that looks better, but that harms this stock in another week.
pub data Veto { heading: Bearing, victim: Shift }

// The trials are of one week, and `has_higher` says if any beats the grid's lowest figure then.
// `offer` is the heading to recommend, if there's one, and `vetoes` has those that it passes over
// without a mark, with the best first.
pub data Dial {
  trials: List<Trial>,
  has_higher: Bool,
  offer: Trial? = none,
  vetoes: List<Veto> = [],
}

pub fn try_headings(farm: Farm, letter: Letter, shown_week: Week = 0) -> Dial {
  claim if result.offer is some(offer) {
    turned(farm, letter, offer.heading) is some(after) and is_harmless_turn(farm, letter, after)
  }

  shown = farm.in_week(shown_week)
  before = rate_cages(shown)
  trials = List.filled_by(360 / step_degrees, i => {
    try_heading(shown_week, shown, before, letter, i * step_degrees)
  })

  present = worst_off(before.filter(it => it.cage.id.grid == letter))?.oxygen() else 0
  higher = trials.filter(it => (it.lowest else 0) > present)
  helpful = higher.filter(it => it.shaded is none)
  if helpful.is_empty() { return Dial { trials, has_higher: not higher.is_empty() } }

  // A trial takes short cuts, so the offer has to pass a full survey of every week. Equals stay in
  // order.
  surveys = rate_weeks(farm)
  var vetoes = List<Veto>()
  for trial in helpful.sorted_by(it => -(it.lowest else 0)) {
    after = turned(farm, letter, trial.heading) else continue

    // The week that ruled out the last heading is the likeliest to rule out this one.
    victim = victim_in_any_week(farm, surveys, letter, after, vetoes.last()?.victim.week else 0)
      else return Dial { trials, has_higher: true, offer: trial, vetoes }

    vetoes.push(Veto { heading: trial.heading, victim })
  }

  Dial { trials, has_higher: true, vetoes }
}

// The farm with this grid at a new heading, or none if there's no room for that.
fn turned(farm: Farm, letter: Letter, heading: Bearing) -> Farm? {
  start = try farm.grids.get(letter)?.mooring
  var after = copy farm
  after.moor(letter, farm.lease.tuck_in(Mooring { ..start, heading })) catch _ { return none }
  after
}

// `farm` is the plan as it is in `week`, and `before` is its survey.
fn try_heading(
  week: Week,
  farm: Farm,
  before: [Verdict],
  letter: Letter,
  heading: Bearing,
) -> Trial {
  floor = worst_off(before)?.oxygen() else return Trial { heading }
  after = turned(farm, letter, heading) else return Trial { heading }
  cages = after.cages()
  own = cages.filter(it => it.id.grid == letter)
  flows = farm.currents.map(current => Flow(current, farm.mixing))
  shifts = before.filter(it => it.has_fish() and it.cage.id.grid != letter).filter_map(was => {
    // Only a current that comes through the turned grid can have got worse.
    through = flows.filter(flow => own.any(it => flow.is_upstream(it, was.cage)))
    shift_to(week, was, try through.map(flow => Reading.of(was.cage, cages, flow).oxygen).min())
  })

  Trial {
    heading,
    lowest: worst_off(own.map(it => Verdict.of(it, cages, after)))?.oxygen(),
    shaded: most_harmed(shifts, floor),
  }
}

fn shift_to(week: Week, was: Verdict, now: Oxygen) -> Shift {
  Shift { week, cage: was.cage.id, fish: was.cage.stock.fish, was: was.oxygen(), now }
}

// A stock that a turn harms. This looks in the week that's `likeliest`, and then in the others in
// order.
fn victim_in_any_week(
  farm: Farm,
  surveys: [List<Verdict>],
  letter: Letter,
  after: Farm,
  likeliest: Week,
) -> Shift? {
  proved require are_surveys_of(surveys, farm)
  claim if result is none { is_harmless_turn(farm, letter, after) }

  suspect =
    victim_in_week(likeliest, surveys[likeliest], letter, rate_cages(after.in_week(likeliest)))
  if suspect is not none { return suspect }
  for week, before in surveys {
    if week == likeliest { continue }
    victim = victim_in_week(week, before, letter, rate_cages(after.in_week(week)))
    if victim is not none { return victim }
  }

  none
}

// The lowest cage that a turn shades, or leaves below the farm's lowest.
fn victim_in_week(week: Week, before: [Verdict], letter: Letter, after: [Verdict]) -> Shift? {
  claim if result is none { turn_spares_all(before, letter, after) }

  stocked = after.filter(it => it.has_fish())
  if stocked.is_empty() { return none }
  lowest = worst_off(before)?.oxygen() else panic("a turn adds no fish")
  shifts = stocked.map(now => {
    was = before.first_where(it => it.cage.id == now.cage.id) else panic("a turn adds no cage")
    shift_to(week, was, now.oxygen())
  })

  // The turned grid's own stocks may be newly Low or Critical.
  most_harmed(shifts.filter(it => it.cage.grid != letter or it.now < lowest), lowest)
}
