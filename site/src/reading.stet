// The oxygen in one cage under one current, and who has taken the rest.
import ./cage { Cage, CageId }
import ./flow { Flow, Obstacle, Water }

const strips_per_cage = 24

// Hundredths of a mg/L. Ratings compare these, so they always agree with the figures that are
// shown.
pub type Oxygen = Int where 0 <= it <= 2000

pub fn to_oxygen(milligrams: F64) -> Oxygen { (milligrams * 100.0).round().to_int_clamped(0, 2000) }

pub fn to_milligrams(oxygen: Oxygen) -> F64 { F64(oxygen) / 100.0 }

// The mg/L that the water is missing because of the fish in one cage.
pub data Loss { cage: CageId, amount: F64 }

// Each figure is an average over the cage. `losses` has each cage upstream, in the order that the
// water meets them, and then the cage itself.
pub data Reading { oxygen: Oxygen, pace: F64, losses: List<Loss> }

pub fn Reading.of(cage: Cage, cages: [Cage], flow: Flow) -> Reading {
  // It has a loss for each cage upstream, however far off, and for no other but itself.
  claim result.losses.size == cages.count(other => flow.is_upstream(other, cage)) + 1
  claim result.losses.last()?.cage == cage.id
  claim every other in cages {
    if flow.is_upstream(other, cage) {
      any loss in result.losses { loss.cage == other.id }
    }
  }

  measure(cage, cages.filter(other => flow.is_upstream(other, cage)), flow)
}

// A cage that isn't upstream might as well not be there, whatever its fish, its net and its size.
pub proof fn only_upstream_matters(
  cage: Cage,
  before: [Cage],
  other: Cage,
  after: [Cage],
  flow: Flow,
  with_other: [Cage],
  without: [Cage],
) {
  require not flow.is_upstream(other, cage)
  require identical(with_other, before + [other] + after) and identical(without, before + after)

  claim if Reading.of(cage, without, flow) returns reading {
    identical(Reading.of(cage, with_other, flow), reading)
  }

  // Both readings are measured from the same cages.
  prove identical(
    with_other.filter(it => flow.is_upstream(it, cage)),
    without.filter(it => flow.is_upstream(it, cage)),
  )
}

// Water never runs backward, so two cages can't each take the other's oxygen.
pub proof fn upstream_is_one_way(a: Cage, b: Cage, flow: Flow) {
  claim not (flow.is_upstream(a, b) and flow.is_upstream(b, a))
}

// How far to the right each of a cage's strips runs. Each cage has its own, which just cover it.
// With one set for the whole site, a cage's figure would jump about as it was moved across them.
pub fn strip_lines(target: Obstacle) -> List<F64> {
  List.filled_by(strips_per_cage, i => {
    target.across + F64(2 * i + 1 - strips_per_cage) / F64(strips_per_cage) * target.radius
  })
}

fn measure(cage: Cage, upstream: [Cage], flow: Flow) -> Reading {
  claim result.losses.size == upstream.size + 1 and result.losses.last()?.cage == cage.id
  claim every other in upstream {
    any loss in result.losses { loss.cage == other.id }
  }

  target = flow.obstacle(cage)
  obstacles = flow.obstacles(upstream) + [target]
  var strip = Tally { taken: List.filled(obstacles.size, 0.0) }
  var total = Tally { taken: List.filled(obstacles.size, 0.0) }
  for across in strip_lines(target) {
    strip.follow_line(flow, obstacles, across)
    total.add(strip)
  }

  losses = List.filled_by(obstacles.size, i => {
    Loss { cage: obstacles[i].id, amount: total.taken[i] / total.meters }
  })

  Reading {
    oxygen: to_oxygen(flow.supply - losses.sum(loss => loss.amount)),
    pace: total.pace / total.meters,
    losses,
  }
}

// What one strip has met by the time it's in the last of its obstacles, or the sum for several.
// `meters` is its length in that cage, and `taken` is what it's missing because of each cage.
type Tally { meters: F64 = 0.0, pace: F64 = 0.0, taken: List<F64> }

// One Tally is used for each line in turn, since a list for each took half of a survey's time.
fn Tally.follow_line(edit self, flow: Flow, obstacles: [Obstacle], across: F64) {
  @taken.fill(0.0)
  var water = Water {}
  var last_exit: F64? = none

  // The losses so far all fade alike, so each is kept relative to this, and faded once at the end.
  var fade = 1.0
  for i, obstacle in obstacles {
    (entry, exit) = obstacle.chord(across) else continue
    fade *= water.drift(flow, entry - (last_exit else entry))

    water.pass_net(obstacle)
    @meters = exit - entry
    @pace = water.pace
    lost_before = water.lost
    lost_on_average = water.pass_fish(flow, obstacle, @meters)
    lost = if i == obstacles.size - 1 { lost_on_average } else { water.lost - lost_before }
    @taken[i] = lost / fade
    water.pass_net(obstacle)
    last_exit = exit
  }

  for edit amount in @taken { amount *= fade }
}

// A strip through the middle of a cage has more of its fish than one at the edge, so it counts
// more.
fn Tally.add(edit self, strip: Tally) {
  @meters += strip.meters
  @pace += strip.pace * strip.meters
  for i, amount in strip.taken { @taken[i] += amount * strip.meters }
}

// The cages that the water meets before this one, in order.
pub fn Reading.upstream(self) -> List<CageId> { @losses[..@losses.size - 1].map(loss => loss.cage) }

pub data BudgetLine { cage: CageId, taken: Int, left: Oxygen }

// What's left after each loss. It's those that are rounded, so that the lines add up exactly.
pub fn Reading.budget(self, supply: F64) -> List<BudgetLine> {
  var lines = List<BudgetLine>(), lost = 0.0
  for loss in @losses {
    before = to_oxygen(supply - lost)
    lost += loss.amount
    left = to_oxygen(supply - lost)
    lines.push(BudgetLine { cage: loss.cage, taken: before - left, left })
  }

  lines
}
