// Sends a strip of water through the site. It runs straight, slows at each wall of net, loses the
// oxygen that the fish breathe while it's among them, and recovers in open water.
import ./cage { Cage, CageId }
import ./current { Current }
import ./farm { Mixing }
import ./geometry { Point }

// A current in the model's units. `speed` is in m/s, and `supply` in mg/L.
pub data Flow { ahead: Point, speed: F64, supply: F64, celsius: F64, mixing: Mixing }

pub fn Flow.new(current: Current, mixing: Mixing) -> Flow {
  Flow {
    ahead: Point.toward(current.toward),
    speed: current.meters_a_second(),
    supply: current.supply(),
    celsius: current.celsius(),
    mixing,
  }
}

// How far downstream a point is, and how far to the right.
pub fn Flow.along(self, point: Point) -> F64 { point.dot(@ahead) }
pub fn Flow.across(self, point: Point) -> F64 { point.dot(@ahead.turned_right()) }

// Whether some of the water that reaches `cage` goes through `other` first.
pub fn Flow.is_upstream(self, other: Cage, cage: Cage) -> Bool {
  sideways = (@across(other.center) - @across(cage.center)).abs()
  @along(other.center) < @along(cage.center) and sideways < other.radius() + cage.radius()
}

// What "upstream" means, from the cages' own figures, so that a slip in the code above can't change
// it. To within a millimeter, a cage is upstream if the water comes to it first, however far off,
// and the two overlap when they're seen along the current.
pub proof fn upstream_means_in_the_wake(other: Cage, cage: Cage, flow: Flow) {
  require is_within(other.center, 2000.0) and is_within(cage.center, 2000.0)
  require is_within(flow.ahead, 1.0)

  spec east = cage.center.x - other.center.x
  spec north = cage.center.y - other.center.y
  spec behind = east * flow.ahead.x + north * flow.ahead.y
  spec aside = (east * flow.ahead.y - north * flow.ahead.x).abs()
  spec overlap = F64(other.diameter + cage.diameter) / 2.0 - aside
  claim if behind > 0.001 and overlap > 0.001 { flow.is_upstream(other, cage) }
  claim if flow.is_upstream(other, cage) { behind > -0.001 and overlap > -0.001 }
}

spec fn is_within(point: Point, limit: F64) -> Bool {
  point.x.abs() <= limit and point.y.abs() <= limit
}

// A cage as the water meets it. `uptake` is the mg/L that its fish take each second.
pub data Obstacle { id: CageId, along: F64, across: F64, radius: F64, passes: F64, uptake: F64 }

pub fn Flow.obstacle(self, cage: Cage) -> Obstacle {
  Obstacle {
    id: cage.id,
    along: @along(cage.center),
    across: @across(cage.center),
    radius: cage.radius(),
    passes: cage.net.passes,
    uptake: cage.stock.breath(@celsius) / 3600.0 / F64(cage.liters()),
  }
}

// These cages, in the order that the water meets them.
pub fn Flow.obstacles(self, cages: [Cage]) -> List<Obstacle> {
  claim result.size == cages.size
  claim every cage in cages {
    any obstacle in result { obstacle.id == cage.id }
  }

  claim every i in 1..result.size { not (result[i].along < result[i - 1].along) }

  cages.map(cage => @obstacle(cage)).sorted_by(obstacle => obstacle.along)
}

// Where a strip enters this cage and where it leaves, or none if it misses.
pub fn Obstacle.chord(self, across: F64) -> (F64, F64)? {
  offset = across - @across
  if offset.abs() >= @radius { return none }
  half = (@radius * @radius - offset * offset).sqrt()
  (@along - half, @along + half)
}

// The water in a strip. `pace` is its share of the open sea's speed, and `lost` is the mg/L of
// oxygen that it's missing.
pub data Water { pace: F64 = 1.0, lost: F64 = 0.0 }

// Carries the water through open sea, and returns the share of its wake that's left.
pub fn Water.drift(edit self, flow: Flow, meters: F64) -> ignorable F64 {
  left = (-flow.mixing.halvings * meters / 100.0).exp2()
  @pace = 1.0 - left + @pace * left
  @lost *= left
  left
}

// Carries the water through one wall of a cage's net.
pub fn Water.pass_net(edit self, obstacle: Obstacle) { @pace *= obstacle.passes }

pub fn Water.seconds_to_cross(self, flow: Flow, meters: F64) -> F64 {
  meters / (flow.speed * @pace)
}

// Carries the water among a cage's fish, and returns the mg/L that they've taken from it, on
// average along the way. Slow water stays with them for longer, and so loses more, but never more
// than it has.
pub fn Water.pass_fish(edit self, flow: Flow, obstacle: Obstacle, meters: F64) -> ignorable F64 {
  wanted = obstacle.uptake * @seconds_to_cross(flow, meters)
  available = max(0.0, flow.supply - @lost)
  @lost += min(wanted, available)
  average_loss(wanted, available)
}

// The loss grows evenly until the oxygen runs out, and is complete for the rest of the way.
pub fn average_loss(wanted: F64, available: F64) -> F64 {
  taken = min(wanted, available)
  share_with_oxygen = if taken < wanted { taken / wanted } else { 1.0 }
  taken * (1.0 - share_with_oxygen / 2.0)
}
