// Follows strips of water across the whole map, by the same steps that rate the cages.
import ../cage { Cage }
import ../flow { Flow, Obstacle, Water }
import ./frame { Frame }

// A piece of a strip, with its water halfway along.
pub data Stretch { from: F64, to: F64, water: Water }

pub data Trail { across: F64, stretches: List<Stretch> }

pub fn trail_width(shown: Frame) -> F64 { 3.0 * shown.unit() }

pub fn trails(cages: [Cage], flow: Flow, shown: Frame) -> List<Trail> {
  obstacles = flow.obstacles(cages)
  reach = shown.width.hypot(shown.height) / 2.0
  count = (2.0 * reach / trail_width(shown)).to_int_clamped(0, 1000)
  middle = flow.along(shown.center)
  List.filled_by(count, i => {
    // The strips begin at uneven places off the map, so that their dashes don't line up.
    start = middle - reach - F64(i * i * 37 % 101) * shown.unit()
    across = flow.across(shown.center) - reach + F64(i) * trail_width(shown)
    follow(flow, obstacles, across, start, middle + reach)
  })
}

fn follow(flow: Flow, obstacles: [Obstacle], across: F64, start: F64, end: F64) -> Trail {
  step = (end - start) / 150.0
  var trail = Trail { across, stretches: [] }
  var water = Water {}
  var at = start
  for obstacle in obstacles {
    (entry, exit) = obstacle.chord(across) else continue
    trail.drift(edit water, flow, at, entry, step)
    water.pass_net(obstacle)
    trail.extend(edit water, entry, exit, step, (it, meters) => {
      it.pass_fish(flow, obstacle, meters)
    })

    water.pass_net(obstacle)
    at = exit
  }

  trail.drift(edit water, flow, at, end, step)
  trail
}

// Water that hasn't met a cage doesn't change, so one stretch is enough for it.
fn Trail.drift(edit self, edit water: Water, flow: Flow, from: F64, to: F64, step: F64) {
  longest = if water == Water {} { to - from } else { step }
  @extend(edit water, from, to, longest, (it, meters) => { it.drift(flow, meters) })
}

fn Trail.extend(
  edit self,
  edit water: Water,
  from: F64,
  to: F64,
  step: F64,
  carry: fn(edit Water, F64),
) {
  count = ((to - from) / step).ceil().to_int_clamped(1, 1000)
  meters = (to - from) / F64(count)
  for i in 0..count {
    carry(edit water, meters / 2.0)
    @stretches.push(Stretch { from: from + F64(i) * meters, to: from + F64(i + 1) * meters, water })
    carry(edit water, meters / 2.0)
  }
}

// Sorts the water into bands, and returns one SVG path for each, in which the current runs upward.
// A few long paths are far quicker to draw than thousands of short lines.
pub fn band_paths(strips: [Trail], bands: Size, band_of: fn(Water) -> Int) -> List<Text> {
  var paths = List.filled(bands, Text())
  for trail in strips {
    var first = 0
    for i, stretch in trail.stretches {
      band = band_of(stretch.water)
      if trail.stretches.get(i + 1) is some(next) and band_of(next.water) == band { continue }
      from = trail.stretches[first].from
      paths[band].add("M{trail.across.round_to(2)} {-from.round_to(1)}V{-stretch.to.round_to(1)}")
      first = i + 1
    }
  }

  paths
}
