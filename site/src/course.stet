// The way that one current's water takes to a cage. Fish don't slow the water, so this is worked
// out once, and then gives the cage's oxygen for any stocks far more quickly than a reading does.
import ./cage { Cage }
import ./flow { Flow, Water, average_loss }
import ./reading { strip_lines }

// A strip's way into a cage and across it. `left` is the share of its wake that outlasts the open
// water before the cage, and `exposure` is the mg/L that it loses for each mg an hour that's
// breathed there.
type Leg { cage: Size, left: F64, exposure: F64 }

// Its last leg crosses the course's own cage, where it's `meters` long.
type Strip { meters: F64 = 0.0, legs: List<Leg> = [] }

// `sources` has the position of each cage whose fish can affect this one, including itself.
pub type Course { pub readonly sources: List<Size>, supply: F64, strips: List<Strip> }

pub fn Course.new(target: Cage, cages: [Cage], flow: Flow) -> Course {
  own = flow.obstacle(target)
  obstacles = flow.obstacles(cages.filter(it => flow.is_upstream(it, target))) + [own]
  sources: List<Size> = obstacles.map(obstacle => {
    cages.find_where(it => it.id == obstacle.id) else panic("the target is one of the cages")
  })

  strips = strip_lines(own).map(across => {
    var strip = Strip {}
    var water = Water {}
    var last_exit: F64? = none
    for i, obstacle in obstacles {
      (entry, exit) = obstacle.chord(across) else continue
      left = water.drift(flow, entry - (last_exit else entry))
      water.pass_net(obstacle)
      strip.meters = exit - entry
      hours = water.seconds_to_cross(flow, strip.meters) / 3600.0
      cage = sources[i]
      strip.legs.push(Leg { cage, left, exposure: hours / F64(cages[cage].liters()) })
      water.pass_net(obstacle)
      last_exit = exit
    }

    strip
  })

  Course { sources, supply: flow.supply, strips }
}

pub fn Course.leg_count(self) -> Int { @strips.sum(strip => strip.legs.size) }

// The cage's average mg/L, if the fish in each cage breathe this many mg an hour.
pub fn Course.oxygen(self, breaths: [F64]) -> F64 {
  var total = 0.0, meters = 0.0
  for strip in @strips {
    var lost = 0.0, wanted = 0.0
    for leg in strip.legs {
      lost = min(@supply, lost + wanted) * leg.left
      wanted = breaths[leg.cage] * leg.exposure
    }

    total += (lost + average_loss(wanted, @supply - lost)) * strip.meters
    meters += strip.meters
  }

  @supply - total / meters
}
