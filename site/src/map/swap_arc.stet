// An arc between the two cages of a suggested swap, with a ring round each.
import ../cage { Cage }
import ../farm { Swap }
import ../geometry { Point }
import ../plan
import ./frame { coordinates }

const ring_scale = 1.25

pub view SwapArc(swap: Swap) {
  live cages = plan.verdicts.map(verdict => verdict.cage)

  first = @cages.first_where(cage => cage.id == swap.first) else return
  second = @cages.first_where(cage => cage.id == swap.second) else return
  middle = (first.center + second.center) * 0.5
  bend = middle + (second.center - first.center).turned_right() * -0.3

  <g class="swap-arc" aria-hidden="true">
    <path d="M {coordinates(on_ring(first, bend))} Q {coordinates(bend)} {coordinates(on_ring(second, bend))}"/>
    for end in [first, second] key end.id.name() {
      <circle transform="translate({coordinates(end.center)})" r={end.radius() * ring_scale}/>
    }
  </g>
}

// The point of a cage's ring that faces `toward`.
fn on_ring(cage: Cage, toward: Point) -> Point {
  away = toward - cage.center
  cage.center + away * (cage.radius() * ring_scale / away.x.hypot(away.y))
}
