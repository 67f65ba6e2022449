// A numbered arc between the two cages of each suggested swap.
import ../cage { Cage, CageId }
import ../geometry { Point }
import ../plan
import ./frame { coordinates }

pub view SwapArcs(unit: F64) {
  for index, step in plan.suggestions key index {
    first = find_cage(step.swap.first) else continue
    second = find_cage(step.swap.second) else continue
    middle = (first.center + second.center) * 0.5
    bend = middle + (second.center - first.center).turned_right() * -0.3
    path =
      "M {coordinates(rim(first, bend))} Q {coordinates(bend)} {coordinates(rim(second, bend))}"
    <g class="swap-arc" aria-hidden="true">
      <path class="casing" d={path}/>
      <path d={path}/>
      <g transform="translate({coordinates(apex(first, bend, second))}) scale({unit})">
        <circle r="12"/>
        <text y="5.5">{index + 1}</text>
      </g>
    </g>
  }
}

fn find_cage(id: CageId) -> Cage? { plan.verdicts.first_where(it => it.cage.id == id)?.cage }

// The point of a cage's edge that faces `toward`.
fn rim(cage: Cage, toward: Point) -> Point {
  away = toward - cage.center
  cage.center + away * (cage.radius() / away.x.hypot(away.y))
}

fn apex(first: Cage, bend: Point, second: Cage) -> Point {
  (rim(first, bend) + rim(second, bend)) * 0.25 + bend * 0.5
}
