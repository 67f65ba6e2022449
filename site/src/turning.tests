import ./cage { CageId }
import ./current { Current }
import ./farm { Mixing }
import ./fixtures {
  a, b, calm_sample, eastward, growing_farm, harvested_sample, mixed_farm, pen_of, row_farm,
  row_of_three, set_harvest,
}
import ./grid { Net }

fn lowest_on_dial(farm: Farm, letter: Letter, heading: Int) -> Int? {
  try_headings(farm, letter).trials.first_where(trial => trial.heading == heading)?.lowest
}

test "the dial counts other grids' wakes, but not their cages" {
  var farm = row_farm([0, 100_000, 0])
  farm.currents = [eastward]
  farm.moor('B', Mooring { ..row_of_three, east: 250, columns: 1 })
  farm.set_pen(b(1), pen_of(100_000))
  expect lowest_on_dial(farm, 'A', 0) == 551

  // B1 is behind three nets, so it has 5.768 - 0.647 - 0.493.
  expect lowest_on_dial(farm, 'B', 0) == 463
}

test "the dial slides a grid back from the boundary, but not past another grid" {
  var farm = row_farm([100_000, 100_000, 100_000])
  farm.moor('A', Mooring { ..row_of_three, north: 15 })
  expect lowest_on_dial(farm, 'A', 0) == 551
  farm.moor('B', Mooring { ..row_of_three, north: 60 })
  expect lowest_on_dial(farm, 'A', 0) is none and lowest_on_dial(farm, 'A', 90) == 420
}

// Each stocked cage's figure, by a full survey, in the order of the cages.
fn figures(farm: Farm) -> List<(CageId, Int)> {
  rate_cages(farm).filter(it => it.has_fish()).map(it => (it.cage.id, Int(it.oxygen())))
}

fn grid_lowest(farm: Farm, letter: Letter) -> Int? {
  figures(farm).filter(it => it.0.grid == letter).map(it => it.1).min()
}

// The cages of other grids that are newly Low or Critical, or under the farm's old lowest figure.
fn shaded_cages(before: Farm, letter: Letter, after: Farm) -> List<(CageId, Int)> {
  had = Map.of(figures(before), it => it)
  figures(after).filter(((id, now)) => {
    is_harmed = [400, 300].any(limit => now < limit <= had[id]) or had.all((_, was) => now < was)
    id.grid != letter and is_harmed
  })
}

// Whether in this week a heading shades a cage, or lowers the farm's lowest.
fn does_harm(today: Farm, letter: Letter, heading: Bearing, week: Week) -> Bool {
  before = today.in_week(week)
  after = turned(before, letter, heading) else panic("there's room")
  not shaded_cages(before, letter, after).is_empty()
    or (figures(after).map(it => it.1).min() else 0)
      < (figures(before).map(it => it.1).min() else 0)
}

fn expect_right_dial(today: Farm, letter: Letter, week: Week = 0) {
  dial = try_headings(today, letter, shown_week: week)
  farm = today.in_week(week)
  present = grid_lowest(farm, letter) else 0
  var helpful = List<(Bearing, Int)>(), has_higher = false
  for trial in dial.trials {
    after = turned(farm, letter, trial.heading) else continue
    lowest = grid_lowest(after, letter) else continue
    shaded = shaded_cages(farm, letter, after)
    expect trial.lowest == lowest
    expect trial.shaded.map(it => (it.cage, Int(it.now))) == shaded.min_by(it => it.1)
    if lowest > present { has_higher = true }
    if lowest > present and shaded.is_empty() { helpful.push((trial.heading, lowest)) }
  }

  weeks = List.filled_by(today.growth.look_ahead + 1, it => it)
  var best: Int? = none, passed_over = List<Int>()
  for (heading, _) in helpful.sorted_by(it => (-it.1, it.0)) {
    if weeks.any(it => does_harm(today, letter, heading, it)) {
      passed_over.push(heading)
    } else {
      best = heading
      break
    }
  }

  expect dial.offer?.heading == best and dial.has_higher == has_higher
  expect dial.vetoes.map(it => Int(it.heading)) == passed_over
  for veto in dial.vetoes {
    expect veto.victim.week != week and does_harm(today, letter, veto.heading, veto.victim.week)
  }
}

test "the dial agrees with a full survey of every heading" (
  pens: [(u8, u8, Net); 6],
  toward: Bearing,
  heading: Bearing,
  mixing: Mixing,
) {
  var farm = mixed_farm(pens, toward, mixing)
  farm.moor('A', Mooring { ..row_of_three, east: 80, heading })
  expect_right_dial(farm, each('A', 'B'))
}

test "the sample farm's dial agrees with a full survey, as its calm turns and slackens" {
  set_time_limit(120s)
  farm = calm_sample(each(0.5, 1.5, 2.5), toward: each(105, 120, 290))
  expect_right_dial(farm, each('A', 'B'))
}

// Turned north, grid A puts a cage in front of both B1 and B3, which had fresh water.
test "of equally shaded cages, the dial names the first" {
  var farm = row_farm([100_000, 100_000, 100_000])
  farm.currents = [Current { ..eastward, speed: 0.5 }]
  farm.moor('B', Mooring { ..row_of_three, east: 250, heading: 0 })
  for n in 1..=3 { farm.set_pen(b(n), pen_of(100_000)) }

  shaded = shaded_cages(farm, 'A', turned(farm, 'A', 0) else panic("there's room"))
  expect shaded.map(it => it.0) == [b(1), b(3)] and shaded[0].1 == shaded[1].1
  expect try_headings(farm, 'A').trials[0].shaded?.cage == b(1)
}

test "a heading that's off the dial isn't given up for one that's no better" {
  var farm = row_farm([100_000, 100_000, 100_000])
  farm.moor('A', Mooring { ..row_of_three, heading: 7 })
  expect try_headings(farm, 'A').offer is none
}

test "in any week the dial agrees with a full survey of every heading and week" (
  pens: [(u8, u8, Net); 6],
  harvests: [u8; 6],
  toward: Bearing,
  heading: Bearing,
  week: u8,
) {
  var farm = growing_farm(mixed_farm(pens, toward, :moderate), harvests)
  farm.moor('A', Mooring { ..row_of_three, east: 80, heading })
  expect_right_dial(farm, each('A', 'B'), week: Int(week % 5))
}

test "the sample farm's dial agrees with a full survey, as its stocks are harvested" {
  set_time_limit(120s)
  var farm = harvested_sample()
  farm.currents[0].toward = each(105, 290)
  farm.currents[0].speed = 2.0
  expect_right_dial(farm, each('A', 'B'), week: each(0, 6))
}

test "a week with no fish left rules out no heading" {
  var farm = row_farm([100_000, 100_000, 100_000])
  farm.growth.look_ahead = 2
  for number in 1..=3 { set_harvest(edit farm, a(number), 1) }

  expect try_headings(farm, 'A').offer?.heading == 0
  expect try_headings(farm, 'A', shown_week: 2).trials.all(it => it.lowest is none)
}
