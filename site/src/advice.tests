import ./cage { CageId }
import ./current { Bearing, Current, Speed }
import ./farm { Mixing }
import ./fixtures {
  a, b, calm_sample, eastward, exchanged, growing_farm, harvested_sample, largest_farm, mixed_farm,
  pen_of, row_farm, row_of_three, sample_ahead, set_harvest, steps_for, suggestions_for,
}
import ./growth { Coefficient }
import ./grid { Net, Pen }
import ./mooring { Mooring }
import ./sample { sample_farm }
import ./swap_model { endangers, first_victim, is_forbidden, least_shortfall, lowest, shortfall }

fn swaps_for(farm: Farm) -> List<Swap> { steps_for(farm).map(step => step.swap) }

test "nothing is suggested for a farm that's well, that's even, or that has no cages" {
  expect swaps_for(row_farm([10_000, 0, 30_000])).is_empty()
  expect swaps_for(row_farm([150_000, 150_000, 150_000])).is_empty()
  var bare = row_farm([])
  bare.remove_grid('A')
  expect swaps_for(bare).is_empty()
}

test "a stock moves out of a crowded row, but only to a cage that can hold it" {
  var farm = row_farm([100_000, 150_000, 100_000])
  aside = Mooring { ..row_of_three, north: 30, columns: 1 }
  farm.moor('B', aside)
  expect swaps_for(farm).first() == Swap { first: a(2), second: b(1) }
  farm.moor('B', Mooring { ..aside, depth: 6 })
  expect swaps_for(farm).all(swap => swap.second != b(1))
}

// Parts of A3 have no oxygen at all.
fn dry_row(fish_in_a2: Int) -> Farm {
  var farm = row_farm([40_000, fish_in_a2, 150_000])
  farm.currents = [Current { ..eastward, speed: 0.5 }]
  farm.moor('B', Mooring { ..row_of_three, north: 30, columns: 1 })
  farm.set_pen(b(1), pen_of(120_000))
  farm
}

// The quick guess takes this swap for no help.
test "a swap is found for a row whose water runs out of oxygen" {
  expect swaps_for(dry_row(80_000)).first() == Swap { first: a(1), second: a(2) }
}

// A3 ⇄ B1 would lift A3 from 0.53 to 0.63, but only by moving in fish that had 4.51.
test "well fish aren't moved into water that has run out" {
  expect swaps_for(dry_row(120_000)).is_empty()
}

test "no swap lowers the worst cage's oxygen, or moves a stock again" (
  pens: [(u8, u8, Net); 6],
  toward: Bearing,
  mixing: Mixing,
) {
  var farm = mixed_farm(pens, toward, mixing)
  steps = steps_for(farm)
  for step in steps {
    before = lowest(farm)
    expect farm.swap_stocks(step.swap) and farm == step.after
    expect lowest(farm) >= before
  }

  expect Set.of(steps.flat_map(step => [step.swap.first, step.swap.second])).size == 2 * steps.size
}

// Each swap is the best allowed one that's left, and the list only stops short if none is
// worthwhile.
fn expect_best_swaps(start: Farm) {
  var farm = copy start, moved = List<CageId>()
  steps = steps_for(farm)
  for step in steps {
    expect not is_forbidden(farm, step.swap, step.after)
    expect shortfall(step.after) == least_shortfall(farm, moved) <= shortfall(farm) - 500
    farm = step.after
    moved.extend([step.swap.first, step.swap.second])
  }

  if steps.size < 5 { expect least_shortfall(farm, moved) > shortfall(farm) - 500 }
}

test "no swap is missed in ordinary currents, behind clean nets" (
  pens: [(u8, u8); 6],
  toward: Bearing,
  mixing: Mixing,
) {
  expect_best_swaps(mixed_farm(pens.map(pen => (pen.0 / 2, pen.1, Net.clean)), toward, mixing))
}

type Slack = Speed where it <= 3.0

test "no swap is missed in slack water, behind any nets" (
  pens: [(u8, u8, Net); 6],
  toward: Bearing,
  speed: Slack,
  mixing: Mixing,
) {
  var farm = mixed_farm(pens.map(pen => (pen.0 / 2, pen.1, pen.2)), toward, mixing)
  for edit current in farm.currents { current.speed = speed }

  expect_best_swaps(farm)
}

test "no swap is missed on the sample farm, as its calm slackens and its nets foul" {
  set_time_limit(120s)
  var farm = calm_sample(each(0.5, 1.0, 3.5))
  net = each(Net.clean, Net.clogged)
  for cage in farm.cages() { farm.set_pen(cage.id, Pen { net, stock: cage.stock }) }

  expect_best_swaps(farm)
}

test "the sample farm gets five swaps, and none is missed" {
  expect steps_for(sample_farm).size == 5
  expect_best_swaps(sample_farm)
}

test "a swap that would barely help isn't suggested" {
  var farm = row_farm([100_000, 100_000, 100_000])
  farm.currents = [eastward]
  farm.set_pen(a(2), pen_of(106_000))
  expect least_shortfall(farm, []) < shortfall(farm) and swaps_for(farm).is_empty()
}

test "the largest farm gets five swaps, and no more" {
  set_time_limit(120s)
  farm = largest_farm()
  steps = steps_for(farm)
  expect steps.size == 5 and steps[4].after.fish() == farm.fish()
  expect shortfall(steps[4].after) < shortfall(farm)
}

test "the largest farm gets five swaps in slack water" {
  set_time_limit(120s)
  var farm = largest_farm()
  for edit current in farm.currents { current.speed = 0.5 }

  expect steps_for(farm).size == 5
}

test "no swap is missed, and none is forbidden, as the fish grow and are harvested" (
  pens: [(u8, u8, Net); 6],
  harvests: [u8; 6],
  coefficient: Coefficient,
  toward: Bearing,
  speed: Slack,
  mixing: Mixing,
) {
  set_time_limit(120s)
  var farm =
    growing_farm(mixed_farm(pens.map(it => (it.0 / 2, it.1, it.2)), toward, mixing), harvests)
  farm.growth.coefficient = coefficient
  farm.currents[0].speed = speed
  expect_best_swaps(farm)
}

test "with a look-ahead, the sample farm's swaps are as good as a full search finds" {
  set_time_limit(120s)
  var farm = if each(false, true) { harvested_sample() } else { sample_ahead(16) }
  farm.currents[0].speed = each(1.0, 3.5)
  expect_best_swaps(farm)
}

test "a swap that's harmless today and in the last week is forbidden by a week between" {
  var farm = calm_sample(2.5, weeks: 8)
  set_harvest(edit farm, a(4), 1)
  expect swaps_for(farm).map(it => (it.first, it.second))
    == [(a(8), b(3)), (a(3), b(6)), (a(6), b(1)), (a(2), b(2))]

  steps = steps_for(farm)
  (before, swap) = (steps[2].after, Swap { first: a(1), second: a(4) })
  after = exchanged(before, [(a(1), a(4))])
  expect before.can_swap(swap) and shortfall(after) < shortfall(steps[3].after)
  expect [0, 2, 8].map(week => endangers(before.in_week(week), swap, after.in_week(week)))
    == [false, true, false]
}

test "the largest farm gets five allowed swaps over 16 weeks, with harvests in every week" {
  set_time_limit(5m)
  var farm = largest_farm()
  farm.growth.look_ahead = 16
  for i, cage in farm.cages() { set_harvest(edit farm, cage.id, i * 7 % 30) }

  steps = steps_for(farm)
  expect steps.size == 5 and steps[4].after.fish() == farm.fish()
  expect not is_forbidden(steps[3].after, steps[4].swap, steps[4].after)
  expect shortfall(steps[4].after) < shortfall(farm)
}

// On today's plan, a later swap is warned against just if it's forbidden, and is otherwise
// suggested alone just if it's worthwhile.
fn expect_swaps_alone(farm: Farm) {
  for i, suggestion in suggestions_for(farm) {
    expect (suggestion.alone is none) == (i == 0)
    swap = suggestion.step.swap
    after = exchanged(farm, [(swap.first, swap.second)])
    expect farm.can_swap(swap)
    cut = shortfall(farm) - shortfall(after)
    match suggestion.alone else continue {
      :worthwhile(alone) => {
        expect cut >= 500 and not is_forbidden(farm, swap, after)
        expect alone.swap == swap and alone.after == after
      }
      :not_worthwhile => expect cut < 500 and not is_forbidden(farm, swap, after)
      :harmful(victim) => expect victim == first_victim(farm, swap, after)
    }
  }
}

test "a swap is suggested alone just if it's worthwhile and allowed on today's plan" (
  pens: [(u8, u8, Net); 6],
  harvests: [u8; 6],
  toward: Bearing,
  speed: Slack,
  mixing: Mixing,
) {
  set_time_limit(120s)
  var farm = mixed_farm(pens.map(it => (it.0 / 2, it.1, it.2)), toward, mixing)
  farm.currents[0].speed = speed
  expect_swaps_alone(if each(false, true) { growing_farm(farm, harvests) } else { farm })
}

test "on the sample farm, in many calms, each swap alone is judged as a full survey judges it" {
  set_time_limit(120s)
  expect_swaps_alone(calm_sample(each(1.0, 2.0, 3.5), each(80, 96), each(75, 105), each(0, 4)))
}

test "a swap that would barely help alone isn't suggested alone" {
  farm = calm_sample(5.0, saturation: 70, toward: 60)
  fifth = suggestions_for(farm)[4]
  swap = fifth.step.swap
  after = exchanged(farm, [(swap.first, swap.second)])
  expect farm.can_swap(swap) and 330 <= shortfall(farm) - shortfall(after) <= 350
  expect not is_forbidden(farm, swap, after) and fifth.alone is some(:not_worthwhile)
}

test "a swap that would do harm alone is warned against, however much it cuts the shortfall" {
  (farm, number) = each(
    (calm_sample(3.5), 5),  // A stock would drop from 5.81 to 3.96, with no cage Critical.
    (calm_sample(1.0), 4),  // A stock would drop from 5.07 to 1.34.
    (calm_sample(1.5), 2),  // This is a rescue after the first swap, but not alone.
    (calm_sample(1.0, weeks: 4), 2),  // A stock would be newly Low, but not until week 2.
    (calm_sample(2.0, saturation: 80, toward: 105), 2),  // The farm's lowest would fall.
  )

  suggestion = suggestions_for(farm)[number - 1]
  swap = suggestion.step.swap
  after = exchanged(farm, [(swap.first, swap.second)])
  expect farm.can_swap(swap) and shortfall(after) < shortfall(farm) - 500
  expect is_forbidden(farm, swap, after)
  expect suggestion.alone is some(:harmful(victim)) and victim == first_victim(farm, swap, after)
}
