import ./fixtures { b, eastward, pen_of, row_farm, row_of_three }

fn lowest_on_dial(farm: Farm, letter: Letter, heading: Int) -> Int? {
  try_headings(farm, letter).first_where(trial => trial.heading == heading)?.lowest
}

test "the dial counts other grids' wakes, but not their cages" {
  var farm = row_farm([0, 100_000, 0])
  farm.currents = [eastward]
  farm.moor('B', Mooring { ..row_of_three, east: 250, columns: 1 })
  farm.set_pen(b(1), pen_of(100_000))
  expect lowest_on_dial(farm, 'A', 0) == 551

  // B1 is behind three nets, so it has 5.768 - 0.647 - 0.493.
  expect lowest_on_dial(farm, 'B', 0) == 463
}

test "the dial slides a grid back from the boundary, but not past another grid" {
  var farm = row_farm([100_000, 100_000, 100_000])
  farm.moor('A', Mooring { ..row_of_three, north: 15 })
  expect lowest_on_dial(farm, 'A', 0) == 551
  farm.moor('B', Mooring { ..row_of_three, north: 60 })
  expect lowest_on_dial(farm, 'A', 0) is none and lowest_on_dial(farm, 'A', 90) == 420
}
