import ./current { Bearing }
import ./farm { Mixing }
import ./fixtures { a, b, mixed_farm, row_farm, row_of_three }
import ./grid { Net }
import ./mooring { Mooring }
import ./survey { worst_off }

fn swaps_for(farm: Farm) -> List<Swap> { suggest_swaps(farm).map(step => step.swap) }
fn lowest(farm: Farm) -> Int { worst_off(rate_cages(farm))?.oxygen() else 0 }

test "nothing is suggested for a farm that's well, that's even, or that has no cages" {
  expect swaps_for(row_farm([10_000, 0, 30_000])).is_empty()
  expect swaps_for(row_farm([150_000, 150_000, 150_000])).is_empty()
  var bare = row_farm([])
  bare.remove_grid('A')
  expect swaps_for(bare).is_empty()
}

test "a stock moves out of a crowded row, but only to a cage that can hold it" {
  var farm = row_farm([100_000, 150_000, 100_000])
  aside = Mooring { ..row_of_three, north: 30, columns: 1 }
  farm.moor('B', aside)
  expect swaps_for(farm).first() == Swap { first: a(2), second: b(1) }
  farm.moor('B', Mooring { ..aside, depth: 6 })
  expect swaps_for(farm).all(swap => swap.second != b(1))
}

test "no swap lowers the worst cage's oxygen, or moves a stock again" (
  pens: [(u8, u8, Net); 6],
  toward: Bearing,
  mixing: Mixing,
) {
  var farm = mixed_farm(pens, toward, mixing)
  steps = suggest_swaps(farm)
  for step in steps {
    before = lowest(farm)
    expect farm.swap_stocks(step.swap) and farm == step.after
    expect lowest(farm) >= before
  }

  expect Set.of(steps.flat_map(step => [step.swap.first, step.swap.second])).size == 2 * steps.size
}

// The sum of the squares of each stocked cage's shortfall from 5 mg/L.
fn shortfall(farm: Farm) -> F64 {
  stocked = rate_cages(farm).filter(verdict => verdict.has_fish())
  stocked.sum(verdict => (F64(max(0, 500 - verdict.oxygen())) / 100.0).powi(2))
}

test "the first swap is as good as any that a full search finds" (
  pens: [(u8, u8); 6],
  toward: Bearing,
  mixing: Mixing,
) {
  farm = mixed_farm(pens.map(pen => (pen.0 / 2, pen.1, Net.clean)), toward, mixing)
  suggested = shortfall(suggest_swaps(farm).first()?.after else farm)
  cages = farm.cages()
  for j, second in cages {
    for first in cages[..j] {
      var other = copy farm
      is_allowed = other.swap_stocks(Swap { first: first.id, second: second.id })

      // This allows for a gain that's too small to suggest, and for figures that are rounded.
      if is_allowed and lowest(other) > lowest(farm) { expect suggested <= shortfall(other) + 0.1 }
    }
  }
}
