import json
import ./fixtures { a, b, pen_of, row_farm, row_of_three }

test "a cage's capacity is its volume at the stocking limit" {
  var farm = row_farm([])
  expect farm.capacity(a(1)) == 47_123_880
  farm.max_density = 10
  expect farm.capacity(a(1)) == 31_415_920
}

test "a grid can't leave the lease or lie on another" {
  var farm = row_farm([])
  expect farm.moor('A', Mooring { ..row_of_three, east: 44 }) fails Misfit.outside_lease('A')
  expect farm.moor('B', Mooring { ..row_of_three, north: 129 }) fails Misfit.overlaps('A')
  expect farm.set_lease(Lease { width: 144, height: 200 }) fails Misfit.outside_lease('A')
  expect farm == row_farm([])
}

test "fish keep their row and column when a grid is reshaped" {
  var farm = row_farm([1, 2, 3])
  farm.moor('A', Mooring { ..row_of_three, rows: 2 })
  farm.set_pen(a(4), pen_of(4))
  farm.moor('A', Mooring { ..row_of_three, rows: 2, columns: 2 })
  expect farm.cages().map(cage => cage.stock.fish) == [1, 2, 4, 0]
}

test "a new grid takes the first free letter, and the others keep theirs" {
  var farm = row_farm([])
  expect farm.add_grid() == 'B'
  farm.set_pen(b(6), pen_of(7))
  farm.remove_grid('A')
  expect farm.add_grid() == 'A'
  expect farm.cages().last()?.id == b(6) and farm.fish() == 7
}

test "a small lease gets a single cage, and then is full" {
  var farm = row_farm([])
  farm.remove_grid('A')
  farm.set_lease(Lease { width: 50, height: 50 })
  expect farm.add_grid() == 'A' and farm.cages().size == 1
  expect farm.add_grid() fails Misfit.no_room
}

test "a farm has at most 120 cages" {
  var farm = row_farm([])
  forty = Mooring { east: 100, north: 30, rows: 4, columns: 10, diameter: 10, gap: 2 }
  farm.moor('A', forty)
  farm.moor('B', Mooring { ..forty, north: 90 })
  farm.moor('C', Mooring { ..forty, north: 150 })
  expect farm.add_grid() fails Misfit.too_many_cages
  expect farm.moor('D', Mooring { ..row_of_three, east: 250 }) fails Misfit.too_many_cages
}

test "a saved farm reads back, unless it has been edited to break a rule" {
  farm = row_farm([1, 2, 3])
  saved = json.encode(farm)
  expect json.try_decode<Farm>(saved) == farm
  expect json.try_decode<Farm>(saved.replace(`"east":100`, `"east":10`)) is none
  expect json.try_decode<Farm>(saved.replace(`"rows":1`, `"rows":2`)) is none
}

test "a swap moves whole stocks, and leaves the nets where they are" {
  var farm = row_farm([0, 5, 6])
  fry = Stock { fish: 9000, mean_grams: 20 }
  farm.set_pen(a(1), Pen { net: :fouled, stock: fry })
  expect farm.swap_stocks(Swap { first: a(1), second: a(3) })
  expect farm.pen(a(1)) == Pen { ..pen_of(6), net: :fouled }
  expect farm.pen(a(3)) == Pen { stock: fry }
}

test "a swap is refused if a stock is one fish too heavy for its new cage" {
  var farm = row_farm([39_270])
  farm.moor('B', Mooring { ..row_of_three, north: 30, diameter: 10 })  // Each holds 11,780,970 g.
  swap = each(Swap { first: a(1), second: b(1) }, Swap { first: b(1), second: a(1) })
  expect not farm.swap_stocks(swap)
  farm.set_pen(a(1), pen_of(39_269))
  expect farm.swap_stocks(swap)
  expect not farm.swap_stocks(Swap { first: b(1), second: b(4) })
}
