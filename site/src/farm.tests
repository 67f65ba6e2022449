import json
import ./fixtures { a, b, pen_of, row_farm, row_of_three, sample_ahead, set_harvest }

test "a cage's capacity is its volume at the stocking limit" {
  var farm = row_farm([])
  expect farm.capacity(a(1)) == 47_123_880
  farm.max_density = 10
  expect farm.capacity(a(1)) == 31_415_920
}

test "a grid can't leave the lease or lie on another" {
  var farm = row_farm([])
  expect farm.moor('A', Mooring { ..row_of_three, east: 44 }) fails Misfit.outside_lease('A')
  expect farm.moor('B', Mooring { ..row_of_three, north: 129 }) fails Misfit.overlaps('A')
  expect farm.set_lease(Lease { width: 144, height: 200 }) fails Misfit.outside_lease('A')
  expect farm == row_farm([])
}

test "fish keep their row and column when a grid is reshaped" {
  var farm = row_farm([1, 2, 3])
  farm.moor('A', Mooring { ..row_of_three, rows: 2 })
  farm.set_pen(a(4), pen_of(4))
  farm.moor('A', Mooring { ..row_of_three, rows: 2, columns: 2 })
  expect farm.cages().map(cage => cage.stock.fish) == [1, 2, 4, 0]
}

test "a new grid takes the first free letter, and the others keep theirs" {
  var farm = row_farm([])
  expect farm.add_grid() == 'B'
  farm.set_pen(b(6), pen_of(7))
  farm.remove_grid('A')
  expect farm.add_grid() == 'A'
  expect farm.cages().last()?.id == b(6) and farm.fish() == 7
}

test "a small lease gets a single cage, and then is full" {
  var farm = row_farm([])
  farm.remove_grid('A')
  farm.set_lease(Lease { width: 50, height: 50 })
  expect farm.add_grid() == 'A' and farm.cages().size == 1
  expect farm.add_grid() fails Misfit.no_room
}

test "a farm has at most 120 cages" {
  var farm = row_farm([])
  forty = Mooring { east: 100, north: 30, rows: 4, columns: 10, diameter: 10, gap: 2 }
  farm.moor('A', forty)
  farm.moor('B', Mooring { ..forty, north: 90 })
  farm.moor('C', Mooring { ..forty, north: 150 })
  expect farm.add_grid() fails Misfit.too_many_cages
  expect farm.moor('D', Mooring { ..row_of_three, east: 250 }) fails Misfit.too_many_cages
}

test "a farm that's nearly full gets single cages" {
  var farm = row_farm([])
  farm.set_lease(Lease { width: 600, height: 300 })
  forty = Mooring { east: 100, north: 30, rows: 4, columns: 10, diameter: 10, gap: 2 }
  farm.moor('A', forty)
  farm.moor('B', Mooring { ..forty, north: 90 })
  farm.moor('C', Mooring { ..forty, north: 150, columns: 9 })
  expect farm.add_grid() == 'D' and farm.cages().size == 117
}

test "a farm has a grid for each letter, and no more" {
  var farm = row_farm([])
  farm.set_lease(Lease { width: 600, height: 300 })
  for i, letter in "ABCDEFGHIJKLMNOPQRSTUVWXY".chars.list() {
    farm.moor(letter, Mooring { east: 10 + 20 * i, north: 10, rows: 1, columns: 1, diameter: 10 })
  }

  expect farm.add_grid() == 'Z'
  expect farm.add_grid() fails Misfit.no_room
}

// A plan's file, written out so that those which people already have go on opening. Each of its
// grids has a letter, a place to the north and a number of columns.
fn plan_text(shapes: [(Str, Int, Int)]) -> Text {
  plan = `{"name":"Old","currents":[{"name":"Calm","toward":75,"speed":3.5,"temperature":26.5,`
    + `"saturation":96}],"max_density":12,"mixing":"weak","lease":{"width":300,"height":250},`
    + `"grids":[GRIDS]}`
  grid = `["LETTER",{"mooring":{"east":100,"north":NORTH,"heading":90,"rows":4,"columns":COLUMNS,`
    + `"diameter":10,"gap":2,"depth":8},"pens":[PENS]}]`
  pen = `{"net":"fouled","stock":{"fish":9000,"mean_grams":20}}`
  grids = shapes.map(((letter, north, columns)) => {
    shaped = grid.replace("NORTH", "{north}").replace("COLUMNS", "{columns}")
    shaped.replace("LETTER", letter).replace("PENS", List.filled(4 * columns, pen).join(","))
  })

  plan.replace("GRIDS", grids.join(","))
}

test "a plan's file is read as it was meant" {
  farm = json.decode<Farm>(plan_text([("B", 30, 2)]))
  expect farm.mixing == :weak and farm.max_density == 12 and farm.currents[0].speed == 3.5
  expect farm.pen(b(8)) == Pen { net: :fouled, stock: Stock { fish: 9000, mean_grams: 20 } }
  expect farm.cages().size == 8 and farm.lease.height == 250
  expect farm.growth == Growth { look_ahead: 0, temperature: 25.0, coefficient: 0.6 }
}

test "growth and harvests are saved, and a file can't get round their limits" {
  var farm = row_farm([])
  farm.growth = Growth { look_ahead: 16, temperature: 20.5, coefficient: 1.25 }
  farm.set_pen(a(1), Pen { stock: Stock { fish: 7, harvest: 52 } })
  saved = json.encode(farm)
  expect json.try_decode<Farm>(saved) == farm
  for (sound, damaged) in [(":16", ":17"), (":1.25", ":2.01"), (":52", ":53"), (":7,", ":0,")] {
    expect json.try_decode<Farm>(saved.replace(sound, damaged)) is none
  }
}

test "in a later week the fish have grown, and a harvested cage is empty but keeps its net" {
  var farm = row_farm([])
  farm.set_pen(a(1), Pen { net: :clogged, stock: Stock { fish: 5, harvest: 7 } })
  farm.set_pen(a(2), Pen { net: :fouled, stock: Stock { fish: 6, mean_grams: 480, harvest: 9 } })
  var typed = row_farm([])
  typed.set_pen(a(1), Pen { net: :clogged })
  typed.set_pen(a(2), Pen { net: :fouled, stock: Stock { fish: 6, mean_grams: 652, harvest: 1 } })
  expect farm.in_week(8) == typed and farm.in_week(0) == farm
}

test "a file can't get round the checks on grids" {
  full: List<(Str, Int, Int)> = [("A", 24, 10), ("B", 72, 10), ("C", 120, 10)]
  expect json.decode<Farm>(plan_text(full)).cages().size == 120
  expect json.try_decode<Farm>(plan_text(full + [("D", 200, 1)])) is none
  expect json.try_decode<Farm>(plan_text([("A", 24, 10), ("B", 71, 10)])) is none
  expect json.try_decode<Farm>(plan_text([("A", 23, 10)])) is none
  expect json.try_decode<Farm>(plan_text([("A", 24, 10), ("A", 72, 10)])) is none
  expect json.try_decode<Farm>(plan_text([("a", 24, 10)])) is none
}

test "a saved farm reads back, unless it has been edited to break a rule" {
  farm = row_farm([1, 2, 3])
  saved = json.encode(farm)
  expect json.try_decode<Farm>(saved) == farm
  expect json.try_decode<Farm>(saved.replace(`"east":100`, `"east":10`)) is none
  expect json.try_decode<Farm>(saved.replace(`"rows":1`, `"rows":2`)) is none
}

test "a swap moves whole stocks, and leaves the nets where they are" {
  var farm = row_farm([0, 5, 6])
  fry = Stock { fish: 9000, mean_grams: 20 }
  farm.set_pen(a(1), Pen { net: :fouled, stock: fry })
  expect farm.swap_stocks(Swap { first: a(1), second: a(3) })
  expect farm.pen(a(1)) == Pen { ..pen_of(6), net: :fouled }
  expect farm.pen(a(3)) == Pen { stock: fry }
}

test "a swap is refused if a stock is one fish too heavy for its new cage" {
  var farm = row_farm([39_270])
  farm.moor('B', Mooring { ..row_of_three, north: 30, diameter: 10 })  // Each holds 11,780,970 g.
  swap = each(Swap { first: a(1), second: b(1) }, Swap { first: b(1), second: a(1) })
  expect not farm.swap_stocks(swap)
  farm.set_pen(a(1), pen_of(39_269))
  expect farm.swap_stocks(swap)
  expect not farm.swap_stocks(Swap { first: b(1), second: b(4) })
}

// A4's stock reaches 56,650 kg in week 5 and 58,850 kg in week 6, and B3 holds 57.0 t.
test "a swap is refused if a stock would outgrow its new cage before it's harvested" {
  swap = each(Swap { first: a(4), second: b(3) }, Swap { first: b(3), second: a(4) })
  expect sample_ahead(5).can_swap(swap) and not sample_ahead(6).can_swap(swap)
  var farm = sample_ahead(16)
  set_harvest(edit farm, a(4), 6)
  expect not farm.swap_stocks(swap)
  set_harvest(edit farm, a(4), 5)
  expect farm.swap_stocks(swap)
  expect farm.stock_in(b(3)) == Stock { fish: 110_000, mean_grams: 420, harvest: 5 }
  expect farm.stock_in(a(4)) == Stock {}
}
