import ./geometry { Point }

const lease = Lease { width: 200, height: 100 }

// It's 90 m long and 60 m wide.
const six = Mooring { east: 100, north: 50, diameter: 20, gap: 10 }

fn is_at(point: Point, x: F64, y: F64) -> Bool {
  (point.x - x).abs() < 0.001 and (point.y - y).abs() < 0.001
}

test "cages are counted along each row, and turn with their grid" {
  expect is_at(six.cage_center(0), 70.0, 65.0)
  expect is_at(six.cage_center(2), 130.0, 65.0)
  expect is_at(six.cage_center(3), 70.0, 35.0)
  expect is_at(Mooring { ..six, heading: 0 }.cage_center(0), 85.0, 20.0)
}

test "a grid may touch the boundary, but not cross it" {
  expect lease.holds(Mooring { ..six, east: 45, north: 70 })
  expect not lease.holds(Mooring { ..six, east: each(44, 156) })
  expect not lease.holds(Mooring { ..six, north: each(29, 71) })
  expect not lease.holds(Mooring { ..six, heading: 45 })
}

test "a grid that's pushed out of the lease stops at its edge" {
  expect lease.place(six, Point { x: -40.0, y: 900.0 }) == Mooring { ..six, east: 45, north: 70 }
}

test "grids may share a rope, but no water" {
  expect not six.overlaps(Mooring { ..six, east: 190 })
  expect six.overlaps(Mooring { ..six, east: 189 })
  expect six.overlaps(Mooring { ..six, heading: 0, rows: 1, columns: 1 })
}

test "slanted grids can lie side by side" {
  slanted = Mooring { ..six, heading: 45 }
  expect not slanted.overlaps(Mooring { ..slanted, east: 185 })
  expect slanted.overlaps(Mooring { ..slanted, east: 184 })
}

test "every cage of a grid that the lease holds is inside it" (mooring: Mooring, site: Lease) {
  placed = site.tuck_in(mooring)
  if not site.holds(placed) { return }
  radius = F64(placed.diameter) / 2.0
  for index in 0..placed.rows * placed.columns {
    center = placed.cage_center(index)
    expect radius < center.x < F64(site.width) - radius
    expect radius < center.y < F64(site.height) - radius
  }
}

test "the cages of grids that don't overlap never touch" (a: Mooring, b: Mooring) {
  if a.overlaps(b) { return }
  for i in 0..a.rows * a.columns {
    for j in 0..b.rows * b.columns {
      between = a.cage_center(i) - b.cage_center(j)
      expect between.x.hypot(between.y) > F64(a.diameter + b.diameter) / 2.0
    }
  }
}
