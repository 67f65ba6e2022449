import ./geometry { Point }

const lease = Lease { width: 200, height: 100 }

// It's 90 m long and 60 m wide.
const six = Mooring { east: 100, north: 50, diameter: 20, gap: 10 }

fn is_at(point: Point, x: F64, y: F64) -> Bool {
  (point.x - x).abs() < 0.001 and (point.y - y).abs() < 0.001
}

test "cages are counted along each row, and turn with their grid" {
  expect is_at(six.cage_center(0), 70.0, 65.0)
  expect is_at(six.cage_center(2), 130.0, 65.0)
  expect is_at(six.cage_center(3), 70.0, 35.0)
  expect is_at(Mooring { ..six, heading: 0 }.cage_center(0), 85.0, 20.0)
}

test "a grid may touch the boundary, but not cross it" {
  expect lease.holds(Mooring { ..six, east: 45, north: 70 })
  expect not lease.holds(Mooring { ..six, east: each(44, 156) })
  expect not lease.holds(Mooring { ..six, north: each(29, 71) })
  expect not lease.holds(Mooring { ..six, heading: 45 })
}

test "a grid that's pushed out of the lease stops at its edge" {
  expect lease.place(six, Point { x: -40.0, y: 900.0 }) == Mooring { ..six, east: 45, north: 70 }
}

test "grids may share a rope, but no water" {
  expect not six.overlaps(Mooring { ..six, east: 190 })
  expect six.overlaps(Mooring { ..six, east: 189 })
  expect six.overlaps(Mooring { ..six, heading: 0, rows: 1, columns: 1 })
}

test "slanted grids can lie side by side" {
  slanted = Mooring { ..six, heading: 45 }
  expect not slanted.overlaps(Mooring { ..slanted, east: 185 })
  expect slanted.overlaps(Mooring { ..slanted, east: 184 })
}

test "every cage of a grid that the lease holds is inside it" (mooring: Mooring, site: Lease) {
  placed = site.tuck_in(mooring)
  if not site.holds(placed) { return }
  radius = F64(placed.diameter) / 2.0
  for index in 0..placed.rows * placed.columns {
    center = placed.cage_center(index)
    expect radius < center.x < F64(site.width) - radius
    expect radius < center.y < F64(site.height) - radius
  }
}

test "the cages of grids that don't overlap never touch" (a: Mooring, b: Mooring) {
  if a.overlaps(b) { return }
  for i in 0..a.rows * a.columns {
    for j in 0..b.rows * b.columns {
      between = a.cage_center(i) - b.cage_center(j)
      expect between.x.hypot(between.y) > F64(a.diameter + b.diameter) / 2.0
    }
  }
}

// A slow model, which knows only a grid's figures. It gives the point that's this many squares
// along the rows and to their right, from the outer corner of the first cage's square.
fn rope_point(mooring: Mooring, along: F64, right: F64) -> Point {
  side = F64(mooring.diameter + mooring.gap)
  ahead = (along - F64(mooring.columns) / 2.0) * side
  aside = (right - F64(mooring.rows) / 2.0) * side
  angle = F64(mooring.heading).to_radians()
  Point {
    x: F64(mooring.east) + ahead * angle.sin() + aside * angle.cos(),
    y: F64(mooring.north) + ahead * angle.cos() - aside * angle.sin(),
  }
}

// These go clockwise.
fn corners(mooring: Mooring) -> List<Point> {
  (length, width) = (F64(mooring.columns), F64(mooring.rows))
  [(0.0, 0.0), (length, 0.0), (length, width), (0.0, width)].map(
    ((along, right)) => rope_point(mooring, along, right)
  )
}

test "each cage of every shape of grid is in the middle of its own square" (start: Mooring) {
  for rows in 1..=4 {
    for columns in 1..=10 {
      mooring = Mooring { ..start, rows, columns }
      var index = 0
      for row in 0..rows {
        for column in 0..columns {
          middle = rope_point(mooring, F64(column) + 0.5, F64(row) + 0.5)
          expect is_at(mooring.cage_center(index), middle.x, middle.y)
          index += 1
        }
      }
    }
  }
}

test "the last cage of four rows is three squares to the right of the first row" {
  expect is_at(Mooring { ..six, rows: 4 }.cage_center(11), 130.0, 5.0)
}

// How many meters the grid's farthest corner is past the boundary, or negative if it's inside.
fn overhang(site: Lease, mooring: Mooring) -> F64 {
  past = corners(mooring).flat_map(it => {
    [-it.x, -it.y, it.x - F64(site.width), it.y - F64(site.height)]
  })

  past.sorted_by(meters => -meters)[0]
}

test "a lease holds a grid just when its four corners are inside" (start: Mooring, site: Lease) {
  placed = site.tuck_in(start)
  for at in 0..=1000 {
    for mooring in [Mooring { ..placed, east: at }, Mooring { ..placed, north: at }] {
      expect site.holds(mooring) == (overhang(site, mooring) <= 0.001)
    }
  }
}

// The square meters that two grids share, found by cutting one along each side of the other.
fn shared_area(a: Mooring, b: Mooring) -> F64 {
  var shape = corners(a)
  sides = corners(b)
  for i, from in sides {
    inward = (sides[(i + 1) % 4] - from).turned_right()
    var kept = List<Point>()
    for j, point in shape {
      next = shape[(j + 1) % shape.size]
      (depth, next_depth) = ((point - from).dot(inward), (next - from).dot(inward))
      if depth >= 0.0 { kept.push(point) }
      if depth * next_depth < 0.0 {
        kept.push(point + (next - point) * (depth / (depth - next_depth)))
      }
    }

    shape = kept
  }

  var doubled = 0.0
  for j, point in shape {
    doubled += point.turned_right().dot(shape[(j + 1) % shape.size])
  }

  doubled.abs() / 2.0
}

// Two grids that are drawn at random are seldom close, so this slides one right across the other.
test "grids overlap just when they share some water" (first: Mooring, second: Mooring, miss: i8) {
  still = Mooring { ..first, east: 500, north: 500 }
  for at in 0..=1000 {
    for (east, north) in [(at, 500 + Int(miss)), (500 + Int(miss), at)] {
      moved = Mooring { ..second, east, north }
      area = shared_area(still, moved)

      // Ropes may cross by a millimeter, which along the longest side is 1.1 m².
      expect if still.overlaps(moved) { area > 1e-7 } else { area <= 1.1 }
    }
  }
}
