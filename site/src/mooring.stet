// Where a grid of cages lies in the lease, and the room that it takes.
import json { Json }
import ./current { Bearing }
import ./geometry { Point, Rectangle, tolerance }

pub type Side = Int where 50 <= it <= 1000, "Enter a length from 50 to 1,000 m."
pub type Offset = Int where 0 <= it <= 1000, "Enter a distance from 0 to 1,000 m."
pub type Rows = Int where 1 <= it <= 4, "Enter from 1 to 4 rows."
pub type Columns = Int where 1 <= it <= 10, "Enter from 1 to 10 cages."
pub type Diameter = Int where 10 <= it <= 50, "Enter a diameter from 10 to 50 m."
pub type Gap = Int where 2 <= it <= 60, "Enter a gap from 2 to 60 m."
pub type Depth = Int where 4 <= it <= 25, "Enter a depth from 4 to 25 m."

// Positions are measured from its southwest corner.
pub data Lease { width: Side, height: Side }
pub Lease is Json

// Each cage is in the middle of a square of ropes. `east` and `north` locate the center of the
// whole grid, and its rows run toward `heading`.
pub data Mooring {
  east: Offset,
  north: Offset,
  heading: Bearing = 90,
  rows: Rows = 2,
  columns: Columns = 3,
  diameter: Diameter = 25,
  gap: Gap = 10,
  depth: Depth = 10,
}

pub Mooring is Json

// The distance between the centers of neighboring cages.
pub fn Mooring.pitch(self) -> F64 { F64(@diameter + @gap) }

pub fn Mooring.outline(self) -> Rectangle {
  Rectangle {
    center: Point { x: F64(@east), y: F64(@north) },
    ahead: Point.toward(@heading),
    length: F64(@columns) * @pitch(),
    width: F64(@rows) * @pitch(),
  }
}

// Cages are counted along the first row, and then along each row to the right of that.
pub fn Mooring.cage_center(self, index: Int) -> Point {
  outline = @outline()
  ahead = F64(index % @columns) - F64(@columns - 1) / 2.0
  right = F64(index / @columns) - F64(@rows - 1) / 2.0
  outline.center + (outline.ahead * ahead + outline.ahead.turned_right() * right) * @pitch()
}

pub fn Mooring.overlaps(self, other: Mooring) -> Bool { @outline().overlaps(other.outline()) }

// The whole meters that have to be free on each side of its center, to the east and to the north.
fn Mooring.clearance(self) -> (Int, Int) {
  east = @outline().reach(Point { x: 1.0, y: 0.0 }) - tolerance
  north = @outline().reach(Point { x: 0.0, y: 1.0 }) - tolerance
  (east.ceil().to_int_clamped(0, 10_000), north.ceil().to_int_clamped(0, 10_000))
}

pub fn Lease.holds(self, mooring: Mooring) -> Bool {
  (east, north) = mooring.clearance()
  east <= mooring.east <= @width - east and north <= mooring.north <= @height - north
}

// Moves a mooring as near to `wanted` as the lease allows. One that's too large still sticks out.
pub fn Lease.place(self, mooring: Mooring, wanted: Point) -> Mooring {
  (east, north) = mooring.clearance()
  Mooring {
    ..mooring,
    east: nearest_offset(wanted.x, east, @width),
    north: nearest_offset(wanted.y, north, @height),
  }
}

fn nearest_offset(wanted: F64, clearance: Int, side: Side) -> Offset {
  if 2 * clearance > side { return side / 2 }
  wanted.round().to_int_clamped(clearance, side - clearance)
}

// Slides a mooring back from the boundary, if it has been turned or enlarged across that.
pub fn Lease.tuck_in(self, mooring: Mooring) -> Mooring {
  @place(mooring, mooring.outline().center)
}
