// Points and rectangles on the sea's surface, in meters, with x to the east and y to the north.

// Edges that are this close count as touching, so that rounding never makes them overlap.
pub const tolerance = 0.001

pub data Point { x: F64, y: F64 }
pub Point is vector

// One meter toward a bearing.
pub fn Point.toward(degrees: Int) -> Point {
  angle = F64(degrees).to_radians()
  Point { x: angle.sin(), y: angle.cos() }
}

pub fn Point.dot(self, other: Point) -> F64 { @x * other.x + @y * other.y }
pub fn Point.turned_right(self) -> Point { Point { x: @y, y: -@x } }
pub fn Point.bearing(self) -> F64 { @x.atan2(@y).to_degrees() }

// `ahead` is one meter in the direction of its length.
pub data Rectangle { center: Point, ahead: Point, length: F64, width: F64 }

// How far it extends from its center in a direction.
pub fn Rectangle.reach(self, direction: Point) -> F64 {
  lengthwise = @ahead.dot(direction).abs() * @length
  crosswise = @ahead.turned_right().dot(direction).abs() * @width
  (lengthwise + crosswise) / 2.0
}

// Two rectangles are apart just when there's a gap between them along one of their sides.
pub fn Rectangle.overlaps(self, other: Rectangle) -> Bool {
  sides = [@ahead, @ahead.turned_right(), other.ahead, other.ahead.turned_right()]
  between = other.center - @center
  sides.all(side => between.dot(side).abs() + tolerance < @reach(side) + other.reach(side))
}
