// The part of the sea that the map shows. The drawing is in meters too, but its y points south.
import ../geometry { Point }
import ../mooring { Lease }

const aspect = 1.6
const margin = 1.16

pub data Frame { center: Point, width: F64, height: F64 }

// The map keeps its shape, whatever the lease's is.
pub fn Frame.around(lease: Lease) -> Frame {
  width = max(F64(lease.width), F64(lease.height) * aspect) * margin
  center = Point { x: F64(lease.width), y: F64(lease.height) } * 0.5
  Frame { center, width, height: width / aspect }
}

pub fn Frame.left(self) -> F64 { @center.x - @width / 2.0 }
pub fn Frame.top(self) -> F64 { -@center.y - @height / 2.0 }

// Labels are drawn in thousandths of the map's width, so that they keep their size on the screen.
pub fn Frame.unit(self) -> F64 { @width / 1000.0 }

pub fn coordinates(point: Point) -> Text { "{point.x.round_to(1)} {(0.0 - point.y).round_to(1)}" }
