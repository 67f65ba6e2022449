// One cage, with all that's needed to work out its oxygen.
import ./geometry { Point }
import ./grid { Net }
import ./mooring { Depth, Diameter }
import ./stock { Stock }

pub type Letter = Char where it is 'A'..='Z'

// Kilograms of fish in a cubic meter.
pub type Density = Int where 5 <= it <= 40, "Enter a limit from 5 to 40."

pub data CageId { grid: Letter, index: Size }

pub fn CageId.name(self) -> Text { "{@grid}{@index + 1}" }

pub data Cage {
  id: CageId,
  center: Point,
  diameter: Diameter,
  depth: Depth,
  net: Net,
  stock: Stock,
}

pub fn Cage.radius(self) -> F64 { F64(@diameter) / 2.0 }
pub fn Cage.liters(self) -> Int { net_volume(@diameter, @depth) }

// The liters in a net. It is a cylinder, and π/4 is 0.785398.
pub fn net_volume(diameter: Diameter, depth: Depth) -> Int {
  diameter * diameter * depth * 785_398 / 1000
}
