// A current that's typical of the site, and the water that it brings.
import json { Json }
import unicode

// Parts per thousand, which is usual in the Aegean and the Ionian.
const salinity = 39.0

pub type Name = Text where not it.is_blank() and it.char_count() <= 40, "Use 1 to 40 characters."

// Degrees clockwise from north.
pub type Bearing = Int where 0 <= it <= 359, "Enter a bearing from 0 to 359."

pub type Tenths = Decimal(1)

// Centimeters a second. Water that doesn't move has no upstream, so it can't be 0.
pub type Speed = Tenths where 0.5 <= it <= 100.0, "Enter a speed from 0.5 to 100."
pub type Celsius = Tenths where 8.0 <= it <= 34.0, "Enter a temperature from 8 to 34."
pub type Saturation = Int where 30 <= it <= 130, "Enter a percentage from 30 to 130."

pub data Current {
  name: Name,
  toward: Bearing,
  speed: Speed,
  temperature: Celsius,
  saturation: Saturation,
}

pub Current is Json

// Spaces at the ends of a name can't be seen, so they don't count.
pub fn Current.is_called(self, name: Str) -> Bool { unicode.trim(@name) == unicode.trim(name) }

pub fn Current.meters_a_second(self) -> F64 { F64(@speed.units) / 1000.0 }
pub fn Current.celsius(self) -> F64 { F64(@temperature.units) / 10.0 }

// The oxygen in the water before it meets any cage, in mg/L.
pub fn Current.supply(self) -> F64 { solubility(@celsius()) * F64(@saturation) / 100.0 }

// The oxygen in seawater that's saturated with air, in mg/L, by the formula of Weiss (1970).
fn solubility(celsius: F64) -> F64 {
  t = (celsius + 273.15) / 100.0
  fresh = -173.4292 + 249.6339 / t + 143.3483 * t.ln() - 21.8492 * t
  salt = salinity * (-0.033096 + 0.014259 * t - 0.0017 * t * t)
  milligrams_a_milliliter = 1.42905
  (fresh + salt).exp() * milligrams_a_milliliter
}

// The nearest of the compass's eight points.
pub fn compass_point(bearing: Bearing) -> Str {
  ["N", "NE", "E", "SE", "S", "SW", "W", "NW"][(bearing + 22) / 45 % 8]
}
