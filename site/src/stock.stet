// The sea bass in one cage, and what they breathe.
import json { Json }

// A fed bass of 300 g, in water at 20 °C, uses about this many mg of oxygen per kg each hour.
const reference_rate = 210.0

pub const max_grams = 5000

pub type FishCount = Int where 0 <= it <= 2_000_000, "Enter from 0 to 2,000,000 fish."
pub type Grams = Int where 1 <= it <= max_grams, "Enter a weight from 1 to 5,000 g."
pub type HarvestWeek = Int where 0 <= it <= 52, "Enter a week from 0 to 52, or leave it blank."

// An empty cage has a stock of no fish. `harvest` is the last week that they're in the water.
pub data Stock { fish: FishCount = 0, mean_grams: Grams = 250, harvest: HarvestWeek? = none }
  where fish > 0 or harvest is none

pub Stock is Json

pub fn Stock.with_fish(self, fish: FishCount) -> Stock {
  Stock { ..self, fish, harvest: if fish == 0 { none } else { @harvest } }
}

pub fn Stock.is_harvested(self, week: Int) -> Bool { @harvest is some(last) and last < week }
pub fn Stock.grams(self) -> Int { @fish * @mean_grams }

// The oxygen that these fish use, in mg an hour. It doubles with every 10 °C, and a kilogram of
// small fish uses more than a kilogram of large ones.
pub fn Stock.breath(self, celsius: F64) -> F64 {
  size_factor = (F64(@mean_grams) / 300.0).pow(-0.2)
  warmth_factor = ((celsius - 20.0) / 10.0).exp2()
  F64(@grams()) / 1000.0 * reference_rate * size_factor * warmth_factor
}
