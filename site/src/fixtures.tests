// Small farms, whose figures can be worked out by hand.
import ./advice { Suggestion, suggest_swaps }
import ./cage { CageId }
import ./current { Bearing, Current, Saturation, Speed }
import ./farm { Farm, Mixing }
import ./grid { Net, Pen }
import ./growth { Week }
import ./mooring { Lease, Mooring }
import ./sample { sample_farm }
import ./step { Step }
import ./stock { FishCount, HarvestWeek, Stock }
import ./survey { Surveyed }

pub const eastward = Current {
  name: "Eastward",
  toward: 90,
  speed: 2.0,
  temperature: 20.0,
  saturation: 80,
}

pub const westward = Current { ..eastward, name: "Westward", toward: 270, speed: 4.0 }

// Three cages from west to east, which each hold 47.1 t.
pub const row_of_three = Mooring { east: 100, north: 100, rows: 1, columns: 3, diameter: 20 }

pub fn a(number: Int) -> CageId { CageId { grid: 'A', index: number - 1 } }
pub fn b(number: Int) -> CageId { CageId { grid: 'B', index: number - 1 } }

pub fn pen_of(fish: FishCount) -> Pen { Pen { stock: Stock { fish, mean_grams: 300 } } }

pub fn row_farm(fish: [Int]) -> Farm {
  var farm = Farm("Test farm", Lease { width: 300, height: 200 }, [eastward, westward])
  farm.mixing = :off
  farm.moor('A', row_of_three)
  for index, count in fish { farm.set_pen(a(index + 1), pen_of(count)) }

  farm
}

// Some of these cages are empty and some overstocked, and those of grid B are smaller.
pub fn mixed_farm(pens: [(u8, u8, Net)], toward: Bearing, mixing: Mixing) -> Farm {
  var farm = row_farm([])
  farm.mixing = mixing
  farm.currents = [eastward, Current { ..westward, toward }]
  farm.moor('B', Mooring { ..row_of_three, east: 180, north: 70, diameter: 16 })
  for i, cage in farm.cages() {
    (thousands, extra_grams, net) = pens[i]
    stock = Stock { fish: Int(thousands) * 1000, mean_grams: 100 + Int(extra_grams) }
    farm.set_pen(cage.id, Pen { net, stock })
  }

  farm
}

// 120 cages of fish of many ages, and 8 currents.
pub fn largest_farm() -> Farm {
  var farm = row_farm([])
  farm.set_lease(Lease { width: 400, height: 400 })
  farm.mixing = :moderate
  farm.currents = List.filled_by(8, i => Current { ..westward, toward: 10 + 45 * i })
  for i, letter in ['A', 'B', 'C'] {
    farm.moor(letter, Mooring {
      east: 200,
      north: 70 + 130 * i,
      rows: 4,
      columns: 10,
      diameter: 20,
    })
  }

  for i, cage in farm.cages() {
    farm.set_pen(cage.id, Pen { stock: Stock { fish: 100_000, mean_grams: 20 + i * 97 % 440 } })
  }

  farm
}

// 120 cages in the sample's currents, with a grid each of large, middling and small fish.
pub fn three_ages_farm() -> Farm {
  var farm = Farm("Three ages", Lease { width: 400, height: 600 }, sample_farm.currents)
  for (letter, north, mean_grams) in [('A', 100, 300), ('B', 300, 150), ('C', 500, 30)] {
    farm.moor(letter, Mooring { east: 200, north, rows: 4, columns: 10 })
    for index in 0..40 {
      pen = Pen { stock: Stock { fish: 120_000, mean_grams } }
      farm.set_pen(CageId { grid: letter, index }, pen)
    }
  }

  farm
}

pub fn set_harvest(edit farm: Farm, id: CageId, week: HarvestWeek) {
  var pen = farm.pen(id) else panic("there's no such cage")
  pen.stock.harvest = week
  farm.set_pen(id, pen)
}

// Looks four weeks ahead, in which about half of the stocks are harvested.
pub fn growing_farm(take farm: Farm, harvests: [u8]) -> Farm {
  farm.growth.look_ahead = 4
  for i, cage in farm.cages() {
    if cage.stock.fish > 0 { set_harvest(edit farm, cage.id, Int(harvests[i] % 8)) }
  }

  farm
}

pub fn sample_ahead(weeks: Week) -> Farm {
  var farm = copy sample_farm
  farm.growth.look_ahead = weeks
  farm
}

// The sample farm, with its August calm changed.
pub fn calm_sample(
  speed: Speed,
  saturation: Saturation = 96,
  toward: Bearing = 75,
  weeks: Week = 0,
) -> Farm {
  var farm = sample_ahead(weeks)
  farm.currents[0] = Current { ..farm.currents[0], speed, saturation, toward }
  farm
}

// The sample farm over eight weeks, in which its three heaviest stocks are harvested.
pub fn harvested_sample() -> Farm {
  var farm = sample_ahead(8)
  for (number, week) in [(5, 2), (10, 4), (4, 5)] { set_harvest(edit farm, a(number), week) }

  farm
}

// The farm with each of these pairs of stocks retyped in the other's cage.
pub fn exchanged(take farm: Farm, pairs: [(CageId, CageId)]) -> Farm {
  for (first, second) in pairs {
    one = copy farm.pen(first) else panic("no such cage")
    other = copy farm.pen(second) else panic("no such cage")
    farm.set_pen(first, Pen { net: one.net, stock: other.stock })
    farm.set_pen(second, Pen { net: other.net, stock: one.stock })
  }

  farm
}

pub fn suggestions_for(farm: Farm) -> List<Suggestion> { suggest_swaps(Surveyed(farm)) }
pub fn steps_for(farm: Farm) -> List<Step> { suggestions_for(farm).map(it => it.step) }
