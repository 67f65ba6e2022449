// An invented farm for the first visit, and a bare one to start from.
import ./cage { CageId, Letter }
import ./current { Current }
import ./farm { Currents, Farm }
import ./grid { Net, Pen }
import ./mooring { Lease, Mooring }
import ./stock { Stock }

pub const sample_farm = build_sample()

pub const new_current = Current {
  name: "New current",
  toward: 90,
  speed: 4.0,
  temperature: 26.0,
  saturation: 95,
}

pub const blank_farm = Farm("My farm", Lease { width: 400, height: 260 }, [
  Current { ..new_current, name: "Summer drift" },
])

const sample_currents: Currents = [
  Current { name: "August calm", toward: 75, speed: 3.5, temperature: 27.0, saturation: 96 },
  Current { name: "Dawn backflow", toward: 250, speed: 6.5, temperature: 26.0, saturation: 92 },
  Current { name: "Sea breeze", toward: 20, speed: 4.0, temperature: 26.5, saturation: 97 },
  Current { name: "Meltemi", toward: 170, speed: 12.0, temperature: 24.0, saturation: 100 },
]

fn build_sample() -> Farm {
  var farm = Farm("Ormos Galini (sample)", Lease { width: 400, height: 240 }, sample_currents)
  farm.moor('A', Mooring { east: 135, north: 150, heading: 75, columns: 5 })
  farm.moor('B', Mooring { east: 290, north: 62, heading: 105, columns: 4, diameter: 22 })
  stock_grid(edit farm, 'A', [(150, 60), (140, 150), (120, 320), (110, 420), (125, 480)], 0)
  stock_grid(edit farm, 'A', [(130, 220), (120, 380), (150, 110), (115, 400), (110, 450)], 5)
  stock_grid(edit farm, 'B', [(160, 25), (150, 45), (0, 250), (140, 90)], 0)
  stock_grid(edit farm, 'B', [(120, 180), (160, 15), (130, 130), (100, 300)], 4)
  farm.set_pen(
    CageId { grid: 'A', index: 2 },
    Pen { net: :fouled, stock: Stock { fish: 120_000, mean_grams: 320 } },
  )
  farm
}

// Each pair is thousands of fish, and their weight in grams.
fn stock_grid(edit farm: Farm, grid: Letter, stocks: [(Int, Int)], first_index: Size) {
  for i, pair in stocks {
    (thousands, mean_grams) = pair
    pen = Pen { stock: Stock { fish: thousands * 1000, mean_grams } }
    farm.set_pen(CageId { grid, index: first_index + i }, pen)
  }
}
