import math { pi }
import ./cage { net_volume }
import ./current { Bearing, Current }
import ./farm { Farm, Mixing }
import ./fixtures { a, b, eastward, pen_of, row_farm, row_of_three, westward }
import ./geometry { Point }
import ./grid { Net, Pen }
import ./mooring { Depth, Diameter, Lease, Mooring }
import ./stock { Stock }

fn read_all(farm: Farm, current: Current) -> List<Reading> {
  cages = farm.cages()
  cages.map(cage => Reading.of(cage, cages, Flow(current, farm.mixing)))
}

fn levels(farm: Farm, current: Current) -> List<Int> {
  read_all(farm, current).map(reading => Int(reading.oxygen))
}

// 30 t of fish breathe 1,750 mg/s, and 3,600 L/s go through the first cage. The strips through its
// middle lose the most and count the most, which adds a factor of 32/3π².
const first_loss = 1750.0 / 3600.0 * 32.0 / (3.0 * pi * pi)

test "each cage in a row gets slower and poorer water than the one before" {
  last = read_all(row_farm([100_000, 100_000, 100_000]), eastward)[2]
  expect last.losses.map(loss => loss.cage) == [a(1), a(2), a(3)]
  expect last.losses[0].amount.is_near(first_loss, 0.002)
  expect last.losses[1].amount.is_near(first_loss / 0.81, 0.002)
  expect last.losses[2].amount.is_near(first_loss / 0.81 / 0.81 / 2.0, 0.002)
  expect last.pace.is_near(0.59049, 0.0001)
  expect last.oxygen == 420  // That's 5.77 - 0.52 - 0.65 - 0.40.
}

test "a current across the row gives every cage fresh water" {
  farm = row_farm([100_000, 100_000, 0])
  expect levels(farm, Current { ..eastward, toward: each(0, 180) }) == [551, 551, 577]
}

test "an empty cage's net still slows the water" {
  var farm = row_farm([0, 100_000, 0])
  expect levels(farm, eastward) == [577, 544, 512]
  farm.set_pen(a(1), Pen { net: :clogged })
  expect levels(farm, eastward) == [577, 515, 453]
  expect levels(farm, westward) == [544, 561, 577]
}

test "a wake fades in open water" {
  var farm = row_farm([100_000, 0, 0])
  farm.moor('A', Mooring { ..row_of_three, columns: 2, gap: 47 })  // Most strips drift about 50 m.
  farm.mixing = :strong
  expect read_all(farm, eastward)[1].losses[0].amount.is_near(first_loss / 2.0, 0.005)
}

test "fish can't take more oxygen than the water has" {
  last = read_all(row_farm([2_000_000, 2_000_000, 2_000_000]), eastward)[2]
  expect last.oxygen == 0
  expect last.losses.sum(loss => loss.amount).is_near(eastward.supply(), 0.0001)
}

test "water that runs out partway across a cage still counts for the part before" {
  var farm = row_farm([])
  for i, fish in [40_000, 93_334, 96_266] {
    farm.set_pen(a(i + 1), Pen { ..pen_of(fish), net: :clogged })
  }

  expect levels(farm, eastward)[2] == 196  // Halfway across, it has only 1.91.
}

test "a wake halves in the distance that its label gives" {
  (mixing, meters) = each((Mixing.weak, 200), (Mixing.moderate, 100), (Mixing.strong, 50))
  expect mixing.label.ends_with("half gone in {meters} m")
  var water = Water { pace: 0.6, lost: 2.0 }
  water.drift(Flow(eastward, mixing), F64(meters))
  expect water.lost.is_near(1.0, 1e-9) and water.pace.is_near(0.8, 1e-9)
}

test "a wake that never fades crosses the largest lease whole" {
  var farm = row_farm([])
  farm.set_lease(Lease { width: 1000, height: 1000 })
  farm.moor('A', Mooring { ..row_of_three, east: 15, north: 15, columns: 1 })
  farm.moor('B', Mooring { ..row_of_three, east: 985, north: 985, columns: 1 })
  farm.set_pen(a(1), pen_of(100_000))
  expect levels(farm, Current { ..eastward, toward: 45 }) == [551, 524]  // That's 5.768 - 0.524.
}

test "a small cage in the edge of a large one's wake gets poorer water" {
  var farm = row_farm([])
  farm.moor('A', Mooring { ..row_of_three, columns: 1, diameter: 50 })
  farm.set_pen(a(1), pen_of(1_000_000))

  // Their radii add up to 30 m.
  (aside, is_in_wake) = each((12, true), (29, true), (-29, true), (31, false), (-31, false))
  farm.moor('B', Mooring {
    ..row_of_three,
    east: 200,
    north: 100 + aside,
    columns: 1,
    diameter: 10,
  })

  expect (levels(farm, eastward)[1] < 577) == is_in_wake

  // The small cage's wake reaches the large one just as often.
  expect read_all(farm, westward)[0].losses.any(loss => loss.cage == b(1)) == is_in_wake
}

// The README's figures, written again so that the slow model doesn't share a slip in their tables.
table wake_left(mixing: Mixing, meters: F64) -> F64 {
  :off      | _ => 1.0
  :weak     | _ => 0.5.pow(meters / 200.0)
  :moderate | _ => 0.5.pow(meters / 100.0)
  :strong   | _ => 0.5.pow(meters / 50.0)
}

table speed_kept(net: Net) -> F64 {
  :clean   => 0.9
  :fouled  => 0.8
  :clogged => 0.65
}

// This is negative inside the cage.
fn meters_to_net(point: Point, cage: Cage) -> F64 {
  (point.x - cage.center.x).hypot(point.y - cage.center.y) - F64(cage.diameter) / 2.0
}

// A slow model that knows nothing of chords or of what's upstream. It walks parcels of water across
// the whole site, on evenly spaced lines through `target`, and averages their oxygen inside it.
fn walk(target: Cage, cages: [Cage], current: Current, mixing: Mixing, lines: Int) -> F64 {
  (ahead, right) = (Point.toward(current.toward), Point.toward(current.toward + 90))
  (supply, open_speed) = (current.supply(), current.meters_a_second())
  uptakes = cages.map(cage => {
    liters = pi * F64(cage.diameter * cage.diameter * cage.depth) / 4.0 * 1000.0
    cage.stock.breath(current.celsius()) / 3600.0 / liters
  })

  var total = 0.0, meters_inside = 0.0
  for line in 0..lines {
    middle = target.center + right * (((F64(line) + 0.5) / F64(lines) - 0.5) * F64(target.diameter))
    var at = -1500.0, oxygen = supply, speed = open_speed
    var was_in: Size? = none
    while at < 26.0 {
      point = middle + ahead * at
      now_in = cages.find_where(cage => meters_to_net(point, cage) < 0.0)
      if now_in != was_in { speed *= speed_kept(cages[now_in else (was_in else 0)].net) }
      was_in = now_in

      // Steps get shorter near a net, so that none is passed by more than 5 mm.
      var step = if now_in is none { 1500.0 } else { 0.5 }
      for cage in cages { step = min(step, meters_to_net(point, cage).abs() + 0.005) }

      if now_in is some(i) {
        before = oxygen
        oxygen = max(0.0, oxygen - uptakes[i] * step / speed)
        if cages[i].id == target.id {
          total += (before + oxygen) / 2.0 * step
          meters_inside += step
        }
      } else {
        oxygen = supply - (supply - oxygen) * wake_left(mixing, step)
        speed = open_speed - (open_speed - speed) * wake_left(mixing, step)
      }

      at += step
    }
  }

  total / meters_inside
}

type Slant = Int where -50 <= it <= 50

test "readings match a walk through the site" (
  heading: Bearing,
  slant: Slant,
  pens: [(u16, Net); 3],
  mixing: Mixing,
) {
  var farm = row_farm([])
  farm.mixing = mixing
  farm.moor('A', Mooring { ..row_of_three, heading })
  for i, pen in pens {
    farm.set_pen(a(i + 1), Pen { ..pen_of(40_000 + Int(pen.0)), net: pen.1 })
  }

  current = Current { ..eastward, toward: (heading + slant).floor_mod(360) }
  cages = farm.cages()
  walked = walk(cages[2], cages, current, mixing, 24)
  expect (F64(levels(farm, current)[2]) / 100.0).is_near(walked, 0.01)
}

// The water's speed jumps at the edge of a clogged net's wake, which falls between two strips.
test "24 strips come close to ten times as many, even behind clogged nets" {
  var farm = row_farm([])
  for number in 1..=3 {
    farm.set_pen(a(number), Pen { ..pen_of(105_535), net: :clogged })
  }

  cages = farm.cages()
  current = Current { ..eastward, toward: 90 + each(0..=50) }
  walked = walk(cages[2], cages, current, :off, 240)
  expect (F64(levels(farm, current)[2]) / 100.0).is_near(walked, 0.08)
}

type Distance = Int where -60 <= it <= 1400
type Kilograms = Int where 0 <= it <= 25

// A cage of any size, which is placed by how far it is upstream of the first and to its right.
data Sketch {
  upstream: Distance,
  aside: Slant,
  diameter: Diameter,
  depth: Depth,
  net: Net,
  density: Kilograms,
}

// Any cage that would touch an earlier one is left out.
fn lay_out(sketches: [Sketch], toward: Bearing) -> List<Cage> {
  var cages = List<Cage>()
  for index, sketch in sketches {
    // The odd centimeters keep a strip from just grazing a net, where rounding decides.
    aside = F64(sketch.aside) + 0.017 * F64(index)
    offset = Point.toward(toward) * F64(-sketch.upstream) + Point.toward(toward + 90) * aside
    center = if index == 0 { Point { x: 0.0, y: 0.0 } } else { offset }
    if cages.any(it => meters_to_net(center, it) < F64(sketch.diameter) / 2.0 + 1.0) { continue }
    (diameter, depth) = (sketch.diameter, sketch.depth)
    stock = Stock { fish: net_volume(diameter, depth) * sketch.density / 700, mean_grams: 700 }
    cages.push(Cage { id: a(index + 1), center, diameter, depth, net: sketch.net, stock })
  }

  cages
}

test "readings match a walk among cages of any size, near and far" (
  sketches: [Sketch; 6],
  current: Current,
  mixing: Mixing,
) {
  cages = lay_out(sketches, current.toward)
  reading = Reading.of(cages[0], cages, Flow(current, mixing))
  expect to_milligrams(reading.oxygen).is_near(walk(cages[0], cages, current, mixing, 24), 0.02)
}

test "a budget adds up, and no cage adds oxygen" (fish: [u16; 3], current: Current) {
  for reading in read_all(row_farm(fish.map(count => Int(count) * 5)), current) {
    lines = reading.budget(current.supply())
    expect to_oxygen(current.supply()) - lines.sum(line => line.taken) == reading.oxygen
    expect lines.all(line => line.taken >= 0)
  }
}
