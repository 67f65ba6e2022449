import math { pi }
import ./current { Bearing, Current }
import ./farm { Farm, Mixing }
import ./fixtures { a, eastward, pen_of, row_farm, row_of_three, westward }
import ./geometry { Point }
import ./grid { Net, Pen }
import ./mooring { Mooring }

fn read_all(farm: Farm, current: Current) -> List<Reading> {
  cages = farm.cages()
  cages.map(cage => Reading.of(cage, cages, Flow(current, farm.mixing)))
}

fn levels(farm: Farm, current: Current) -> List<Int> {
  read_all(farm, current).map(reading => Int(reading.oxygen))
}

// 30 t of fish breathe 1,750 mg/s, and 3,600 L/s go through the first cage. The strips through its
// middle lose the most and count the most, which adds a factor of 32/3π².
const first_loss = 1750.0 / 3600.0 * 32.0 / (3.0 * pi * pi)

test "each cage in a row gets slower and poorer water than the one before" {
  last = read_all(row_farm([100_000, 100_000, 100_000]), eastward)[2]
  expect last.losses.map(loss => loss.cage) == [a(1), a(2), a(3)]
  expect last.losses[0].amount.is_near(first_loss, 0.002)
  expect last.losses[1].amount.is_near(first_loss / 0.81, 0.002)
  expect last.losses[2].amount.is_near(first_loss / 0.81 / 0.81 / 2.0, 0.002)
  expect last.pace.is_near(0.59049, 0.0001)
  expect last.oxygen == 420  // That's 5.77 - 0.52 - 0.65 - 0.40.
}

test "a current across the row gives every cage fresh water" {
  farm = row_farm([100_000, 100_000, 0])
  expect levels(farm, Current { ..eastward, toward: each(0, 180) }) == [551, 551, 577]
}

test "an empty cage's net still slows the water" {
  var farm = row_farm([0, 100_000, 0])
  expect levels(farm, eastward) == [577, 544, 512]
  farm.set_pen(a(1), Pen { net: :clogged })
  expect levels(farm, eastward) == [577, 515, 453]
  expect levels(farm, westward) == [544, 561, 577]
}

test "a wake fades in open water" {
  var farm = row_farm([100_000, 0, 0])
  farm.moor('A', Mooring { ..row_of_three, columns: 2, gap: 47 })  // Most strips drift about 50 m.
  farm.mixing = :strong
  expect read_all(farm, eastward)[1].losses[0].amount.is_near(first_loss / 2.0, 0.005)
}

test "fish can't take more oxygen than the water has" {
  last = read_all(row_farm([2_000_000, 2_000_000, 2_000_000]), eastward)[2]
  expect last.oxygen == 0
  expect last.losses.sum(loss => loss.amount).is_near(eastward.supply(), 0.0001)
}

test "water that runs out partway across a cage still counts for the part before" {
  var farm = row_farm([])
  for i, fish in [40_000, 93_334, 96_266] {
    farm.set_pen(a(i + 1), Pen { ..pen_of(fish), net: :clogged })
  }

  expect levels(farm, eastward)[2] == 196  // Halfway across, it has only 1.91.
}

// A slow model that knows nothing of chords or of what's upstream. It walks a parcel of water
// across the whole site in short steps, and returns its oxygen at each step inside `target`.
fn walk(
  start: Point,
  cages: [Cage],
  target: CageId,
  current: Current,
  mixing: Mixing,
) -> List<F64> {
  step = 0.1
  stride = Point.toward(current.toward) * step
  (supply, open_speed) = (current.supply(), current.meters_a_second())
  recovery = 1.0 - 0.5.pow(mixing.halvings * step / 100.0)
  breaths = cages.map(cage => cage.stock.breath(current.celsius()) / 3600.0)
  var seen = List<F64>(), oxygen = supply, speed = open_speed
  var was_in: Size? = none
  for n in -800..110 {
    point = start + stride * F64(n)
    now_in = cages.find_where(cage => (point - cage.center).dot(point - cage.center) < 100.0)
    if now_in != was_in { speed *= cages[now_in else (was_in else 0)].net.passes }
    was_in = now_in
    if now_in is some(i) {
      oxygen = max(0.0, oxygen - breaths[i] * step / speed / (pi * 1_000_000.0))
      if cages[i].id == target { seen.push(oxygen) }
    } else {
      oxygen += (supply - oxygen) * recovery
      speed += (open_speed - speed) * recovery
    }
  }

  seen
}

type Slant = Int where -50 <= it <= 50

test "readings match a walk through the site" (
  heading: Bearing,
  slant: Slant,
  pens: [(u16, Net); 3],
  mixing: Mixing,
) {
  var farm = row_farm([])
  farm.mixing = mixing
  farm.moor('A', Mooring { ..row_of_three, heading })
  for i, pen in pens {
    farm.set_pen(a(i + 1), Pen { ..pen_of(40_000 + Int(pen.0)), net: pen.1 })
  }

  current = Current { ..eastward, toward: (heading + slant).floor_mod(360) }
  cages = farm.cages()
  var seen = List<F64>()
  for line in 0..40 {
    start = cages[2].center + Point.toward(current.toward + 90) * (F64(line) / 2.0 - 9.75)
    seen.append(walk(start, cages, a(3), current, mixing))
  }

  expect (F64(levels(farm, current)[2]) / 100.0).is_near(seen.sum() / F64(seen.size), 0.04)
}

test "a budget adds up, and no cage adds oxygen" (fish: [u16; 3], current: Current) {
  for reading in read_all(row_farm(fish.map(count => Int(count) * 5)), current) {
    lines = reading.budget(current.supply())
    expect to_oxygen(current.supply()) - lines.sum(line => line.taken) == reading.oxygen
    expect lines.all(line => line.taken >= 0)
  }
}
