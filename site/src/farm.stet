// The plan that the manager edits and saves.
import json { Json }
import ./cage { Cage, CageId, Density, Letter, net_volume }
import ./current { Current, Name }
import ./geometry { Point }
import ./grid { Grid, Pen }
import ./growth { Growth, Week }
import ./mooring { Lease, Mooring }
import ./stock { Stock }

// These limits bound the search for swaps. It can still take about 16 s (see README.md).
pub const max_cages = 120
pub const max_currents = 8

// A wake fades as it mixes with the sea around it. `halvings` is how many times it loses half of
// its strength in 100 m.
pub table Mixing | label: Str                     | halvings: F64 {
  off            | "None: wakes never fade"       | 0.0
  weak           | "Weak: half gone in 200 m"     | 0.5
  moderate       | "Moderate: half gone in 100 m" | 1.0
  strong         | "Strong: half gone in 50 m"    | 2.0
}

pub Mixing is Json

// There's always a current, so every cage has a worst one.
pub type Currents = List<Current> where 1 <= it.size <= max_currents

pub type Misfit = outside_lease(Letter) | overlaps(Letter) | too_many_cages | no_room

pub type Farm {
  pub name: Name,
  pub currents: Currents,
  pub max_density: Density = 15,
  pub mixing: Mixing = :moderate,
  pub growth: Growth = Growth {},
  pub readonly lease: Lease,
  pub readonly grids: Map<Letter, Grid> = Map(),
}
  claim every _, grid in @grids { @lease.holds(grid.mooring) }
  // allow(slow-guard): there are only 26 letters.
  claim every a, first in @grids {
    every b, second in @grids { a == b or are_apart(first.mooring, second.mooring) }
  }
  claim @grids.values().sum(grid => grid.pens.size) <= max_cages

pub Farm is Json

fn are_apart(a: Mooring, b: Mooring) -> Bool { not a.overlaps(b) and not b.overlaps(a) }

pub fn Farm.new(take name: Name, lease: Lease, take currents: Currents) -> Farm {
  Farm { name, lease, currents }
}

pub fn Farm.fish(self) -> Int {
  claim result == head_count(self)

  @grids.values().sum(grid => grid.fish())
}

pub fn Farm.pen(self, id: CageId) -> Pen? { (try @grids.get(id.grid)).pens.get(id.index) }

// The grams of fish that a cage may hold. A kilogram in a cubic meter is a gram in a liter.
pub fn Farm.capacity(self, id: CageId) -> Int {
  // It's never more than the net holds at the stocking limit, and is at most a kilogram less.
  // π is between 3.14159265 and 3.14159266.
  claim if @grids.get(id.grid) is some(grid) {
    spec shape = grid.mooring
    spec grams_over_pi = shape.diameter * shape.diameter * shape.depth * 250 * @max_density
    result * 100_000_000 <= grams_over_pi * 314_159_265
      and (result + 1000) * 100_000_000 >= grams_over_pi * 314_159_266
  }

  grid = @grids.get(id.grid) else return 0
  net_volume(grid.mooring.diameter, grid.mooring.depth) * @max_density
}

pub fn Farm.is_over_capacity(self, cage: Cage) -> Bool {
  claim result == (cage.stock.fish * cage.stock.mean_grams > @capacity(cage.id))

  cage.stock.grams() > @capacity(cage.id)
}

// This rounds up, so that a cage that's just over capacity doesn't read as 100%.
pub fn Farm.percent_full(self, cage: Cage) -> Int {
  (cage.stock.grams() * 100).ceil_div(@capacity(cage.id))
}

// Every cage, in the order of their names.
pub fn Farm.cages(self) -> List<Cage> {
  // Each is listed just once, with its own net, fish, size and place.
  claim every cage in result { @has_cage(cage) }
  claim every id: CageId {
    result.count(cage => cage.id == id) == if @pen(id) is none { 0 } else { 1 }
  }

  var cages = List<Cage>()
  for letter, grid in @grids {
    invariant every id: CageId {
      cages.count(cage => cage.id == id)
        == if @pen(id) is none or _rest.has(id.grid) { 0 } else { 1 }
    }

    spec earlier = cages
    for index, pen in grid.pens {
      invariant every id: CageId {
        cages.count(cage => cage.id == id)
          == earlier.count(cage => cage.id == id)
            + if id.grid == letter and id.index < index { 1 } else { 0 }
      }

      cages.push(Cage {
        id: CageId { grid: letter, index },
        center: grid.mooring.cage_center(index),
        diameter: grid.mooring.diameter,
        depth: grid.mooring.depth,
        net: pen.net,
        stock: pen.stock,
      })
    }
  }

  cages.sorted_by(cage => cage.id.grid)
}

spec fn Farm.has_cage(self, cage: Cage) -> Bool {
  @pen(cage.id) == Pen { net: cage.net, stock: cage.stock }
    and @grids.get(cage.id.grid) is some(grid)
    and cage.diameter == grid.mooring.diameter
    and cage.depth == grid.mooring.depth
    and identical(cage.center, grid.mooring.cage_center(cage.id.index))
}

pub fn Farm.set_pen(edit self, id: CageId, pen: Pen) {
  claim if old @pen(id) is some(replaced) {
    head_count(self) == head_count(old self) - replaced.stock.fish + pen.stock.fish
  }

  claim if old @pen(id) is not none { @pen(id) == pen }
  claim every other: CageId { other == id or @pen(other) == (old self).pen(other) }
  claim every other: CageId { @capacity(other) == (old self).capacity(other) }
  claim is_same_site(old self, self)

  if edit @grids.get(id.grid) is some(grid) and id.index < grid.pens.size {
    grid.pens[id.index] = pen
  }
}

// The plan as it would be if this week's stocks were typed in as today's. Every figure for a week
// comes from this.
pub fn Farm.in_week(self, week: Week) -> Farm {
  claim is_same_site(self, result)
  claim every id: CageId {
    result.pen(id) == @pen(id).map(pen => Pen { ..pen, stock: @growth.stock_in(pen.stock, week) })
  }

  cages = @cages()
  var later = copy self
  for at, cage in cages {
    invariant every id: CageId {
      later.pen(id)
        == if cages[..at].count(it => it.id == id) > 0 {
          @pen(id).map(pen => Pen { ..pen, stock: @growth.stock_in(pen.stock, week) })
        } else {
          @pen(id)
        }
    }

    later.set_pen(cage.id, Pen { net: cage.net, stock: @growth.stock_in(cage.stock, week) })
  }

  later
}

// Moves, turns or reshapes the grid that has this letter, or adds it if there's none.
pub fn Farm.moor(edit self, letter: Letter, mooring: Mooring) {
  claim if fails { identical(self, old self) } else { @grids.get(letter)?.mooring == mooring }
  claim every other: Letter {
    other == letter or @grids.get(other) == (old @grids).get(other)
  }

  claim if succeeds and (old @grids).get(letter) is some(grid) {
    @grids.get(letter) == grid.remoored(mooring)
  }

  if not @lease.holds(mooring) { fail Misfit.outside_lease(letter) }
  for other, grid in @grids {
    if other != letter and not are_apart(grid.mooring, mooring) { fail Misfit.overlaps(other) }
  }

  moored = @grids.get(letter)?.remoored(mooring) else Grid.empty(mooring)
  added = moored.pens.size - (@grids.get(letter)?.pens.size else 0)
  if @grids.values().sum(grid => grid.pens.size) + added > max_cages { fail Misfit.too_many_cages }
  @grids[letter] = moored
}

// Adds a grid of empty cages, as near to the middle as there's room, and returns its letter.
pub fn Farm.add_grid(edit self) -> Letter {
  claim every letter, grid in old @grids { @grids.get(letter) == grid }

  letter = @free_letter() else fail Misfit.no_room
  cage_count = @cages().size
  if cage_count == max_cages { fail Misfit.too_many_cages }

  six = Mooring { east: 0, north: 0 }
  for shape in [six, Mooring { ..six, rows: 1, columns: 1 }] {
    if cage_count + shape.rows * shape.columns > max_cages { continue }
    @moor(letter, @find_room(shape) else continue)
    return letter
  }

  fail Misfit.no_room
}

fn Farm.free_letter(self) -> Letter? {
  for char in "ABCDEFGHIJKLMNOPQRSTUVWXYZ".chars {
    letter = try Letter.of(char)
    if not @grids.has(letter) { return letter }
  }

  none
}

fn Farm.find_room(self, shape: Mooring) -> Mooring? {
  var free = List<Mooring>()
  for east in 0..=@lease.width by 10 {
    for north in 0..=@lease.height by 10 {
      mooring = @lease.place(shape, Point { x: F64(east), y: F64(north) })
      is_clear = @grids.all((_, grid) => are_apart(grid.mooring, mooring))
      if is_clear and @lease.holds(mooring) { free.push(mooring) }
    }
  }

  free.min_by(it => (it.east - @lease.width / 2).pow(2) + (it.north - @lease.height / 2).pow(2))
}

pub fn Farm.remove_grid(edit self, letter: Letter) {
  claim every other: Letter {
    @grids.get(other) == if other == letter { none } else { (old @grids).get(other) }
  }

  @grids.retain((other, _) => other != letter)
}

pub fn Farm.set_lease(edit self, lease: Lease) {
  for letter, grid in @grids {
    if not lease.holds(grid.mooring) { fail Misfit.outside_lease(letter) }
  }

  @lease = lease
}

// Returns false, and changes nothing, if another current has this name. A plan from an earlier
// release may already have such a pair, so this isn't a rule of every Farm.
pub fn Farm.rename_current(edit self, index: Size, take name: Name) -> Bool {
  require index < @currents.size
  claim result == every i, other in old @currents { i == index or not other.is_called(name) }
  claim if result { @currents[index].name == name } else { identical(self, old self) }

  for i, other in @currents {
    if i != index and other.is_called(name) { return false }
  }

  @currents[index].name = name
  true
}

// Two cages that exchange all of their fish. One of them may be empty.
pub data Swap { first: CageId, second: CageId }

pub fn Farm.stock_in(self, id: CageId) -> Stock? { @pen(id)?.stock }

pub fn Farm.can_swap(self, swap: Swap) -> Bool {
  claim result
    == (@stock_in(swap.first) is some(first)
      and @stock_in(swap.second) is some(second)
      and @holds_throughout(swap.second, first)
      and @holds_throughout(swap.first, second))

  @fits(swap.first, swap.second) and @fits(swap.second, swap.first)
}

// Returns false, and moves nothing, unless each stock fits in the other's cage in every week.
pub fn Farm.swap_stocks(edit self, swap: Swap) -> Bool {
  claim result == old @can_swap(swap)
  claim if result { moves_whole_stocks(old self, swap, self) } else { identical(self, old self) }
  claim is_safe_restocking(old self, self)

  if not @can_swap(swap) { return false }
  first = @pen(swap.first) else return false
  second = @pen(swap.second) else return false
  @set_pen(swap.first, Pen { ..first, stock: second.stock })
  @set_pen(swap.second, Pen { ..second, stock: first.stock })
  true
}

fn Farm.fits(self, from: CageId, to: CageId) -> Bool {
  @stock_in(from) is some(moved) and @growth.peak_grams(moved) <= @capacity(to)
}

// This stock is within the cage's capacity today, and in each later week of the look-ahead.
pub spec fn Farm.holds_throughout(self, id: CageId, today: Stock) -> Bool {
  today.fish * today.mean_grams <= @capacity(id) and every week in 0..=@growth.look_ahead {
    spec grown = @growth.stock_in(today, week)
    grown.fish * grown.mean_grams <= @capacity(id)
  }
}

pub spec fn head_count(farm: Farm) -> Int {
  farm.grids.values().sum(grid => grid.pens.sum(pen => pen.stock.fish))
}

// No fish is gained or lost, and each cage whose stock has changed stays within its capacity.
pub spec fn is_safe_restocking(before: Farm, after: Farm) -> Bool {
  head_count(after) == head_count(before)
    and after.growth == before.growth
    and (every id: CageId { after.capacity(id) == before.capacity(id) })
    and every id: CageId {
      after.stock_in(id) == before.stock_in(id)
        or (after.stock_in(id) is some(moved) and after.holds_throughout(id, moved))
    }
}

// The two farms differ only in what's entered for their cages.
spec fn is_same_site(before: Farm, after: Farm) -> Bool {
  after.name == before.name
    and after.currents == before.currents
    and after.lease == before.lease
    and after.max_density == before.max_density
    and after.mixing == before.mixing
    and after.growth == before.growth
    and every letter: Letter {
      after.grids.get(letter)?.mooring == before.grids.get(letter)?.mooring
    }
}

// Each of the two cages has just the stock that the other had, and nothing else has changed.
pub spec fn moves_whole_stocks(before: Farm, swap: Swap, after: Farm) -> Bool {
  is_same_site(before, after)
    and after.pen(swap.first)?.net == before.pen(swap.first)?.net
    and after.pen(swap.second)?.net == before.pen(swap.second)?.net
    and after.stock_in(swap.first) == before.stock_in(swap.second)
    and after.stock_in(swap.second) == before.stock_in(swap.first)
    and every id: CageId {
      id == swap.first or id == swap.second or after.pen(id) == before.pen(id)
    }
}

// A swap that's made today has moved the same two stocks, and no others, in every later week.
pub proof fn swap_lasts(before: Farm, swap: Swap, after: Farm, week: Week) {
  require moves_whole_stocks(before, swap, after)
  require before.in_week(week) returns _ and after.in_week(week) returns _
  claim moves_whole_stocks(before.in_week(week), swap, after.in_week(week))
}
