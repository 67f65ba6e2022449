// Says what each of thousands of swaps would do, so that only the best need a full survey.
import ./cage { Cage }
import ./course { Course }
import ./farm { Farm }
import ./flow { Flow }
import ./reading { Oxygen, to_oxygen }
import ./setback { Shift, are_allowed }

// The mg an hour that a couple of fish breathe.
const nudge = 100.0

// Each list has an item for each cage. `effects[i][k]` is the mg/L that cage k loses for each mg an
// hour more that's breathed in cage i.
type Response {
  courses: List<Course>,
  breaths: List<F64>,
  levels: List<F64>,
  effects: List<List<F64>>,
}

fn Response.new(cages: [Cage], flow: Flow) -> Response {
  courses = cages.map(cage => Course(cage, cages, flow))
  breaths = cages.map(cage => cage.stock.breath(flow.celsius))
  levels = courses.map(course => course.oxygen(breaths))
  effects = List.filled_by(cages.size, i => {
    var nudged = copy breaths
    nudged[i] += nudge
    List.filled_by(cages.size, k => {
      if courses[k].sources.has(i) { (levels[k] - courses[k].oxygen(nudged)) / nudge } else { 0.0 }
    })
  })

  Response { courses, breaths, levels, effects }
}

// `oxygen` has each cage's worst figure before any swap.
pub type Forecast {
  pub readonly cages: List<Cage>,
  oxygen: List<Oxygen>,
  responses: List<Response>,
}

pub fn Forecast.new(farm: Farm) -> Forecast {
  claim identical(result.cages, farm.cages())

  cages = farm.cages()
  responses = farm.currents.map(current => Response(cages, Flow(current, farm.mixing)))
  oxygen = List.filled_by(cages.size, k => {
    responses.map(it => to_oxygen(it.levels[k])).min() else panic("there's always a current")
  })

  Forecast { cages, oxygen, responses }
}

// The most legs that one call of `after_swap` follows.
pub fn Forecast.leg_count(self) -> Int {
  @responses.sum(response => response.courses.sum(course => course.leg_count()))
}

// What would become of each stock, if the cages at i and j swapped theirs. Its figures are rounded
// as a survey's are, so that the two judge a swap alike.
pub fn Forecast.after_swap(self, i: Size, j: Size) -> List<Shift> {
  @shifts_at(@stocked_after(i, j), i, j)
}

// A much quicker guess at the mg/L that each stock would have.
pub fn Forecast.guess_after_swap(self, i: Size, j: Size) -> List<F64> {
  levels = @guess_levels(i, j)
  @stocked_after(i, j).map(k => max(levels[k], 0.0))
}

// Finds most forbidden swaps, and never an allowed one, by forecasting only the likeliest victims.
// The lowest stock before the swap and after it are there to tell whether it could be a rescue.
pub fn Forecast.rules_out(self, i: Size, j: Size) -> Bool {
  levels = @guess_levels(i, j)
  stocked = @stocked_after(i, j)
  lowest_before = stocked.min_by(k => @oxygen[origin(k, i, j)])
  lowest_after = stocked.min_by(k => levels[k])
  victim = stocked.filter(k => @shift(k, i, j, levels[k]).is_setback()).min_by(k => levels[k])
  suspects = stocked.filter(k => {
    k == i or k == j or k == victim or k == lowest_before or k == lowest_after
  })

  not are_allowed(@shifts_at(suspects, i, j))
}

// The position of each cage that would have fish.
fn Forecast.stocked_after(self, i: Size, j: Size) -> List<Size> {
  var stocked = List<Size>()
  for k in 0..@cages.size {
    if @cages[origin(k, i, j)].stock.fish > 0 { stocked.push(k) }
  }

  stocked
}

fn Forecast.shifts_at(self, positions: [Size], i: Size, j: Size) -> List<Shift> {
  var worst = List.filled(positions.size, F64.infinity())
  for response in @responses {
    var breaths = copy response.breaths
    breaths.swap(i, j)
    for n, k in positions {
      course = response.courses[k]
      is_changed = course.sources.any(source => source == i or source == j)
      worst[n] = min(worst[n], if is_changed { course.oxygen(breaths) } else { response.levels[k] })
    }
  }

  List.filled_by(positions.size, n => @shift(positions[n], i, j, worst[n]))
}

// For the stock that would be at k, if it had this many mg/L there.
fn Forecast.shift(self, k: Size, i: Size, j: Size, level: F64) -> Shift {
  from = origin(k, i, j)
  fish = @cages[from].stock.fish
  Shift { cage: @cages[k].id, fish, was: @oxygen[from], now: to_oxygen(level) }
}

// The worst mg/L in every cage, if each loss is in proportion to what's breathed. That's right
// unless a strip runs out of oxygen, and then it's only rough.
fn Forecast.guess_levels(self, i: Size, j: Size) -> List<F64> {
  var worst = List.filled(@cages.size, F64.infinity())
  for response in @responses {
    added = response.breaths[j] - response.breaths[i]
    from_i = response.effects[i]
    from_j = response.effects[j]
    for k, level in response.levels {
      worst[k] = min(worst[k], level - (from_i[k] - from_j[k]) * added)
    }
  }

  worst
}

// Where the stock at k has come from, once the cages at i and j have swapped.
fn origin(k: Size, i: Size, j: Size) -> Size {
  if k == i { j } else if k == j { i } else { k }
}
