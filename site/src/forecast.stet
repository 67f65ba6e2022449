// Says what each of thousands of swaps would do, so that only the best need a full survey.
import ./cage { Cage }
import ./course { Course }
import ./farm { Farm }
import ./flow { Flow }
import ./growth { Week }
import ./reading { Oxygen, to_oxygen }
import ./setback { Shift }
import ./stock { Stock }

// The mg an hour that a couple of fish breathe.
const nudge = 100.0

// `breaths[week][k]` is what's breathed in cage k, and `levels[k][week]` is the mg/L there.
// `floors[k]` is the least of those while it has fish. `effects[i][k]` is the mg/L that cage k
// loses for each mg an hour more that's breathed in cage i.
type Response {
  courses: List<Course>,
  breaths: List<List<F64>>,
  levels: List<List<F64>>,
  floors: List<F64>,
  effects: List<List<F64>>,
}

fn Response.new(cages: [Cage], stocks: [List<Stock>], stays: [Size], flow: Flow) -> Response {
  courses = cages.map(cage => Course(cage, cages, flow))
  breaths = stocks.map(week => week.map(stock => stock.breath(flow.celsius)))
  levels = courses.map(course => breaths.map(week => course.oxygen(week)))
  floors = List.filled_by(cages.size, k => levels[k][..stays[k]].min() else F64.infinity())

  // The effects are the same in every week, unless a strip runs out of oxygen.
  heaviest = breaths.max_by(week => week.sum()) else panic("there's always today")
  unnudged = courses.map(course => course.oxygen(heaviest))
  effects = List.filled_by(cages.size, i => {
    var nudged = copy heaviest
    nudged[i] += nudge
    List.filled_by(cages.size, k => {
      if courses[k].sources.has(i) {
        (unnudged[k] - courses[k].oxygen(nudged)) / nudge
      } else {
        0.0
      }
    })
  })

  Response { courses, breaths, levels, floors, effects }
}

// `stocks[week][k]` is in cage k before any swap, and `oxygen[week][k]` is its worst figure.
// `stays` has the number of weeks for which each cage has fish.
pub type Forecast {
  pub readonly cages: List<Cage>,
  stocks: List<List<Stock>>,
  oxygen: List<List<Oxygen>>,
  stays: List<Size>,
  responses: List<Response>,
}

pub fn Forecast.new(farm: Farm) -> Forecast {
  claim identical(result.cages, farm.cages())

  cages = farm.cages()
  stocks = List.filled_by(farm.growth.look_ahead + 1, week => {
    cages.map(cage => farm.growth.stock_in(cage.stock, week))
  })

  stays: List<Size> = List.filled_by(cages.size, k => stocks.count(week => week[k].fish > 0))
  responses =
    farm.currents.map(current => Response(cages, stocks, stays, Flow(current, farm.mixing)))
  oxygen = List.filled_by(stocks.size, week => {
    List.filled_by(cages.size, k => {
      figures = responses.map(it => to_oxygen(it.levels[k][week]))
      figures.min() else panic("there's always a current")
    })
  })

  Forecast { cages, stocks, oxygen, stays, responses }
}

pub fn Forecast.week_count(self) -> Size { @stocks.size }

// The most legs that one call of `after_swap` follows.
pub fn Forecast.leg_count(self) -> Int {
  @responses.sum(response => response.courses.sum(course => course.leg_count()))
}

// What would become of each stock in this week, if the cages at i and j swapped theirs today. Its
// figures are rounded as a survey's are, so that the two judge a swap alike.
pub fn Forecast.after_swap(self, week: Week, i: Size, j: Size) -> List<Shift> {
  @shifts_at(@stocked_after(week, i, j), week, i, j)
}

// The least mg/L that each stock has in any week, as the farm is now.
pub fn Forecast.levels_with_no_swap(self) -> List<F64> {
  var levels = List<F64>()
  for k, stay in @stays {
    if stay == 0 { continue }
    worst = @responses.map(it => it.floors[k]).min() else panic("there's always a current")
    levels.push(max(worst, 0.0))
  }

  levels
}

// A much quicker guess than `after_swap`, at the least mg/L that each stock would have in any week.
pub fn Forecast.guess_after_swap(self, i: Size, j: Size) -> List<F64> {
  var worst = List.filled(@cages.size, F64.infinity())
  for response in @responses {
    added = response.breaths.map(week => week[j] - week[i])
    from_i = response.effects[i]
    from_j = response.effects[j]
    for k, levels in response.levels {
      effect = from_i[k] - from_j[k]
      var least = worst[k]
      if effect == 0.0 and k != i and k != j {
        // Most swaps are nowhere near most cages.
        least = min(least, response.floors[k])
      } else {
        for week in 0..@stays[origin(k, i, j)] {
          level = levels[week] - effect * added[week]
          if level < least { least = level }
        }
      }

      worst[k] = least
    }
  }

  @stocked_after(0, i, j).map(k => max(worst[k], 0.0))
}

// The part of `after_swap` that's about the likeliest victims, which is far quicker. A rule that's
// broken here is broken in the whole, since this has the lowest stock before the swap and after it.
pub fn Forecast.suspects(self, week: Week, i: Size, j: Size) -> List<Shift> {
  levels = @guess_levels(week, i, j)
  stocked = @stocked_after(week, i, j)
  lowest_before = stocked.min_by(k => @oxygen[week][origin(k, i, j)])
  lowest_after = stocked.min_by(k => levels[k])
  victims = stocked.filter(k => @shift(k, week, i, j, levels[k]).is_setback())
  victim = victims.min_by(k => levels[k])
  suspects = stocked.filter(k => {
    k == i or k == j or k == victim or k == lowest_before or k == lowest_after
  })

  @shifts_at(suspects, week, i, j)
}

// The position of each cage that would have fish.
fn Forecast.stocked_after(self, week: Week, i: Size, j: Size) -> List<Size> {
  var stocked = List<Size>()
  for k in 0..@cages.size {
    if week < @stays[origin(k, i, j)] { stocked.push(k) }
  }

  stocked
}

fn Forecast.shifts_at(self, positions: [Size], week: Week, i: Size, j: Size) -> List<Shift> {
  var worst = List.filled(positions.size, F64.infinity())
  for response in @responses {
    var breaths = copy response.breaths[week]
    breaths.swap(i, j)
    for n, k in positions {
      course = response.courses[k]
      is_changed = course.sources.any(source => source == i or source == j)
      worst[n] =
        min(worst[n], if is_changed { course.oxygen(breaths) } else { response.levels[k][week] })
    }
  }

  List.filled_by(positions.size, n => @shift(positions[n], week, i, j, worst[n]))
}

// For the stock that would be at k, if it had this many mg/L there.
fn Forecast.shift(self, k: Size, week: Week, i: Size, j: Size, level: F64) -> Shift {
  from = origin(k, i, j)
  fish = @stocks[week][from].fish
  Shift { week, cage: @cages[k].id, fish, was: @oxygen[week][from], now: to_oxygen(level) }
}

// The worst mg/L in every cage, if each loss is in proportion to what's breathed. That's right
// unless a strip runs out of oxygen, and then it's only rough.
fn Forecast.guess_levels(self, week: Week, i: Size, j: Size) -> List<F64> {
  var worst = List.filled(@cages.size, F64.infinity())
  for response in @responses {
    added = response.breaths[week][j] - response.breaths[week][i]
    from_i = response.effects[i]
    from_j = response.effects[j]
    for k, levels in response.levels {
      worst[k] = min(worst[k], levels[week] - (from_i[k] - from_j[k]) * added)
    }
  }

  worst
}

// Where the stock at k has come from, once the cages at i and j have swapped.
fn origin(k: Size, i: Size, j: Size) -> Size {
  if k == i { j } else if k == j { i } else { k }
}
