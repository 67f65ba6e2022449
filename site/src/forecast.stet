// Says what each of thousands of swaps would do, so that only the best need a full survey.
import ./cage { Cage }
import ./course { Course }
import ./farm { Farm }
import ./flow { Flow }
import ./reading { to_milligrams, to_oxygen }

// The mg an hour that a couple of fish breathe.
const nudge = 100.0

// Each list has an item for each cage. `effects[i][k]` is the mg/L that cage k loses for each mg an
// hour more that's breathed in cage i.
type Response {
  courses: List<Course>,
  breaths: List<F64>,
  levels: List<F64>,
  effects: List<List<F64>>,
}

fn Response.new(cages: [Cage], flow: Flow) -> Response {
  courses = cages.map(cage => Course(cage, cages, flow))
  breaths = cages.map(cage => cage.stock.breath(flow.celsius))
  levels = courses.map(course => course.oxygen(breaths))
  effects = List.filled_by(cages.size, i => {
    var nudged = copy breaths
    nudged[i] += nudge
    List.filled_by(cages.size, k => {
      if courses[k].sources.has(i) { (levels[k] - courses[k].oxygen(nudged)) / nudge } else { 0.0 }
    })
  })

  Response { courses, breaths, levels, effects }
}

pub type Forecast { pub readonly cages: List<Cage>, responses: List<Response> }

pub fn Forecast.new(farm: Farm) -> Forecast {
  claim identical(result.cages, farm.cages())

  cages = farm.cages()
  responses = farm.currents.map(current => Response(cages, Flow(current, farm.mixing)))
  Forecast { cages, responses }
}

// The most legs that one call of `after_swap` follows.
pub fn Forecast.leg_count(self) -> Int {
  @responses.sum(response => response.courses.sum(course => course.leg_count()))
}

// The worst mg/L in each cage that would have fish, once the cages at i and j had swapped stocks.
// It's rounded as a survey's is, so that the two judge a swap alike.
pub fn Forecast.after_swap(self, i: Size, j: Size) -> List<F64> {
  var worst = List.filled(@cages.size, F64.infinity())
  for response in @responses {
    var breaths = copy response.breaths
    breaths.swap(i, j)
    for k, course in response.courses {
      is_changed = course.sources.any(source => source == i or source == j)
      worst[k] = min(worst[k], if is_changed { course.oxygen(breaths) } else { response.levels[k] })
    }
  }

  @stocked_only(worst, i, j).map(level => to_milligrams(to_oxygen(level)))
}

// A much quicker guess at the same, which takes each loss to be in proportion to what's breathed.
// That's right unless a strip runs out of oxygen, and then it's only rough.
pub fn Forecast.guess_after_swap(self, i: Size, j: Size) -> List<F64> {
  var worst = List.filled(@cages.size, F64.infinity())
  for response in @responses {
    added = response.breaths[j] - response.breaths[i]
    from_i = response.effects[i]
    from_j = response.effects[j]
    for k, level in response.levels {
      worst[k] = min(worst[k], level - (from_i[k] - from_j[k]) * added)
    }
  }

  @stocked_only(worst, i, j)
}

fn Forecast.stocked_only(self, levels: [F64], i: Size, j: Size) -> List<F64> {
  var stocked = List<F64>()
  for k, level in levels {
    origin = if k == i { j } else if k == j { i } else { k }
    if @cages[origin].stock.fish > 0 { stocked.push(max(level, 0.0)) }
  }

  stocked
}
