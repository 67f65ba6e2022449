// Guesses quickly what each of thousands of swaps would do, so that only the best few need a full
// survey. Nets stay where they are, so a cage's loss is in proportion to what the fish upstream
// breathe. The guess is exact, apart from rounding, unless a strip runs out of oxygen.
import ./cage { Cage }
import ./farm { Farm }
import ./flow { Flow }
import ./reading { Reading }
import ./stock { Stock }

// One small fish, which can't exhaust any strip.
const probe = Stock { fish: 1, mean_grams: 1 }

// Each list has an item for each cage. `effects[i][k]` is the mg/L that cage k loses for each mg an
// hour that's breathed in cage i.
type Response { breaths: List<F64>, effects: List<List<F64>>, levels: List<F64> }

fn Response.new(cages: [Cage], flow: Flow) -> Response {
  positions = Map.of(List.filled_by(cages.size, i => i), i => (cages[i].id, i))
  probes = cages.map(cage => Cage { ..cage, stock: probe })
  breaths = cages.map(cage => cage.stock.breath(flow.celsius))
  var effects = List.filled(cages.size, List.filled(cages.size, 0.0))
  var levels = List.filled(cages.size, flow.supply)
  for target, cage in probes {
    for loss in Reading.of(cage, probes, flow).losses {
      source = positions.get(loss.cage) else panic("a reading names only the cages it's given")
      effects[source][target] = loss.amount / probe.breath(flow.celsius)
      levels[target] -= effects[source][target] * breaths[source]
    }
  }

  Response { breaths, effects, levels }
}

pub type Forecast { pub readonly cages: List<Cage>, responses: List<Response> }

pub fn Forecast.new(farm: Farm) -> Forecast {
  claim identical(result.cages, farm.cages())

  cages = farm.cages()
  responses = farm.currents.map(current => Response(cages, Flow(current, farm.mixing)))
  Forecast { cages, responses }
}

// The worst mg/L in each cage that would have fish, once the cages at i and j had swapped stocks.
pub fn Forecast.after_swap(self, i: Size, j: Size) -> List<F64> {
  var worst = List.filled(@cages.size, F64.infinity())
  for response in @responses {
    added = response.breaths[j] - response.breaths[i]
    from_i = response.effects[i]
    from_j = response.effects[j]
    for k, level in response.levels {
      worst[k] = min(worst[k], level - (from_i[k] - from_j[k]) * added)
    }
  }

  var stocked = List<F64>()
  for k, level in worst {
    origin = if k == i { j } else if k == j { i } else { k }
    if @cages[origin].stock.fish > 0 { stocked.push(max(level, 0.0)) }
  }

  stocked
}
