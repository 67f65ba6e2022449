import ./current { Current }
import ./farm { Currents }
import ./fixtures { a, eastward, row_farm, westward }

expect [0, 299, 300, 399, 400, 499, 500].map(oxygen => rate(oxygen))
  == [:critical, :critical, :low, :low, :watch, :watch, :good]

test "the two ends of a row have different worst currents" {
  var farm = row_farm([100_000, 100_000, 100_000])
  farm.currents = [westward, eastward]
  verdicts = rate_cages(farm)
  expect verdicts.map(verdict => Int(verdict.worst)) == [0, 1, 1]
  expect verdicts.map(verdict => Int(verdict.oxygen())) == [498, 492, 420]
}

test "the first of two equal currents is named" {
  var farm = row_farm([100_000, 100_000, 100_000])
  farm.currents = [westward, eastward, Current { ..eastward, name: "Twin" }]
  expect rate_cages(farm)[2].worst == 1
}

test "an empty cage is never the one that's worst off, or at risk" {
  verdicts = rate_cages(row_farm([0, 600_000, 0]))
  expect verdicts[2].oxygen() < verdicts[1].oxygen()
  expect worst_off(verdicts)?.cage.id == a(2)
  expect verdicts.map(verdict => verdict.is_at_risk()) == [false, true, false]
  expect worst_off(rate_cages(row_farm([]))) is none
}

test "a cage gets the lowest of what each current would give alone" (currents: Currents) {
  var farm = row_farm([100_000, 40_000, 150_000])
  var lowest = [2000, 2000, 2000]
  for current in currents {
    farm.currents = [current]
    for i, verdict in rate_cages(farm) { lowest[i] = min(lowest[i], verdict.oxygen()) }
  }

  farm.currents = currents
  expect rate_cages(farm).map(verdict => Int(verdict.oxygen())) == lowest
}
