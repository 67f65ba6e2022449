import ../fixtures { eastward, row_farm }
import ../reading { Reading }

test "the water that's drawn in a cage has lost what the cage's reading says" {
  farm = row_farm([100_000, 50_000, 200_000])
  (cages, flow) = (farm.cages(), Flow(eastward, :moderate))
  target = flow.obstacle(cages[2])
  var lost = 0.0, meters = 0.0
  for trail in trails(cages, flow, Frame.around(farm.lease)) {
    (entry, exit) = target.chord(trail.across) else continue
    for stretch in trail.stretches.filter(it => entry < (it.from + it.to) / 2.0 < exit) {
      lost += stretch.water.lost * (stretch.to - stretch.from)
      meters += stretch.to - stretch.from
    }
  }

  reading = Reading.of(cages[2], cages, flow)
  expect (lost / meters).is_near(reading.losses.sum(it => it.amount), 0.02)
}
