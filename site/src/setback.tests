import ./current { Bearing }
import ./farm { Farm, Mixing }
import ./fixtures { a, b, mixed_farm, steps_for }
import ./grid { Net }
import ./survey { rate_cages }

// Follows each stock by its head count, which has to be its own.
fn falls_into_danger(before: Farm, after: Farm) -> List<Shift> {
  var falls = List<Shift>()
  for now in rate_cages(after).filter(it => it.has_fish()) {
    fish = now.cage.stock.fish
    was = rate_cages(before).first_where(it => it.cage.stock.fish == fish) else panic("it's lost")
    if [400, 300].any(limit => now.oxygen() < limit <= was.oxygen()) {
      falls.push(Shift { week: 0, cage: now.cage.id, fish, was: was.oxygen(), now: now.oxygen() })
    }
  }

  falls
}

test "every stock that a swap leaves newly Low or Critical is found, and no other" (
  pens: [(u8, Net); 6],
  toward: Bearing,
  mixing: Mixing,
) {
  stocks = List.filled_by(6, i => (pens[i].0 / 12 * 6 + u8(i), u8(130), pens[i].1))
  var farm = mixed_farm(stocks, toward, mixing)
  farm.currents[0].speed = 1.0
  for step in steps_for(farm) {
    expect follow_stocks(0, rate_cages(farm), step.swap, rate_cages(step.after))
        .filter(it => it.is_setback())
      == falls_into_danger(farm, step.after)
    farm = step.after
  }
}

// Each pair is a stock's figure before a swap, and after it.
fn shifts_of(stocks: [(Oxygen, Oxygen)]) -> List<Shift> {
  stocks.map(it => Shift { week: 0, cage: a(1), fish: 1, was: it.0, now: it.1 })
}

fn allows(stocks: [(Oxygen, Oxygen)]) -> Bool { is_allowed(shifts_of(stocks)) }

test "a stock may fall within its rating, or to Watch, or rise to Low" {
  expect allows([]) and allows([(600, 400), (399, 300), (299, 100), (100, 300)])
}

test "a rescue lifts a Critical lowest figure by 0.10, and only it may leave a stock newly Low" {
  expect allows([(299, 309), (400, 399)]) and not allows([(299, 308), (400, 399)])
  expect not allows([(300, 390), (400, 399)])

  // The lowest stock gains plenty here, but the farm's lowest figure doesn't.
  expect not allows([(200, 290), (250, 209), (400, 399)])
}

test "nothing may leave a stock newly Critical" {
  expect allows([(100, 290), (500, 300)])
  expect not allows([(100, 290), (each(300, 500), 299)])
}

test "no stock may end below the lowest figure, even if its rating stays the same" {
  expect allows([(450, 460), (490, 450)]) and not allows([(450, 460), (490, 449)])
  expect are_setbacks_allowed(shifts_of([(450, 460), (490, 449)]))
}

// Each has a stock's cage after a swap, and its figures before and after.
fn victim_of(stocks: [(CageId, Oxygen, Oxygen)]) -> CageId? {
  find_victim(stocks.map(it => Shift { week: 0, cage: it.0, fish: 1, was: it.1, now: it.2 }))?.cage
}

test "a forbidden swap's victim is the harmed stock that ends lowest, and an allowed one has none" {
  // A1 is lower still, but no worse off.
  expect victim_of([(a(1), 310, 310), (a(2), 600, 390), (a(3), 400, 380)]) == a(3)
  expect victim_of([(a(1), 200, 250), (a(2), 500, 299), (a(3), 250, 199)]) == a(3)
  expect victim_of([(a(1), 450, 460), (a(2), 600, 449)]) == a(2)
  expect victim_of([(a(1), 200, 210), (a(2), 500, 300)]) is none and victim_of([]) is none
}

test "of equal victims, the first by grid and number is named" {
  expect victim_of([b(1), a(10), a(2)].map(cage => (cage, Oxygen(500), Oxygen(390)))) == a(2)
}
