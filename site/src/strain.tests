import ./fixtures { a }

test "one cage in real trouble outweighs several that are a little short" {
  expect strain_of_levels([3.0, 5.0, 5.0, 6.0]).is_near(4.0, 1e-9)
  expect strain_of_levels([4.25, 4.25, 4.25, 4.25]).is_near(2.25, 1e-9)
}

fn strain_of(figures: [Oxygen]) -> F64 {
  strain_of_worst_weeks(List.filled_by(figures.size, i => (a(i + 1), figures[i])))
}

fn is_worthwhile_rise(others: List<Oxygen>, was: Oxygen, now: Oxygen) -> Bool {
  is_worthwhile(strain_of(others + [was]) - strain_of(others + [now]))
}

test "a rise is worthwhile just if it cuts the sum by 0.05, whatever the other cages have" (
  others: [Oxygen; 4],
) {
  for was in 0..=500 {
    for now in was..=min(was + 30, 510) {
      cut = (500 - was).pow(2) - max(500 - now, 0).pow(2)
      expect is_worthwhile_rise(others.list(), was, now) == (cut >= 500)
    }
  }
}

test "a cut of 0.05 is the least that's worthwhile among 120 cages, however large the sum" (
  other: Oxygen,
) {
  others = List.filled(119, other)
  expect is_worthwhile_rise(others, 470, 480) and not is_worthwhile_rise(others, 453, 458)
}

test "the search is only skipped if the whole sum is under 0.05" {
  for first in 450..=500 {
    for second in 450..=500 {
      sum = (500 - first).pow(2) + (500 - second).pow(2)
      expect is_worthwhile(strain_of([first, second])) == (sum >= 500)
    }
  }
}
