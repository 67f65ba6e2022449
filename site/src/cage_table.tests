import test_tabs { BrowserTab, css, open_tab }
import ./fixtures {
  a, eastward, harvested_sample, largest_farm, row_farm, row_of_three, sample_ahead, set_harvest,
}
import ./mooring { Mooring }
import ./page_helpers { choose_week, enter, open_farm, print_on_a4 }

with test_tabs

test "the table names each cage's worst current, with the lowest cage first" {
  tab = open_farm(row_farm([100_000, 100_000, 200_000]))
  cells = tab.texts(css("tbody :is(td, th)"))
  expect cells[..8] == ["A3", "Low", "3.80", "Eastward", "A1, A2", "200,000", "60.0 t", "128%"]
  expect cells[8..16] == ["A1", "Watch", "4.72", "Westward", "A3, A2", "100,000", "30.0 t", "64%"]
  expect cells[16..] == ["A2", "Watch", "4.92", "Eastward", "A1", "100,000", "30.0 t", "64%"]
  tab.click("Open cage A2")
  expect tab.is_visible("Cage A2: Watch")
}

test "a header sorts the table" {
  tab = open_farm(row_farm([100_000, 100_000, 200_000]))
  tab.click("Cage no.")
  expect tab.texts(css("tbody .link")) == ["A1", "A2", "A3"]
}

test "empty cages come last, even if their water is worse" {
  cells = open_farm(row_farm([100_000])).texts(css("tbody :is(td, th)"))
  expect cells[..2] == ["A1", "Good"] and cells[8..10] == ["A2", "Empty"]
  expect cells[4] == "Open sea"
}

test "harvested and empty cages sort together, after those with fish" {
  var farm = row_farm([100_000, 0, 100_000])
  farm.currents = [eastward]
  farm.moor('B', Mooring { ..row_of_three, east: 200, columns: 1 })
  farm.growth.look_ahead = 1
  set_harvest(edit farm, a(3), 0)
  tab = open_farm(farm)
  choose_week(tab, 1)
  expect tab.texts(css("tbody :is(.level, .muted)")) == ["Good", "Empty", "Harvested", "Empty"]
}

test "a printed plan lists the cages after the 25th" {
  var farm = row_farm([100_000])
  farm.moor('A', Mooring { east: 150, north: 100, rows: 4, columns: 10, diameter: 15 })
  tab = open_farm(farm)
  tab.set_printing(true)
  expect tab.count(css("tbody tr")) == 40
}

test "the largest farm is printed whole, within the width of an A4 sheet" {
  set_time_limit(5m)
  var farm = largest_farm()
  farm.growth.look_ahead = each(0, 1)
  for i, edit current in farm.currents {
    current.name = "The longest name that a current has, no{i}"
  }

  tab = open_farm(farm)
  print_on_a4(tab)
  expect tab.texts(css("tbody .link")).sorted() == farm.cages().map(cage => cage.id.name()).sorted()
  expect tab.count(css(".cage")) == 120 and tab.texts(css(".current-picker strong")).size == 8
  expect not tab.overflows_horizontally(css("html, .cage-table, .current-picker strong"))
}

// The first week short and the first week over capacity, of each cage that has either.
fn first_weeks(tab: BrowserTab) -> List<Text> {
  rows = tab.texts(css("tbody :is(td, th)")).chunks(10).filter(row => row[8..] != ["None", "None"])
  rows.map(row => "{row[0]}: {row[8]}, {row[9]}").sorted()
}

test "with a look-ahead, each cage has its first weeks short and over capacity, in any week" {
  set_time_limit(120s)
  tab = open_tab("/")
  expect tab.count(css("thead th")) == 8 and tab.count(css(".trouble-ahead")) == 0
  enter(tab, "Look ahead", "8")
  expect tab.texts(css("thead th"))[8..] == ["First week short", "First week over capacity"]
  for week in [0, 8] {
    choose_week(tab, week)
    expect first_weeks(tab) == ["A10: 0, None", "A4: 6, None", "A5: 0, 6", "A9: 7, None"]
    expect tab.is_visible("From today to week 8: 4 cages short, and 1 cage over capacity.")
  }

  enter(tab, "Look ahead", "6")
  expect first_weeks(tab) == ["A10: 0, None", "A4: 6, None", "A5: 0, 6"]
  enter(tab, "Look ahead", "5")
  expect tab.is_visible("From today to week 5: 2 cages short, and 0 cages over capacity.")
}

test "a stock that's harvested in time is never short or over capacity" {
  tab = open_farm(harvested_sample())
  expect first_weeks(tab) == ["A10: 0, None", "A5: 0, None", "A9: 7, None"]
  expect tab.is_visible("From today to week 8: 3 cages short, and 0 cages over capacity.")
}

test "on a small laptop, the first weeks and their headings aren't cut off" {
  set_time_limit(120s)
  tab = open_farm(harvested_sample())
  tab.resize(1000, 800)
  heading = tab.bounding_box(css("thead th:last-child"))
  expect heading.x + heading.width < 1000.0 - 36.0
  expect tab.bounding_box(css("thead th:last-child button")).height > 30.0
}

fn expect_every_column_in_view(tab: BrowserTab) {
  tab.resize(800, 800)
  frame = tab.bounding_box(css(".cage-table"))
  expect not tab.overflows_horizontally(css("html")) and tab.texts(css("thead th")).size == 10
  for number in 1..=10 {
    column = tab.bounding_box(css("thead th:nth-child({number})"))
    expect frame.x < column.x and column.x + column.width < frame.x + frame.width
  }
}

test "in a window 800 px wide, every column is in view, however the table is sorted" {
  set_time_limit(120s)
  tab = open_farm(sample_ahead(4))
  expect_every_column_in_view(tab)
  tab.click("First week over capacity")
  expect_every_column_in_view(tab)
}

test "at 800 px, every column is in view on the largest farm, with the longest names" {
  set_time_limit(5m)
  var farm = largest_farm()
  farm.growth.look_ahead = 1
  for i, edit current in farm.currents { current.name = "{"W".repeat(39)}{i}" }

  expect_every_column_in_view(open_farm(farm))
}
