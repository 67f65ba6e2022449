// Which cards the panel lists, and what they say.
import test_tabs { css, open_tab }
import ../current { Current, Speed }
import ../fixtures {
  a, b, calm_sample, eastward, row_farm, sample_ahead, set_harvest, three_ages_farm,
}
import ../map/frame { coordinates }
import ../page_helpers { choose_week, enter, open_farm, swaps }
import ../sample { sample_farm }
import ./swaps_helpers { lowest_after_each, open_calm, warnings }

with test_tabs

test "the sample farm's swaps harm no fish" {
  tab = open_tab("/")
  expect swaps(tab) == ["A4 ⇄ B3", "A9 ⇄ B6", "A3 ⇄ B1", "A7 ⇄ B2", "A10 ⇄ B4"]
  expect warnings(tab) == ["", "", "", "", ""]
}

test "a card counts the cages that would still be short" {
  tab = open_tab("/")
  expect tab.texts(css(".outcome"))[0] == "Then the lowest is 3.60, with 1 cage short."
  tab.click("Make swap 1")
  expect tab.is_visible("1 cage of 17 runs short of oxygen")
}

test "a farm of 120 cages gets five cards, and can have no more cages" {
  set_time_limit(5m)
  tab = open_farm(three_ages_farm())
  expect swaps(tab) == ["A16 ⇄ C1", "A26 ⇄ C2", "A17 ⇄ C3", "A15 ⇄ C4", "A19 ⇄ C5"]
  expect tab.texts(css(".outcome")) == [
    "Then the lowest is 3.62, with 3 cages short.",
    "Then the lowest is 3.92, with 2 cages short.",
    "Then the lowest is 3.95, with 1 cage short.",
    "Then the lowest is 3.95, with 1 cage short.",
    "Then the lowest is 4.33, with 0 cages short.",
  ]
  tab.click("Grid")
  tab.click("Add grid")
  expect tab.is_visible("A plan can have up to 120 cages.")
}

fn center_of(id: CageId) -> Text {
  coordinates(sample_farm.cages().first_where(it => it.id == id)?.center else panic("no such cage"))
}

test "the map shows the swap that's pointed at" {
  tab = open_tab("/")
  tab.hover(css(".swaps h3", text: "A9 ⇄ B6"))
  expect tab.attribute(css(".swap-arc circle:last-child"), "transform")
    == "translate({center_of(b(6))})"
}

test "the panel says why it has no swaps" {
  (fish, reason) = each(
    (0, "no fish"),
    (1000, "no swap is needed"),
    (100_000, "No worthwhile swap"),
    (150_000, "No worthwhile swap"),
  )
  expect open_farm(row_farm([fish, fish, fish])).has_text(css(".panel .empty"), reason)
}

// These fish are Good today and in the last week, but not in the week of their harvest.
test "the reason that there are no swaps covers every week, whichever is shown" {
  var farm = row_farm([45_000, 45_000, 45_000])
  farm.growth.look_ahead = 16
  for number in 1..=3 { set_harvest(edit farm, a(number), 15) }

  tab = open_farm(farm)
  expect tab.count(css(".cage.rated-good")) == 3
  for week in [0, 16] {
    choose_week(tab, week)
    expect tab.has_text(css(".panel .empty"), "No worthwhile swap")
  }
}

test "a swap that cuts the sum by exactly 0.05 is listed, and one that cuts it by less isn't" {
  set_time_limit(120s)
  tab = open_tab("/")
  for button in ["Plan", "Start an empty farm", "Add grid"] { tab.click(button) }

  enter(tab, "Rows", "1")
  enter(tab, "Cages in a row", "2")
  tab.click("Currents")
  enter(tab, "Speed", "2")
  for (cage, fish) in [("A2", "107000"), ("A1", "152000")] {
    tab.click("Open cage {cage}")
    enter(tab, "Fish", fish)
    enter(tab, "Mean weight", "350")
  }

  // From 0.30² to 0.20².
  tab.click("Swaps")
  expect tab.is_visible("Cage A1: Good, 5.62 mg/L in Summer drift")
  expect tab.is_visible("Cage A2: Watch, 4.70 mg/L in Summer drift") and swaps(tab) == ["A1 ⇄ A2"]
  expect tab.texts(css(".outcome")) == ["Then the lowest is 4.80, with 0 cages short."]

  // From 0.29² to 0.19², which is a cut of 0.048.
  tab.click("Open cage A1")
  enter(tab, "Fish", "151000")
  tab.click("Swaps")
  expect tab.is_visible("Cage A2: Watch, 4.71 mg/L in Summer drift") and swaps(tab).is_empty()
  expect tab.has_text(css(".panel .empty"), "No worthwhile swap was found.")
}

// A1 ⇄ A3 would gain A3 0.02 mg/L, but take the fish of A1 from 5.09 to 2.56.
test "a swap that puts well fish in Critical water isn't suggested" {
  var farm = row_farm([130_000, 70_000, 120_000])
  farm.currents = [Current { ..eastward, speed: 1.0 }]
  tab = open_farm(farm)
  expect swaps(tab).is_empty() and tab.has_text(css(".panel .empty"), "No worthwhile swap")
}

test "only a rescue leaves fish newly Low, and its card names them, whether or not they're moved" {
  tab = open_calm(1.5)
  expect swaps(tab) == ["A4 ⇄ B3", "A9 ⇄ B1", "A7 ⇄ B6", "A3 ⇄ B2", "A6 ⇄ B7"]
  expect lowest_after_each(tab) == ["0.77", "1.89", "1.89", "2.94", "2.94"]
  expect warnings(tab) == [
    "",
    "160,000 fish drop from 5.94 to 3.12, in A9.",
    "",
    "110,000 fish drop from 4.06 to 3.90, in B3.",
    "",
  ]
  expect tab.texts(css(".outcome"))[4] == "Then the lowest is 2.94, with 3 cages short."
}

// As the fourth, A4 ⇄ B6 would lift the lowest most, but would take B3 from 3.51 to 2.78.
test "not even a rescue leaves fish newly Critical" {
  tab = open_calm(1.0)
  expect swaps(tab) == ["A9 ⇄ B3", "A7 ⇄ B1", "A3 ⇄ B2", "A4 ⇄ B4", "A2 ⇄ B6"]
  expect lowest_after_each(tab)[3..] == ["0.94", "1.38"]
  expect warnings(tab)[3] == "140,000 fish drop from 4.68 to 3.19, in A4."
}

// As the fifth, A10 ⇄ B7 would take a stock from 5.34 to 3.85.
test "a swap is no rescue once the lowest cage isn't Critical" {
  tab = open_calm(2.0, saturation: 90)
  expect swaps(tab) == ["A4 ⇄ B3", "A9 ⇄ B1", "A7 ⇄ B2", "A3 ⇄ B6", "A6 ⇄ B4"]
  expect lowest_after_each(tab)[3..] == ["3.30", "3.53"] and warnings(tab)[4] == ""
}

test "a stock isn't moved to a cage that it would outgrow, and its card has its greatest biomass" {
  set_time_limit(120s)
  tab = open_farm(sample_ahead(5))
  expect swaps(tab)[0] == "A4 ⇄ B3" and tab.texts(css(".move span"))[1] == "56.6 t of 57.0 t"
  expect swaps(open_farm(sample_ahead(6)))[0] == "A3 ⇄ B3"
}

test "a card warns of each newly Low stock once, with its first week" {
  set_time_limit(120s)
  tab = open_farm(calm_sample(1.5, weeks: 4))
  expect swaps(tab) == ["A9 ⇄ B3", "A3 ⇄ B1", "A4 ⇄ B6", "A7 ⇄ B2", "A2 ⇄ B4"]
  expect warnings(tab) == [
    "",
    "",
    "115,000 fish drop from 4.48 to 3.98 in week 1, in B3.",
    "115,000 fish drop from 4.06 to 3.87 in week 0, in B3.",
    "140,000 fish drop from 5.26 to 3.98 in week 2, in B4.",
  ]
}

test "if the lowest figure lasts for several weeks, a card gives the first" {
  var farm = sample_ahead(3)
  farm.growth.coefficient = 0.0
  expect open_farm(farm).texts(css(".outcome"))[0]
    == "Then the lowest is 3.60 in week 0, with 1 cage short."
}
