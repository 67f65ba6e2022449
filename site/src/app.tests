import test_tabs { css, open_tab }
import ./fixtures { harvested_sample, row_farm }
import ./page_helpers { choose_week, enter, map_levels, open_farm, swaps, totals }

with test_tabs

test "a first visit shows the sample farm" {
  tab = open_tab("/")
  expect tab.is_visible("Ormos Galini (sample)")
  expect tab.count(css(".cage")) == 18
  expect totals(tab)[0] == "2,230,000"
  expect tab.is_visible("2 cages of 17 run short of oxygen")
  expect tab.is_visible("The lowest is A5, with 3.23 mg/L in August calm.")
}

test "the example in README.md runs as it's shown" {
  tab = open_tab("/")
  expect swaps(tab)[0] == "A4 ⇄ B3" and tab.is_visible("Cage B3: empty")
  expect tab.texts(css(".swaps li:first-child .move span"))[0] == "110,000 fish, A4 to B3:"
  expect tab.texts(css(".outcome"))[0] == "Then the lowest is 3.60, with 1 cage short."
  tab.click("Make swap 1")
  expect tab.is_visible("1 cage of 17 runs short of oxygen") and totals(tab)[0] == "2,230,000"
  expect tab.is_visible("The lowest is A10, with 3.60 mg/L in August calm.")
  tab.click("Undo")
  expect tab.is_visible("2 cages of 17 run short of oxygen")
}

// Westward, A1 has 5.77 - 0.52 - 0.32 - 0.20. Eastward, A3 has 5.77 - 0.52 - 0.65 - 0.80.
test "the map and the headline rate each cage by its own worst current" {
  tab = open_farm(row_farm([100_000, 100_000, 200_000]))
  expect map_levels(tab) == ["4.7", "4.9", "3.8"]
  expect tab.texts(css(".cage.rated-low .cage-name")) == ["A3"]
  expect tab.attribute(css("[data-cage=A1]"), "transform") == "translate(70 -100) scale(1)"
  expect tab.attribute(css("[data-cage=A1] .worst-arrow"), "transform") == "rotate(270)"
  expect tab.attribute(css("[data-cage=A3] .worst-arrow"), "transform") == "rotate(90)"
  expect tab.is_visible("1 cage of 3 runs short of oxygen")
  expect tab.is_visible("The lowest is A3, with 3.80 mg/L in Eastward.")
  expect totals(tab) == ["400,000", "120.0 t", "200,000"]
}

test "a cage that's on Watch isn't called short" {
  tab = open_farm(row_farm([100_000, 100_000, 100_000]))
  expect tab.is_visible("No cage runs short of oxygen")
}

test "the wakes that are drawn fade as the site's do" {
  tab = open_farm(row_farm([100_000, 100_000, 200_000]))
  unmixed = tab.attribute(css(".wake path:last-child"), "stroke")
  tab.click("Site")
  tab.type("Mixing", "Strong: half gone in 50 m")
  expect tab.attribute(css(".wake path:last-child"), "stroke") != unmixed
}

test "empty cages have no rating" {
  tab = open_farm(row_farm([]))
  expect tab.is_visible("There are no fish yet")
  expect tab.count(css(".cage.vacant")) == 3 and map_levels(tab).is_empty()
}

test "the wake lies downstream in the chosen current, and the ratings don't change with it" {
  tab = open_farm(row_farm([100_000, 100_000, 200_000]))
  expect tab.texts(css(".worst-for")) == ["Worst for 2 cages", "Worst for 1 cage"]
  first = tab.bounding_box(css("[data-cage=A1] .collar"))
  eastward = tab.bounding_box(css(".wake"))
  expect eastward.x.is_near(first.x, 5.0) and eastward.width > 10.0 * first.width
  expect eastward.y.is_near(first.y, 5.0) and eastward.height.is_near(first.height, 5.0)

  tab.click(css(".current-picker strong", text: "Westward"))
  last = tab.bounding_box(css("[data-cage=A3] .collar"))
  westward = tab.bounding_box(css(".wake"))
  expect westward.x < first.x and (westward.x + westward.width).is_near(last.x + last.width, 5.0)
  expect map_levels(tab) == ["4.7", "4.9", "3.8"]

  // The middle strip has lost 0.62 + 0.38 + 0.47 mg/L, which is shade 24 of 40.
  expect tab.attribute(css(".wake path:last-child"), "stroke") == "rgb(166 86 171)"
}

test "keys undo, redo and open the help" {
  tab = open_tab("/")
  tab.click("Make swap 1")
  tab.press("ctrl+z")
  expect tab.is_disabled("Undo")
  tab.press("ctrl+shift+z")
  expect tab.is_disabled("Redo")
  tab.press("?")
  expect tab.has_text(css("dialog"), "90% if it's clean, 80% if it's fouled, 65% if it's clogged")
  expect tab.has_text(css("dialog"), "Show this help")
}

test "every panel fits a phone" {
  set_time_limit(120s)
  tab = open_tab("/")
  tab.resize(360, 740)
  enter(tab, "Look ahead", each("0", "8"))
  for panel in ["Swaps", "Cage", "Grid", "Currents", "Site"] {
    tab.click(panel)
    expect not tab.overflows_horizontally(css("html"))
  }
}

test "random use doesn't break the page" {
  set_time_limit(120s)
  open_tab("/").run_random_steps(80)
}

test "random use doesn't break the page in a later week, with harvests" {
  set_time_limit(5m)
  tab = open_farm(harvested_sample())
  choose_week(tab, 5)
  tab.run_random_steps(80)
}
