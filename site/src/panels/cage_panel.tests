import test_tabs { BrowserTab, css }
import ../fixtures { a, row_farm, row_of_three }
import ../grid { Pen }
import ../mooring { Mooring }
import ../page_helpers { enter, map_levels, open_farm, totals }

with test_tabs

fn open_cage(fish: [Int], name: Str) -> BrowserTab {
  tab = open_farm(row_farm(fish))
  tab.press_in(css("[data-cage={name}]"), "enter")
  tab
}

test "a cage shows its worst current, and who takes its oxygen" {
  tab = open_cage([100_000, 100_000, 200_000], "A1")
  expect tab.is_visible("Cage A1: Watch")
  expect tab.texts(css(".readings span")) == ["Eastward", "5.51", "Westward (worst)", "4.72"]
  expect tab.texts(css(".budget span")).join(" ")
    == "Open sea 5.77 Cage A3 −0.53 Cage A2 −0.32 Its own fish −0.20 In the cage 4.72"
  expect tab.attribute(css(".budget li:nth-child(3) .taken"), "x") == "492"
  expect tab.is_visible("Nets slow the water from 4.0 to 2.4 cm/s.")

  tab.click(css(".reading-name", text: "Eastward"))
  expect tab.texts(css(".budget span")).join(" ")
    == "Open sea 5.77 Its own fish −0.26 In the cage 5.51"
  expect tab.is_visible("Cage A1: Watch")
}

test "a stock is entered, and flagged if it's too heavy" {
  tab = open_cage([], "A2")
  enter(tab, "Fish", "100000")
  enter(tab, "Mean weight", "300")
  expect tab.texts(css(".load span")) == ["30.0 t of 47.1 t"] and map_levels(tab) == ["5.4"]
  tab.type("Net", "Clogged")
  expect map_levels(tab) == ["5.3"]
  enter(tab, "Mean weight", "480")
  expect tab.texts(css(".load span")) == ["48.0 t of 47.1 t: over capacity"]
}

test "a count that makes no sense is turned down" {
  tab = open_cage([100_000], "A1")
  enter(tab, "Fish", each("-5", "many", "2.5", "", "99999999999999999999"))
  expect tab.value("Fish") == "100000" and tab.is_disabled("Undo")
}

test "a count that's still being typed stays with its own cage" {
  tab = open_cage([100_000, 50_000], "A1")
  tab.type("Fish", "7")
  tab.click("Next cage")
  expect tab.value("Fish") == "50000"
  tab.click("Previous cage")
  expect tab.value("Fish") == "7"
  tab.click("Previous cage")
  expect tab.is_visible("Cage A3: Empty")
}

test "a stock is copied only to the empty cages" {
  tab = open_cage([100_000, 50_000], "A1")
  tab.click("Stock 1 empty cage of grid A like this")
  expect totals(tab)[0] == "250,000"
}

test "a stock that's copied stays in its grid, and leaves the nets alone" {
  var farm = row_farm([100_000, 50_000])
  farm.set_pen(a(3), Pen { net: :clogged })
  farm.moor('B', Mooring { ..row_of_three, north: 30 })
  tab = open_farm(farm)
  tab.click("Open cage A1")
  tab.click("Stock 1 empty cage of grid A like this")
  expect totals(tab)[0] == "250,000"
  expect tab.count(css("[data-cage=A3] .net-clogged")) == 1
}

test "a cage is flagged from the first fish that's over its capacity" {
  // It holds 47,123,880 g, and each fish is 300 g.
  (fish, note, percent) = each((157_079, "", ""), (157_080, ": over capacity", "101%"))
  tab = open_cage([fish], "A1")
  expect tab.texts(css(".load span")) == ["47.1 t of 47.1 t{note}"]
  expect tab.texts(css("tbody .danger")).join(" ") == percent
}

test "the map marks the cages that are upstream of the open one, in the chosen current" {
  tab = open_cage([100_000, 100_000, 200_000], "A1")
  expect tab.texts(css(".cage.upstream .cage-name")) == ["A2", "A3"]
  expect tab.texts(css(".cage.chosen .cage-name")) == ["A1"]
  tab.click(css(".reading-name", text: "Eastward"))
  expect tab.count(css(".cage.upstream")) == 0
}

test "a harvest week is saved, and can be left blank again" {
  tab = open_cage([100_000], "A1")
  expect tab.value("Harvest week") == ""
  enter(tab, "Harvest week", "0")
  tab.reload()
  tab.click("Cage")
  expect tab.value("Harvest week") == "0"
  enter(tab, "Harvest week", " ")
  expect tab.value("Harvest week") == ""
  tab.click("Undo")
  expect tab.value("Harvest week") == "0"
}

test "a harvest week is copied with its stock, and is cleared only with all of its fish" {
  tab = open_cage([100_000, 50_000], "A1")
  enter(tab, "Harvest week", "52")
  tab.click("Stock 1 empty cage of grid A like this")
  tab.click("Open cage A3")
  enter(tab, "Fish", "1")
  expect tab.value("Harvest week") == "52"
  enter(tab, "Fish", "0")
  expect tab.value("Harvest week") == "" and tab.is_disabled("Harvest week")
  enter(tab, "Fish", "5")
  expect tab.value("Harvest week") == "" and tab.is_enabled("Harvest week")
}
