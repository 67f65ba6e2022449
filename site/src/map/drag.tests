import json
import test_tabs { BrowserTab, css, wait }
import ../fixtures { row_farm, row_of_three }
import ../page_helpers { choose_week, map_levels, open_farm, place_of, totals }

with test_tabs

fn point(tab: BrowserTab, east: F64, north: F64) { tab.point_at(css("#sea"), east, -north) }

// Grid A's center is at 100, 100, and there's a single empty cage at 250, 30.
fn open_site() -> BrowserTab {
  var farm = row_farm([100_000, 100_000, 200_000])
  farm.moor('B', Mooring { ..row_of_three, east: 250, north: 30, columns: 1 })
  open_farm(farm)
}

fn press_at(east: F64, north: F64) -> BrowserTab {
  tab = open_site()
  point(tab, east, north)
  tab.pointer_down()
  tab
}

test "a drag moves a grid up to the boundary, as one step" {
  tab = press_at(70.0, 100.0)
  point(tab, 90.0, 130.0)
  expect place_of(tab, "A1") == "90 -130"
  point(tab, 120.0, 210.0)
  tab.pointer_up()
  expect place_of(tab, "A1") == "120 -185"
  tab.click("Undo")
  expect place_of(tab, "A1") == "70 -100" and tab.is_disabled("Undo")
}

test "the handle turns a grid, and the ratings follow it" {
  tab = press_at(154.0, 100.0)
  point(tab, 100.0, 180.0)
  expect map_levels(tab) == ["5.5", "5.5", "5.2"]
  tab.pointer_up()
  expect tab.value("Heading") == "0"
}

test "a grid that's dropped on another stays where it last had room" {
  tab = press_at(100.0, 100.0)
  point(tab, 200.0, 100.0)
  point(tab, 240.0, 40.0)
  expect tab.count(css(".blocked")) == 1
  tab.pointer_up()
  expect place_of(tab, "A2") == "200 -100" and tab.count(css(".blocked")) == 0
}

test "Escape ends a drag, and saves nothing" {
  tab = press_at(100.0, 100.0)
  point(tab, 200.0, 100.0)
  tab.press("escape")
  point(tab, 200.0, 150.0)
  tab.pointer_up()
  expect place_of(tab, "A2") == "100 -100" and tab.is_disabled("Undo")
}

test "a touch that's interrupted saves nothing" {
  tab = open_site()
  tab.finger_down(css("#sea"), 100.0, -100.0)
  tab.finger_move(css("#sea"), 100.0, -150.0)
  expect place_of(tab, "A2") == "100 -150" and place_of(tab, "B1") == "250 -30"
  tab.cancel_touch()
  expect place_of(tab, "A2") == "100 -100" and tab.is_disabled("Undo")
}

test "a click opens a cage, and keeps what was being typed for the last one" {
  tab = open_site()
  tab.click(css("[data-cage=A1]"))
  expect tab.is_disabled("Undo")
  tab.type("Fish", "5")
  tab.click(css("[data-cage=A3]"))
  expect tab.value("Fish") == "200000" and totals(tab)[0] == "300,005"
}

test "a tap opens a cage, and keeps what was being typed for the last one" {
  tab = open_site()
  tab.tap(css("[data-cage=A1]"))
  tab.type("Fish", "5")
  tab.tap(css("[data-cage=A3]"))
  expect tab.value("Fish") == "200000" and totals(tab)[0] == "300,005"
}

test "a grid stays under the pointer when the map is zoomed in" {
  tab = open_site()
  tab.click("Zoom in")
  wait(1s)
  point(tab, 130.0, 100.0)
  tab.pointer_down()
  point(tab, 160.0, 120.0)
  tab.pointer_up()
  expect place_of(tab, "A3") == "160 -120"
}

test "the arrow keys move and turn a grid" {
  tab = open_site()
  tab.press_in("Turn or move grid A", "up")
  tab.press("left")
  tab.press("shift+right")
  tab.press("enter")
  expect place_of(tab, "A2") == "95 -105" and tab.value("Heading") == "95"
  tab.press_in("Turn or move grid A", "down")
  expect place_of(tab, "A2") == "95 -100"
}

test "a grid that's removed while it's held doesn't stick to the pointer when it comes back" {
  tab = open_site()
  tab.click("Grid")
  tab.click("Remove grid A")
  tab.click("Undo")
  point(tab, 100.0, 100.0)
  tab.pointer_down()
  tab.press("ctrl+shift+z")
  tab.pointer_up()
  tab.press("ctrl+z")
  point(tab, 130.0, 100.0)
  expect place_of(tab, "A2") == "100 -100"
}

test "a drag doesn't erase what another tab saves meanwhile" {
  tab = press_at(100.0, 100.0)
  point(tab, 200.0, 100.0)

  // It has the same grids, since losing one would end the drag anyway.
  var theirs = row_farm([7])
  theirs.moor('B', Mooring { ..row_of_three, east: 250, north: 30, columns: 1 })
  tab.store(:unsent, "farm", json.encode(theirs))
  tab.pointer_up()
  tab.reload()
  expect totals(tab)[0] == "7"
}

test "a drag in a later week shows that week's figures, and saves today's stocks" {
  var farm = row_farm([100_000, 100_000, 200_000])
  farm.growth.look_ahead = 16
  tab = open_farm(farm)
  choose_week(tab, 16)
  point(tab, 154.0, 100.0)
  tab.pointer_down()
  point(tab, 100.0, 180.0)
  expect map_levels(tab) == ["5.3", "5.3", "4.8"]
  tab.pointer_up()
  choose_week(tab, 0)
  expect map_levels(tab) == ["5.5", "5.5", "5.2"]
}
