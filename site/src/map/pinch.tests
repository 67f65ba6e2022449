import test_tabs { BrowserTab, css }
import ../geometry { Point }
import ../page_helpers { open_farm, place_of, saved_plan }
import ../sample { sample_farm }

with test_tabs

fn open_phone() -> BrowserTab {
  tab = open_farm(sample_farm)
  tab.resize(390, 800)
  tab
}

fn map_width(tab: BrowserTab) -> F64 { tab.bounding_box(css("#sea")).width }

fn middle_of(tab: BrowserTab, selector: Str) -> Point {
  box = tab.bounding_box(css(selector))
  Point { x: box.x + box.width / 2.0, y: box.y + box.height / 2.0 }
}

fn on_cage(tab: BrowserTab, name: Str) -> Point { middle_of(tab, "[data-cage={name}] .collar") }

// Fingers are placed in the window's pixels, since the map moves under them.
fn land(tab: BrowserTab, finger: Int, at: Point) {
  tab.finger_down(css("html"), at.x, at.y, finger: finger)
}

fn slide(tab: BrowserTab, finger: Int, to: Point) {
  tab.finger_move(css("html"), to.x, to.y, finger: finger)
}

test "spreading two fingers zooms the map, and moves no grid, even if they're on its cages" {
  set_time_limit(120s)
  tab = open_phone()
  (width, place) = (map_width(tab), place_of(tab, "B2"))
  upper = on_cage(tab, "B2")
  lower = if each(false, true) { on_cage(tab, "B7") } else { upper + Point { x: -90.0, y: 40.0 } }
  fingers = [(1, upper, -50.0), (2, lower, 50.0)].list()
  for (finger, at, _) in if each(false, true) { fingers.reversed() } else { fingers } {
    land(tab, finger, at)
  }

  for (finger, at, down) in fingers { slide(tab, finger, at + Point { x: 0.0, y: down }) }

  for finger in [1, 2] { tab.finger_up(finger: finger) }

  expect saved_plan(tab) == sample_farm and tab.is_disabled("Undo")
  expect map_width(tab) > 1.5 * width and place_of(tab, "B2") == place
}
