import test_tabs { BrowserTab, css, wait }
import ../geometry { Point }
import ../page_helpers { open_farm, place_of, saved_plan }
import ../sample { sample_farm }

with test_tabs

fn open_phone() -> BrowserTab {
  tab = open_farm(sample_farm)
  tab.resize(390, 800)
  tab
}

fn map_width(tab: BrowserTab) -> F64 { tab.bounding_box(css("#sea")).width }

fn middle_of(tab: BrowserTab, selector: Str) -> Point {
  box = tab.bounding_box(css(selector))
  Point { x: box.x + box.width / 2.0, y: box.y + box.height / 2.0 }
}

fn on_cage(tab: BrowserTab, name: Str) -> Point { middle_of(tab, "[data-cage={name}] .collar") }

// Fingers are placed in the window's pixels, since the map moves under them.
fn land(tab: BrowserTab, finger: Int, at: Point) {
  tab.finger_down(css("html"), at.x, at.y, finger: finger)
}

fn slide(tab: BrowserTab, finger: Int, to: Point) {
  tab.finger_move(css("html"), to.x, to.y, finger: finger)
}

test "spreading two fingers zooms the map, and moves no grid, even if they're on its cages" {
  set_time_limit(120s)
  tab = open_phone()
  (width, place) = (map_width(tab), place_of(tab, "B2"))
  upper = on_cage(tab, "B2")
  lower = if each(false, true) { on_cage(tab, "B7") } else { upper + Point { x: -90.0, y: 40.0 } }
  fingers = [(1, upper, -50.0), (2, lower, 50.0)].list()
  for (finger, at, _) in if each(false, true) { fingers.reversed() } else { fingers } {
    land(tab, finger, at)
  }

  for (finger, at, down) in fingers { slide(tab, finger, at + Point { x: 0.0, y: down }) }

  for finger in [1, 2] { tab.finger_up(finger: finger) }

  expect saved_plan(tab) == sample_farm and tab.is_disabled("Undo")
  expect map_width(tab) > 1.5 * width and place_of(tab, "B2") == place
}

table Spot | is_on_grid: Bool {
  cage     | true
  ropes    | true
  handle   | true
  water    | false
  button   | false
  legend   | false
}

// The two fingers have different places on each kind of spot.
fn place_on(tab: BrowserTab, spot: Spot, finger: Int) -> Point {
  letter = if finger == 1 { "A" } else { "B" }
  aside = Point { x: if finger == 1 { -8.0 } else { 8.0 }, y: 0.0 }
  match spot {
    :cage => on_cage(tab, "{letter}1")
    :ropes => (on_cage(tab, "{letter}2") + on_cage(tab, "{letter}3")) * 0.5
    :handle => middle_of(tab, "[aria-label='Turn or move grid {letter}'] circle")
    :water => on_cage(tab, "B1") + Point { x: -110.0, y: 30.0 } + aside * 4.0
    :button => middle_of(tab, "[aria-label='Zoom in']") + aside
    :legend => middle_of(tab, ".map-hint") + aside
  }
}

test "wherever two fingers land, and whatever they do next, they zoom and leave the plan alone" {
  set_time_limit(5m)
  (first_spot, drags_first) = (each(Spot.all), each(false, true))
  if drags_first and not first_spot.is_on_grid { return }
  tab = open_phone()
  (width, places) = (map_width(tab), ["A1", "B1"].map(name => place_of(tab, name)))
  for second_spot in Spot.all {
    // That pinch isn't on the map at all.
    if first_spot == :legend and second_spot == :legend { continue }
    var first = place_on(tab, first_spot, 1)
    second = place_on(tab, second_spot, 2)
    land(tab, 1, first)
    if drags_first {
      first = first + Point { x: -10.0, y: -15.0 }
      slide(tab, 1, first)
      expect place_of(tab, "A1") != places[0]
    }

    land(tab, 2, second)
    apart = (first - second).x.hypot((first - second).y)
    spread = (first - second) * (20.0 / apart)
    slide(tab, 1, first + spread)
    slide(tab, 2, second - spread)
    expect (map_width(tab) / width).is_near((apart + 40.0) / apart, 0.02)

    // The finger that's left doesn't go back to dragging.
    tab.finger_up(finger: 2)
    slide(tab, 1, first)
    tab.finger_up(finger: 1)
    expect ["A1", "B1"].map(name => place_of(tab, name)) == places
    expect saved_plan(tab) == sample_farm and tab.is_disabled("Undo")
    tab.click("Show all")
    wait(1s)
    expect map_width(tab) == width
  }

  // One finger drags again, once they've both gone.
  cage = on_cage(tab, "A1")
  land(tab, 1, cage)
  slide(tab, 1, cage + Point { x: 0.0, y: -15.0 })
  tab.finger_up()
  expect saved_plan(tab) != sample_farm and map_width(tab) == width
}
