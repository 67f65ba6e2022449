import test_tabs { BrowserTab, css, open_tab }
import ../current { Bearing, Speed }
import ../fixtures { calm_sample, row_farm, row_of_three }
import ../mooring { Lease, Mooring }
import ../page_helpers { choose_week, enter, map_levels, open_farm, place_of, saved_plan }

with test_tabs

fn open_grid() -> BrowserTab {
  tab = open_farm(row_farm([100_000, 100_000, 200_000]))
  tab.click("Grid")
  tab
}

test "turning a row across the current gives each cage fresh water" {
  tab = open_grid()
  enter(tab, "Heading", "0")
  expect map_levels(tab) == ["5.5", "5.5", "5.2"]
  enter(tab, "Net depth", "20")
  expect map_levels(tab) == ["5.6", "5.6", "5.5"]
}

test "each field changes its own measurement" {
  tab = open_grid()
  enter(tab, "Center, east", "150")
  enter(tab, "Center, north", "80")
  enter(tab, "Rows", "2")
  enter(tab, "Gap", "20")
  enter(tab, "Diameter", "30")
  expect tab.attribute(css("[data-cage=A6]"), "transform") == "translate(200 -55) scale(1.5)"
}

test "a grid is kept inside the lease" {
  tab = open_grid()
  enter(tab, "Center, east", "0")
  expect tab.value("Center, east") == "45" and place_of(tab, "A1") == "15 -100"
  enter(tab, "Cages in a row", "10")
  enter(tab, "Gap", "11")
  expect tab.is_visible("Grid A wouldn't fit in the lease.") and tab.value("Gap") == "10"
}

test "a center that's too near the edge is slid back with no message, as one step" {
  tab = open_tab("/")
  tab.click("Grid")
  enter(tab, "Center, east", "10")
  expect saved_plan(tab).grids['A'].mooring.east == 94 and tab.count(css("[data-kind]")) == 0
  tab.click("Undo")
  expect tab.value("Center, east") == "135" and tab.is_disabled("Undo")
}

test "shortening a row says how many fish went with its cages" {
  tab = open_grid()
  enter(tab, "Cages in a row", "2")
  expect tab.is_visible("200,000 fish were removed with their cages. Undo brings them back.")
  tab.click("Undo")
  expect map_levels(tab) == ["4.7", "4.9", "3.8"]
}

test "grids are added clear of each other, and can all be removed" {
  tab = open_grid()
  tab.click("Add grid")
  expect tab.count(css(".cage")) == 9
  enter(tab, "Center, east", "100")
  enter(tab, "Center, north", "100")
  expect tab.is_visible("That would run into grid A.")
  tab.double_click("Remove grid B")
  tab.click("Remove grid A")
  expect tab.is_visible("Add a grid of cages to begin.")
  tab.click("Cage")
  expect tab.is_visible("There are no cages yet. Add a grid first.")
}

test "the dial shows what each heading would give, and turns the grid to it" {
  tab = open_grid()
  levels = tab.texts(css(".wedge text"))
  expect [levels[0], levels[6], levels[12], levels[18]] == ["5.2", "3.8", "5.2", "3.6"]
  expect tab.count(css(`.rated-good[aria-label="Turn to 0°"]`)) == 1
  expect tab.count(css(`.rated-low[aria-label="Turn to 90°"]`)) == 1
  tab.click("Turn to 270°")
  expect tab.is_visible("The lowest is A1, with 3.67 mg/L in Eastward.")
  tab.click("Best on the dial: 0°, with 5.24 mg/L")
  expect map_levels(tab) == ["5.5", "5.5", "5.2"]
}

// A grid of the sample farm, with its August calm changed.
fn open_dial(letter: Str, toward: Bearing, speed: Speed) -> BrowserTab {
  tab = open_farm(calm_sample(speed, toward: toward))
  tab.click("Grid")
  tab.click(css(".segmented button", text: letter))
  tab
}

fn unmarked_headings(tab: BrowserTab) -> List<Int> {
  List.filled_by(24, i => 15 * i).filter(heading => {
    tab.count(css("[aria-label='Turn to {heading}°'] .shade-mark")) == 0
  })
}

fn shade_note(tab: BrowserTab) -> List<Text> { tab.texts(css(".shade-note")) }

const no_offer = "No heading on the dial helps without shading another grid."

test "the sample farm's dial marks no heading" {
  tab = open_dial("A", 75, 3.5)
  expect unmarked_headings(tab).size == 24 and tab.count(css(".dial-key")) == 0
  expect tab.is_visible("Best on the dial: 315°, with 5.47 mg/L") and not tab.is_visible(no_offer)
}

test "the dial offers the best heading that shades no other grid" {
  tab = open_dial("A", 105, 2.5)
  tab.click("Best on the dial: 270°, with 4.49 mg/L")
  expect tab.value("Heading") == "270" and tab.is_visible("No cage runs short of oxygen")
  expect tab.is_visible(no_offer)
}

test "a heading that shades is marked, names its lowest cage, and can still be chosen" {
  tab = open_dial("A", 105, 2.5)
  expect unmarked_headings(tab) == [75, 90, 270, 300]
  expect tab.has_text(css(".dial-key"), "shades another grid")
  expect tab.texts(css(".rated-good[aria-label='Turn to 345°'] text")) == ["5.2"]
  tab.hover("Turn to 165°")
  expect shade_note(tab) == ["Shades B8, to 3.60 mg/L"]
  tab.hover("Turn to 90°")
  expect shade_note(tab).is_empty()
  tab.focus("Turn to 330°")
  tab.press("tab")
  expect shade_note(tab) == ["Shades B8, to 3.96 mg/L"]
  tab.click("Turn to 345°")
  expect tab.value("Heading") == "345" and tab.has_text(css(".headline p"), "B8, with 3.96 mg/L")
}

test "each heading's shaded cage is named in sight, even if the focus has to scroll to it" {
  set_time_limit(120s)
  tab = open_dial("B", 290, 2.0)
  tab.resize(1280, 480)
  tab.focus("Net depth")
  for heading in 0..360 by 15 {
    tab.press("tab")
    expect tab.is_focused("Turn to {heading}°")
    if heading == 105 { continue }
    expect shade_note(tab).first() == tab.attribute("Turn to {heading}°", "aria-description")
    box = tab.bounding_box(css(".shade-note"))
    expect 0.0 <= box.y <= 480.0 - box.height
  }
}

test "the dial offers no heading if every other one shades, and says why" {
  tab = open_dial("B", 290, 2.0)
  expect unmarked_headings(tab) == [105]
  tab.hover("Turn to 45°")
  expect shade_note(tab) == ["Shades A3, to 3.99 mg/L"]
  expect tab.is_visible(no_offer) and not tab.has_text(css(".panel"), "Best on the dial")
}

test "a new farm's first grid has no dial until it has fish" {
  tab = open_tab("/")
  for button in ["Plan", "Start an empty farm", "Add grid"] { tab.click(button) }

  expect tab.is_visible("There are no fish yet")
  expect tab.is_visible("Choose a cage, and enter its stock.")
  expect tab.is_visible("This needs some fish in the grid, and room to turn it.")
  expect tab.count(css(".dial")) == 0
}

test "the dial leaves out the headings that have no room" {
  tab = open_grid()
  enter(tab, "Cages in a row", "10")
  expect tab.count(css(".no-room")) == 14  // It fits within 30° of east or west.
}

test "even one fish that goes with its cage is mentioned" {
  tab = open_farm(row_farm([5, 5, 1]))
  tab.click("Grid")
  enter(tab, "Cages in a row", "2")
  expect tab.has_text(css("body"), "removed with their cages. Undo brings them back.")
}

test "the page says when there's no room for another grid" {
  var farm = row_farm([])
  farm.moor('A', Mooring { ..row_of_three, east: 45, north: 25 })
  farm.set_lease(Lease { width: 90, height: 50 })
  tab = open_farm(farm)
  tab.click("Grid")
  tab.click("Add grid")
  expect tab.is_visible("There's no room for another grid.") and tab.is_disabled("Undo")
}

test "the ropes of four rows are drawn round their own cages" {
  tab = open_grid()
  enter(tab, "Rows", "4")
  expect tab.attribute(css(".ropes"), "transform") == "translate(100 -100) rotate(90)"
  for row, x in ["-60", "-30", "0", "30"] {
    expect tab.count(css(".ropes rect[x='{x}']")) == 3
    expect place_of(tab, "A{3 * row + 1}") == "70 {-145 + 30 * row}"
  }
}

test "the dial passes over a heading that does harm in another week, and says so" {
  set_time_limit(120s)
  tab = open_dial("A", 105, 2.0)
  enter(tab, "Look ahead", "3")
  expect tab.is_visible("Best on the dial: 270°, with 4.08 mg/L") and tab.count(css(".vetoes")) == 0
  enter(tab, "Look ahead", "4")
  expect unmarked_headings(tab).has(270) and not tab.has_text(css(".panel"), "Best on the dial")
  expect tab.texts(css(".vetoes"))
    == ["Another week rules out 270°: in week 4, B4 would drop from 4.46 to 3.94 mg/L."]
  expect not tab.is_visible(no_offer)
}

test "the dial explains the best heading that another week rules out, and lists the rest" {
  set_time_limit(120s)
  tab = open_dial("A", 100, 2.0)
  enter(tab, "Look ahead", "8")
  expect tab.is_visible("Best on the dial: 240°, with 4.68 mg/L")
  expect tab.texts(css(".vetoes")) == [
    "Another week rules out 345°: in week 3, B8 would drop from 4.30 to 3.95 mg/L. "
      + "Also ruled out: 225°, 45°, 30°.",
  ]
}

test "the dial has the chosen week's figures, and doesn't blame shade if no heading is better" {
  set_time_limit(120s)
  tab = open_dial("A", 75, 3.5)
  enter(tab, "Look ahead", "8")
  choose_week(tab, 8)
  expect tab.is_visible("Its lowest cage at each heading in week 8, mg/L")
  expect tab.texts(css("[aria-label='Turn to 75°'] text")) == ["2.3"]
  tab.click("Best on the dial: 315°, with 5.28 mg/L")
  expect tab.is_visible("No heading on the dial is better.")
  expect not tab.has_text(css(".panel"), "shad")
}

test "with no look-ahead, the dial doesn't blame shade if no heading is better" {
  tab = open_grid()
  tab.click("Best on the dial: 0°, with 5.24 mg/L")
  expect tab.is_visible("No heading on the dial is better.") and not tab.is_visible(no_offer)
}
