import test_tabs { BrowserTab, css, open_tab, wait }
import ../fixtures { row_farm, row_of_three }
import ../mooring { Mooring }
import ../page_helpers { enter, open_farm, totals }

with test_tabs

// Each is a panel, one of its fields, the nearest entries that are too low and too high, and what
// the page says to them.
const limits = [
  ("Cage", "Fish", "-1", "2000001", "Enter from 0 to 2,000,000 fish."),
  ("Cage", "Mean weight", "0", "5001", "Enter a weight from 1 to 5,000 g."),
  ("Grid", "Center, east", "-1", "1001", "Enter a distance from 0 to 1,000 m."),
  ("Grid", "Center, north", "-1", "1001", "Enter a distance from 0 to 1,000 m."),
  ("Grid", "Heading", "-1", "360", "Enter a bearing from 0 to 359."),
  ("Grid", "Rows", "0", "5", "Enter from 1 to 4 rows."),
  ("Grid", "Cages in a row", "0", "11", "Enter from 1 to 10 cages."),
  ("Grid", "Gap", "1", "61", "Enter a gap from 2 to 60 m."),
  ("Grid", "Diameter", "9", "51", "Enter a diameter from 10 to 50 m."),
  ("Grid", "Net depth", "3", "26", "Enter a depth from 4 to 25 m."),
  ("Currents", "Flows toward", "-1", "360", "Enter a bearing from 0 to 359."),
  ("Currents", "Speed", "0.4", "100.1", "Enter a speed from 0.5 to 100."),
  ("Currents", "Water temperature", "7.9", "34.1", "Enter a temperature from 8 to 34."),
  ("Currents", "Oxygen saturation", "29", "131", "Enter a percentage from 30 to 130."),
  ("Site", "West to east", "49", "1001", "Enter a length from 50 to 1,000 m."),
  ("Site", "South to north", "49", "1001", "Enter a length from 50 to 1,000 m."),
  ("Site", "Stocking limit", "4", "41", "Enter a limit from 5 to 40."),
  ("Swaps", "Look ahead", "-1", "17", "Enter from 0 to 16 weeks."),
  ("Site", "Mean sea temperature", "7.9", "34.1", "Enter a temperature from 8 to 34."),
  ("Site", "Growth coefficient", "-0.01", "2.01", "Enter a coefficient from 0 to 2."),
  ("Cage", "Harvest week", "-1", "53", "Enter a week from 0 to 52, or leave it blank."),
]

const mistakes = [
  ("Currents", "Speed", "0", "Enter a speed from 0.5 to 100."),
  ("Currents", "Speed", "fast", "Enter a number with at most one decimal place."),
  ("Currents", "Name", "  ", "This can't be left blank."),
  ("Cage", "Fish", "3000000", "Enter from 0 to 2,000,000 fish."),
  ("Cage", "Fish", "99999999999999999999", "That's far too large."),
  ("Cage", "Fish", "2.5", "Enter a whole number."),
  ("Cage", "Fish", "", "This can't be left blank."),
  ("Site", "Farm name", "A name that runs on for just one too many", "Use 1 to 40 characters."),
  ("Site", "Growth coefficient", "0.605", "Enter a number with at most two decimal places."),
  ("Cage", "Harvest week", "1.5", "Enter a whole number."),
  ("Cage", "Look ahead", "", "This can't be left blank."),
]

fn expect_refusal(tab: BrowserTab, panel: Str, label: Str, text: Str, reason: Str) {
  tab.click(panel)
  before = tab.value(label)
  enter(tab, label, text)
  expect tab.is_visible("{label}: {reason}") and tab.count(css("#notices")) == 0
  expect tab.value(label) == before and tab.is_disabled("Undo")

  // The toast goes, so it can't be mistaken for the next one.
  wait(6s)
  expect not tab.is_visible("{label}: {reason}")
}

test "a figure that's out of range is refused with its range" {
  tab = open_farm(row_farm([100_000]))
  for (panel, label, low, high, reason) in limits {
    for text in [low, high] { expect_refusal(tab, panel, label, text, reason) }
  }
}

test "an entry that's blank, malformed or far out of range is refused with its reason" {
  tab = open_farm(row_farm([100_000]))
  for (panel, label, text, reason) in mistakes { expect_refusal(tab, panel, label, text, reason) }
}

test "the reason shows even if the field is left for another panel" {
  tab = open_farm(row_farm([]))
  tab.click("Currents")
  tab.type("Speed", "0")
  tab.click("Site")
  expect tab.is_visible("Speed: Enter a speed from 0.5 to 100.")
}

test "a speed with a decimal comma is read, and the sample farm is rated again" {
  tab = open_tab("/")
  tab.click("Currents")
  enter(tab, "Speed", "2,5")
  expect tab.value("Name") == "August calm" and tab.value("Speed") == "2.5"
  expect tab.is_visible("4 cages of 17 run short of oxygen")
  expect tab.is_visible("The lowest is A5, with 2.07 mg/L in August calm.")
}

test "still water is refused, and the sample farm keeps its speed" {
  tab = open_tab("/")
  expect_refusal(tab, "Currents", "Speed", "0", "Enter a speed from 0.5 to 100.")
  expect tab.value("Name") == "August calm" and tab.value("Speed") == "3.5"
}

test "too many fish are refused, and then a count with a Greek thousands mark is read" {
  tab = open_tab("/")
  tab.press_in(css("[data-cage=A1]"), "enter")
  expect_refusal(tab, "Cage", "Fish", "3000000", "Enter from 0 to 2,000,000 fish.")
  expect tab.value("Fish") == "150000"
  enter(tab, "Fish", "120.000")
  expect tab.value("Fish") == "120000" and totals(tab)[0] == "2,200,000"
}

// Each is a panel, one of its fields, an entry for it, and how that's written in the saved plan.
const entries = [
  ("Cage", "Fish", "4321", `"fish":4321`),
  ("Grid", "Net depth", "17", `"depth":17`),
  ("Currents", "Speed", "7.5", `"speed":7.5`),
  ("Site", "Farm name", "Typed", `"name":"Typed"`),
]

type Exit = cage | ropes | handle | drag | open_sea | current | tab | table_row

// Grid B is a single cage at 250, 30.
fn leave_by_touch(tab: BrowserTab, exit: Exit) {
  match exit {
    :cage => tab.tap(css("[data-cage=B1]"))
    :ropes => touch_map(tab, 263.0, 43.0, 43.0)
    :handle => tab.tap(css(`[aria-label="Turn or move grid B"] circle`))
    :drag => touch_map(tab, 250.0, 30.0, 60.0)
    :open_sea => touch_map(tab, 250.0, 150.0, 150.0)
    :current => tab.tap(css(".current-picker strong", text: "Westward"))
    :tab => tab.tap("Swaps")
    :table_row => tab.tap("Open cage B1")
  }
}

fn touch_map(tab: BrowserTab, east: F64, north: F64, last_north: F64) {
  tab.finger_down(css("#sea"), east, -north)
  if last_north != north { tab.finger_move(css("#sea"), east, -last_north) }
  tab.finger_up()
}

test "what's typed is kept, wherever a finger goes next" {
  set_time_limit(5m)
  (panel, label, text, saved) = each(entries)
  var farm = row_farm([100_000])
  farm.moor('B', Mooring { ..row_of_three, east: 250, north: 30, columns: 1 })
  tab = open_farm(farm)
  tab.tap(panel)
  tab.type(label, text)
  leave_by_touch(tab, each(Exit.all))
  expect (tab.stored(:unsent, "farm") else "").contains(saved)
}
