import test_tabs { BrowserTab, css }
import ../fixtures { row_farm }
import ../page_helpers { enter, map_levels, open_farm }

with test_tabs

fn open_currents() -> BrowserTab {
  tab = open_farm(row_farm([100_000, 100_000, 200_000]))
  tab.click("Currents")
  tab
}

test "a worse current takes over the ratings, until it's removed" {
  tab = open_currents()
  tab.click("Add current")
  enter(tab, "Name", "Άπνοια")
  enter(tab, "Flows toward", "0")
  enter(tab, "Speed", "1")
  enter(tab, "Water temperature", "20")
  enter(tab, "Oxygen saturation", "50")
  expect tab.is_visible("This water reaches the site with 3.60 mg/L of oxygen.")
  expect tab.is_visible("1.0 cm/s to N, 20.0 °C")
  expect tab.is_visible("The lowest is A3, with 2.56 mg/L in Άπνοια.")  // That's 3.605 - 1.049.
  tab.click("Remove current")
  expect map_levels(tab) == ["4.7", "4.9", "3.8"]
}

test "there are always from one to eight currents" {
  tab = open_currents()
  tab.click("Remove current")
  expect tab.is_disabled("Remove current") and tab.value("Name") == "Westward"
  for _ in 0..7 { tab.click("Add current") }

  expect tab.is_disabled("Add current") and tab.count(css(".current-picker button")) == 8
  tab.click("Undo")
  expect tab.is_visible("Current 7 of 7")
}

test "still water, a blank name and a bearing past 359 are turned down" {
  tab = open_currents()
  (label, text) = each(("Speed", "0"), ("Name", "  "), ("Flows toward", "360"))
  before = tab.value(label)
  enter(tab, label, text)
  expect tab.value(label) == before and tab.is_disabled("Undo")
}
