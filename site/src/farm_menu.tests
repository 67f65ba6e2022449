import test_tabs { BrowserTab, css, open_tab }
import ./fixtures { row_farm }
import ./page_helpers { enter, map_levels, open_farm, open_plan_file, totals }

with test_tabs

fn choose(tab: BrowserTab, item: Str) {
  tab.click("Plan")
  tab.click(item)
}

test "a farm is built from nothing, and outlasts a reload" {
  tab = open_tab("/")
  choose(tab, "Start an empty farm")
  tab.click("Add grid")
  tab.click("Cage")
  enter(tab, "Fish", "80000")
  tab.click("Stock 5 empty cages of grid A like this")
  tab.reload()
  expect totals(tab) == ["480,000", "120.0 t", "0"]
}

test "a plan that's downloaded can be opened again, and isn't replaced without asking" {
  tab = open_farm(row_farm([100_000, 100_000, 200_000]))
  choose(tab, "Start an empty farm")
  tab.click("Cancel")
  choose(tab, "Download a copy")
  choose(tab, "Load the sample farm")
  tab.click("Replace")
  expect map_levels(tab).size == 17
  open_plan_file(tab, tab.downloads()[0].text())
  expect map_levels(tab) == ["4.7", "4.9", "3.8"]
}

test "a file that isn't a sound plan changes nothing" {
  tab = open_tab("/")
  open_plan_file(tab, each("hello", json.encode(row_farm([5])).replace(`"fish":5`, `"fish":-5`)))
  expect tab.is_visible("That file isn't a plan from this page, or it's damaged.")
  expect tab.is_disabled("Undo")
}

test "the page says so if the saved plan can't be read" {
  tab = open_tab("/")
  tab.store(:unsent, "farm", "damaged")
  tab.reload()
  expect tab.is_visible("Your saved plan couldn't be read, so this is the sample farm.")
}

test "a layout that has no fish yet isn't replaced without asking" {
  tab = open_farm(row_farm([]))
  choose(tab, "Load the sample farm")
  tab.click("Cancel")
  expect tab.count(css(".cage")) == 3
}
