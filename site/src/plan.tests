import json
import test_tabs { css, open_tab }
import ./fixtures { row_farm, steps_for }
import ./page_helpers { enter, open_farm, saved_plan, totals }

with test_tabs

// A test can't kill its browser, but this is the one area whose saves outlast that.
test "a change is kept where a crash can't take it" {
  tab = open_tab("/")
  tab.click("Make swap 1")
  expect saved_plan(tab) == steps_for(sample_farm)[0].after
}

test "a plan that an earlier release saved opens, and can be changed and undone" {
  tab = open_tab("/")
  tab.store(:local, "farm", json.encode(row_farm([7])))
  tab.reload()
  tab.click("Cage")
  enter(tab, "Fish", "8")
  tab.click("Undo")
  expect tab.value("Fish") == "7"
  tab.click("Redo")
  tab.reload()
  expect tab.is_visible("Test farm") and totals(tab)[0] == "8"
}

test "a damaged plan is reported, whichever release saved it, and no older one is passed off as it" {
  (older, latest) = each(("damaged", none), (json.encode(row_farm([7])), some("damaged")))
  tab = open_tab("/")
  tab.store(:local, "farm", older)
  tab.store(:unsent, "farm", latest)
  tab.reload()
  expect tab.is_visible("Your saved plan couldn't be read, so this is the sample farm.")
  expect tab.is_visible("Ormos Galini (sample)")
}

test "changes that can't be saved stay on the page, and are saved with the next that can" {
  tab = open_farm(row_farm([7]))
  tab.set_storage_full(true)
  tab.click("Cage")
  enter(tab, "Fish", "100000")
  enter(tab, "Mean weight", "400")
  expect totals(tab)[..2] == ["100,000", "40.0 t"]
  tab.set_storage_full(false)
  tab.type("Net", "Fouled")
  tab.reload()
  expect totals(tab)[..2] == ["100,000", "40.0 t"]
}

test "a tab that has missed another's save doesn't write over it" {
  tab = open_farm(row_farm([100_000]))
  tab.click("Site")
  tab.store(:unsent, "farm", json.encode(row_farm([7])), is_heard: false)
  enter(tab, "Farm name", "Mine")
  expect totals(tab)[0] == "7" and tab.is_disabled("Undo")
  expect tab.is_visible("Another tab has changed the plan, so that wasn't saved. Try it again.")
  tab.reload()
  expect totals(tab)[0] == "7"
}

test "a change is saved over a damaged plan, whose text is kept" {
  tab = open_tab("/")
  tab.store(:unsent, "farm", "damaged")
  tab.reload()
  tab.click("Make swap 1")
  tab.reload()
  expect tab.is_visible("1 cage of 17 runs short of oxygen")
  expect tab.stored(:unsent, "farm.unread") == "damaged"
}

test "the sample farm can take the place of an earlier release's plan" {
  tab = open_tab("/")
  tab.store(:local, "farm", json.encode(row_farm([7])))
  tab.reload()
  for button in ["Plan", "Load the sample farm", "Replace"] { tab.click(button) }

  expect tab.is_visible("Ormos Galini (sample)")
  tab.reload()
  expect tab.is_visible("Ormos Galini (sample)")
}
