import json
import test_tabs { BrowserTab, css, wait }
import ../fixtures { a, b, exchanged, sample_ahead }
import ../page_helpers { choose_week, enter, open_farm, saved_plan, swaps }
import ../sample { sample_farm }

with test_tabs

const not_done = "The plan has changed, so that wasn't done. Check the new advice."

type Pointer = mouse | finger

// `click` and `tap` would fail the test if the button moved meanwhile, as it may here.
fn press(tab: BrowserTab, pointer: Pointer, button: Str) {
  match pointer {
    :mouse => {
      tab.hover(button)
      tab.pointer_down()
      tab.pointer_up()
    }
    :finger => {
      tab.finger_down(button, 20.0, 10.0)
      tab.finger_up()
    }
  }

  // The next press isn't part of a double click.
  wait(1s)
}

test "a press that saves a new look-ahead moves no fish, and the next one does" {
  set_time_limit(5m)
  pointer = each(Pointer.all)
  tab = open_farm(sample_ahead(4))
  expect swaps(tab)[1] == "A9 ⇄ B6"
  tab.type("Look ahead", "8")
  press(tab, pointer, each("Make only swap 2", "Make swap 1", "Make swaps 1–3"))
  expect saved_plan(tab) == sample_ahead(8) and tab.is_visible(not_done)
  expect tab.value("Look ahead") == "8" and swaps(tab)[1] == "A8 ⇄ B6"
  press(tab, pointer, "Make only swap 2")
  expect saved_plan(tab) == exchanged(sample_ahead(8), [(a(8), b(6))])
}

test "an entry that leaves the plan as it was doesn't stop a press" {
  set_time_limit(5m)
  tab = open_farm(sample_ahead(4))
  tab.type("Look ahead", each("4", "04", "17"))
  press(tab, each(Pointer.all), "Make only swap 2")
  expect saved_plan(tab) == exchanged(sample_ahead(4), [(a(9), b(6))])
  expect not tab.is_visible(not_done)
}

test "a press on the dial's button that saves a new gap turns nothing, and the next one does" {
  set_time_limit(120s)
  pointer = each(Pointer.all)
  tab = open_farm(sample_farm)
  tab.click("Grid")
  tab.type("Gap", "15")
  press(tab, pointer, "Best on the dial: 315°, with 5.47 mg/L")
  expect tab.value("Gap") == "15" and tab.value("Heading") == "75" and tab.is_visible(not_done)
  press(tab, pointer, "Best on the dial: 150°, with 5.44 mg/L")
  expect tab.value("Heading") == "150"
}

test "a press on Remove current saves an entry and then removes the current, as two steps" {
  set_time_limit(120s)
  tab = open_farm(sample_farm)
  tab.click("Currents")
  tab.type("Speed", "2")
  tab.click("Remove current")
  expect tab.count(css("[data-kind]")) == 0 and saved_plan(tab).currents.size == 3
  expect tab.is_visible("The lowest is A6, with 5.06 mg/L in Dawn backflow.")
  tab.click("Undo")
  expect tab.value("Speed") == "2.0"
  expect tab.is_visible("The lowest is A5, with 1.26 mg/L in August calm.")
  tab.click("Undo")
  expect tab.value("Speed") == "3.5"
  expect tab.is_visible("The lowest is A5, with 3.23 mg/L in August calm.")
}

// Each is a panel, and a selector for one of its buttons that follow advice.
const advice_buttons = [
  ("Swaps", ".swaps li:nth-child(1) button"),
  ("Swaps", ".swaps li:nth-child(3) header button"),
  ("Swaps", ".swaps li:nth-child(3) .alone button"),
  ("Grid", ".dial ~ button"),
]

// Some of these entries move the button from under the pointer, or remove it.
test "whatever new plan an entry makes, the press that saves it does nothing more, and says so" {
  set_time_limit(5m)
  (panel, button) = each(advice_buttons)
  (weeks, typed) = each((0, 1), (1, 0), (1, 2), (0, 16))
  tab = open_farm(sample_ahead(weeks))
  tab.click(panel)
  tab.type("Look ahead", "{typed}")
  press(tab, each(Pointer.all), css(button))
  expect saved_plan(tab) == sample_ahead(typed)
  expect tab.is_visible(not_done) and tab.count(css("[data-kind]")) == 1
}

type Interruption = undo | other_tab

test "however the plan changes while a button is held, letting it go changes nothing" {
  set_time_limit(5m)
  (panel, button) = each(advice_buttons)
  tab = open_farm(sample_ahead(1))
  enter(tab, "Look ahead", "2")
  tab.click(panel)
  is_key = each(false, true)
  if is_key {
    tab.focus(css(button))
    tab.key_down("space")
  } else {
    tab.hover(css(button))
    tab.pointer_down()
  }

  match each(Interruption.all) {
    :undo => tab.press("ctrl+z")
    :other_tab => tab.store(:unsent, "farm", json.encode(sample_ahead(1)))
  }

  if is_key { tab.key_up("space") } else { tab.pointer_up() }
  expect saved_plan(tab) == sample_ahead(1)
}

test "the plan starts from the week that was shown at the press, or not at all" {
  set_time_limit(120s)
  typed = each(0, 1, 2, 3, 4)
  tab = open_farm(sample_ahead(3))
  choose_week(tab, 2)
  tab.type("Look ahead", "{typed}")
  press(tab, :mouse, "Start from this week")
  is_cut_off = typed < 2
  expect saved_plan(tab) == sample_ahead(typed).in_week(if is_cut_off { 0 } else { 2 })
  expect tab.is_visible(not_done) == is_cut_off
}
