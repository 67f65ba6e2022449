import test_tabs { BrowserTab, css, wait }
import ../fixtures { a, b, exchanged, sample_ahead }
import ../page_helpers { open_farm, saved_plan }
import ../sample { sample_farm }

with test_tabs

const not_done = "The plan has changed, so that wasn't done. Check the new advice."

type Pointer = mouse | finger

fn press(tab: BrowserTab, pointer: Pointer, button: Str) {
  match pointer {
    :mouse => tab.click(button)
    :finger => tab.tap(button)
  }

  // The next press isn't part of a double click.
  wait(1s)
}

fn second_card(tab: BrowserTab) -> Text { tab.texts(css(".swaps h3"))[1] }

test "a press that saves a new look-ahead moves no fish, and the next one does" {
  set_time_limit(5m)
  pointer = each(Pointer.all)
  tab = open_farm(sample_ahead(4))
  expect second_card(tab) == "A9 ⇄ B6"
  tab.type("Look ahead", "8")
  press(tab, pointer, each("Make only swap 2", "Make swap 1", "Make swaps 1–3"))
  expect saved_plan(tab) == sample_ahead(8) and tab.is_visible(not_done)
  expect tab.value("Look ahead") == "8" and second_card(tab) == "A8 ⇄ B6"
  press(tab, pointer, "Make only swap 2")
  expect saved_plan(tab) == exchanged(sample_ahead(8), [(a(8), b(6))])
}

test "an entry that leaves the plan as it was doesn't stop a press" {
  set_time_limit(5m)
  tab = open_farm(sample_ahead(4))
  tab.type("Look ahead", each("4", "04", "17"))
  press(tab, each(Pointer.all), "Make only swap 2")
  expect saved_plan(tab) == exchanged(sample_ahead(4), [(a(9), b(6))])
  expect not tab.is_visible(not_done)
}

test "a press on the dial's button that saves a new gap turns nothing, and the next one does" {
  set_time_limit(120s)
  pointer = each(Pointer.all)
  tab = open_farm(sample_farm)
  tab.click("Grid")
  tab.type("Gap", "15")
  press(tab, pointer, "Best on the dial: 315°, with 5.47 mg/L")
  expect tab.value("Gap") == "15" and tab.value("Heading") == "75" and tab.is_visible(not_done)
  press(tab, pointer, "Best on the dial: 150°, with 5.44 mg/L")
  expect tab.value("Heading") == "150"
}
