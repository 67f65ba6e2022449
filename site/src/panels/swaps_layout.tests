// The Swaps panel in print, and on a phone.
import test_tabs { BrowserTab, css, open_tab }
import ../fixtures { row_farm, sample_ahead }
import ../page_helpers { open_farm, print_on_a4, swaps }
import ./swaps_helpers { alone_lines, buttons, open_calm }

with test_tabs

test "a print has the cards while the Swaps panel is open, and not otherwise" {
  set_time_limit(120s)
  tab = open_calm(1.5)
  print_on_a4(tab)
  expect swaps(tab) == ["A4 ⇄ B3", "A9 ⇄ B1", "A7 ⇄ B6", "A3 ⇄ B2", "A6 ⇄ B7"]
  expect tab.texts(css(".setback")) == [
    "160,000 fish drop from 5.94 to 3.12, in A9.",
    "110,000 fish drop from 4.06 to 3.90, in B3.",
  ]
  expect not tab.overflows_horizontally(css("html, .side-panel, .swaps li"))
  tab.set_printing(false)
  tab.click("Cage")
  tab.set_printing(true)
  expect swaps(tab).is_empty() and not tab.is_visible(css(".side-panel"))
}

// Every kind of line that the panel has, but for the hint about pointing.
fn panel_lines(tab: BrowserTab) -> List<Text> {
  tab.texts(
    css(".panel :is(h2, .empty, .swap-number, h3, .move span, .outcome, .setback, .alone p)")
  )
}

test "whatever the Swaps panel says is printed, in order and within A4, with no buttons" {
  set_time_limit(120s)
  tab = match each(none, some(0), some(1000), some(150_000)) {
    none => open_calm(1.0)
    some(fish) => open_farm(row_farm([fish, fish, fish]))
  }

  on_screen = panel_lines(tab)
  expect on_screen.size >= 2 and tab.texts(css(".side-panel button")).size >= 5
  print_on_a4(tab)
  expect panel_lines(tab) == on_screen and tab.texts(css(".side-panel button")).is_empty()
  expect not tab.overflows_horizontally(css("html, .side-panel, .panel"))
  expect tab.is_visible(css("#sea")) and tab.is_visible(css(".cage-table"))
}

test "a print has each swap's line alone, or its warning, and no buttons" {
  set_time_limit(120s)
  tab = open_farm(sample_ahead(4))
  on_screen = alone_lines(tab)
  print_on_a4(tab)
  expect alone_lines(tab) == on_screen and buttons(tab).is_empty()
  expect on_screen.count(line => line.starts_with("Alone")) == 3
  expect on_screen[4]
    == "Don't make this alone: 150,000 fish would drop from 5.12 to 3.46 in week 0, in A5."
  expect not tab.overflows_horizontally(css("html, .side-panel, .swaps li"))
}

test "no panel but Swaps is printed" {
  set_time_limit(120s)
  tab = open_tab("/")
  for panel in ["Cage", "Grid", "Currents", "Site"] {
    tab.click(panel)
    expect tab.is_visible(css(".side-panel"))
    tab.set_printing(true)
    expect not tab.is_visible(css(".side-panel"))
    tab.set_printing(false)
  }
}

test "on a phone, both of a card's buttons are whole and inside it" {
  set_time_limit(120s)
  tab = open_farm(sample_ahead(4))
  tab.resize(each(320, 390), 800)
  expect buttons(tab).size == 8
  expect not tab.overflows_horizontally(css("html, .swaps li, .swaps button"))
  card = tab.bounding_box(css(".swaps li:first-child"))
  for label in buttons(tab) {
    button = tab.bounding_box(label)
    expect card.x < button.x and button.x + button.width < card.x + card.width
  }
}
