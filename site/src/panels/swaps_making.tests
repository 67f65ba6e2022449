// What a card's buttons do to the plan, and how that's saved, undone and shared between tabs.
import test_tabs { BrowserTab, css, open_tab }
import ../fixtures {
  a, b, calm_sample, exchanged, harvested_sample, pen_of, row_farm, row_of_three, sample_ahead,
  set_harvest,
}
import ../mooring { Mooring }
import ../page_helpers {
  choose_week, map_levels, open_farm, saved_plan, stock_fields, swaps, totals,
}
import ./swaps_helpers { alone_lines, four_cards, open_calm }

with test_tabs

test "a swap does what its card says, and can be undone" {
  var farm = row_farm([100_000, 150_000, 100_000])
  farm.moor('B', Mooring { ..row_of_three, north: 30, columns: 1, depth: 12 })
  farm.set_pen(b(1), pen_of(10_000))
  tab = open_farm(farm)
  expect swaps(tab) == ["A2 ⇄ B1"]
  expect tab.texts(css(".move span"))
    == ["150,000 fish, A2 to B1:", "45.0 t of 56.5 t", "10,000 fish, B1 to A2:", "3.0 t of 47.1 t"]
  expect tab.attribute(css(".swap-arc path"), "d") == "M 106.4 -89.3 Q 121 -65 106.4 -40.7"

  // A3 is left with 5.768 - 0.524 - 0.065 - 0.400.
  expect tab.texts(css(".outcome")) == ["Then the lowest is 4.78, with 0 cages short."]
  tab.click("Make swap 1")
  expect tab.is_visible("The lowest is A3, with 4.78 mg/L in Eastward.")
  expect totals(tab) == ["360,000", "108.0 t", "0"]
  tab.click("Undo")
  expect tab.is_visible("The lowest is A3, with 3.87 mg/L in Eastward.")
  tab.click("Redo")
  tab.reload()
  expect map_levels(tab)[2] == "4.7"
}

test "several swaps are one step, and give what the last of them promised" {
  tab = open_tab("/")
  promised = tab.texts(css(".outcome .level"))[1]
  tab.click("Make swaps 1–2")
  expect tab.has_text(css(".headline p"), "with {promised} mg/L")
  expect totals(tab)[0] == "2,230,000"
  tab.click("Undo")
  expect tab.is_disabled("Undo")
}

test "a double click makes one swap" {
  tab = open_tab("/")
  tab.double_click("Make swap 1")
  tab.click("Undo")
  expect tab.is_disabled("Undo")
}

test "swaps are made today, whichever week is shown" {
  set_time_limit(120s)
  tab = open_farm(sample_ahead(8))
  for week in [0, 8] {
    choose_week(tab, week)
    expect swaps(tab) == ["A3 ⇄ B3", "A8 ⇄ B6", "A1 ⇄ A4", "A6 ⇄ B1", "A2 ⇄ B2"]
    expect tab.texts(css(".move span"))[..2] == ["120,000 fish, A3 to B3:", "54.4 t of 57.0 t"]
    expect tab.texts(css(".outcome"))[0] == "Then the lowest is 2.78 in week 8, with 3 cages short."
  }

  tab.click("Make swap 1")
  expect tab.is_visible("The lowest is A10, with 2.78 mg/L in August calm.")
  tab.click("Open cage B3")
  expect tab.value("Fish") == "120000" and tab.value("Mean weight") == "320"
}

test "a stock that's harvested in time can move, and takes its harvest week with it" {
  set_time_limit(120s)
  tab = open_farm(harvested_sample())
  expect swaps(tab) == ["A4 ⇄ B3", "A8 ⇄ B6", "A6 ⇄ B1", "A3 ⇄ B2", "A1 ⇄ A9"]
  expect tab.texts(css(".move span"))[1] == "56.6 t of 57.0 t"
  expect tab.texts(css(".outcome"))[4] == "Then the lowest is 4.35 in week 2, with 0 cages short."
  tab.click("Make swap 1")
  tab.click("Open cage B3")
  expect tab.value("Harvest week") == "5"
  tab.click("Open cage A4")
  expect tab.value("Harvest week") == ""
}

fn expect_only_swap_3(tab: BrowserTab) {
  expect saved_plan(tab) == exchanged(calm_sample(4.5), [(a(3), b(1))])
  expect totals(tab)[0] == "2,230,000"
  expect tab.is_visible("The lowest is A10, with 4.16 mg/L in August calm.")
  expect swaps(tab) == ["A9 ⇄ B3", "A4 ⇄ B6"]
  expect stock_fields(tab, "A3") == ["160000", "25", ""] and tab.value("Net") == "fouled"
  expect stock_fields(tab, "B1") == ["120000", "320", ""]
}

test "making only one swap exchanges its two stocks and nothing else, and outlasts a reload" {
  tab = open_calm(4.5)
  tab.click("Make only swap 3")
  expect_only_swap_3(tab)
  tab.reload()
  expect_only_swap_3(tab)
}

test "making only one swap is one step for Undo" {
  tab = open_calm(4.5)
  tab.click("Make only swap 3")
  tab.click("Undo")
  expect swaps(tab) == four_cards and saved_plan(tab) == calm_sample(4.5)
  expect tab.is_disabled("Undo")
}

test "a double click makes only one swap alone, and the list is worked out afresh" {
  tab = open_calm(4.5)
  tab.double_click("Make only swap 2")
  expect saved_plan(tab) == exchanged(calm_sample(4.5), [(a(9), b(6))])
  expect swaps(tab) == ["A4 ⇄ B3", "A3 ⇄ B1", "A7 ⇄ B2"]

  // This one cuts the sum by 0.058, which is just enough.
  expect alone_lines(tab)[2] == "Alone, the lowest is 3.88, with 1 cage short."
  expect tab.is_enabled("Make only swap 3")
}

test "a swap alone is made today, whichever week is shown, and takes its harvest week along" {
  set_time_limit(120s)
  var farm = calm_sample(4.5, weeks: 4)
  set_harvest(edit farm, a(9), 3)
  tab = open_farm(farm)
  choose_week(tab, 4)
  expect swaps(tab) == four_cards
  expect alone_lines(tab)[2] == "Alone, the lowest is 3.93 in week 3, with 1 cage short."
  tab.click("Make only swap 2")
  expect saved_plan(tab) == exchanged(farm, [(a(9), b(6))])
  expect tab.value("Week shown") == "4" and tab.is_visible("Cage B6: harvested")
  expect tab.is_visible("The lowest is A5, with 3.53 mg/L in August calm.")
  expect stock_fields(tab, "B6") == ["115000", "400", "3"]
  expect stock_fields(tab, "A9") == ["160000", "15", ""]
}

test "the page says so if a swap can't be saved" {
  tab = open_tab("/")
  tab.set_storage_full(true)
  tab.click("Make swap 1")
  expect tab.has_text(css("#notices"), "Your changes couldn't be saved on this device.")
}

test "Undo can't erase another tab's work" {
  (first, second) = (open_tab("/"), open_tab("/"))
  first.click("Make swap 1")
  second.click("Make swap 1")
  expect map_levels(first) == map_levels(second)
  expect first.is_disabled("Undo") and second.is_enabled("Undo")
}

test "a swap alone keeps what another tab has just changed" {
  (first, second) = (open_calm(4.5), open_tab("/"))
  first.click("Make only swap 2")
  second.click("Make only swap 3")
  expect saved_plan(first) == exchanged(calm_sample(4.5), [(a(9), b(6)), (a(7), b(2))])
  expect map_levels(first) == map_levels(second) and first.is_disabled("Undo")
}
