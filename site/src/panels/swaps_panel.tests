import test_tabs { BrowserTab, css, open_tab }
import ../current { Current, Saturation, Speed }
import ../fixtures {
  a, b, calm_sample, eastward, exchanged, harvested_sample, pen_of, row_farm, row_of_three,
  sample_ahead, set_harvest, three_ages_farm,
}
import ../map/frame { coordinates }
import ../mooring { Mooring }
import ../page_helpers {
  choose_week, enter, map_levels, open_farm, print_on_a4, saved_plan, stock_fields, swaps, totals,
}
import ../sample { sample_farm }

with test_tabs

test "a swap does what its card says, and can be undone" {
  var farm = row_farm([100_000, 150_000, 100_000])
  farm.moor('B', Mooring { ..row_of_three, north: 30, columns: 1, depth: 12 })
  farm.set_pen(b(1), pen_of(10_000))
  tab = open_farm(farm)
  expect swaps(tab) == ["A2 ⇄ B1"]
  expect tab.texts(css(".move span"))
    == ["150,000 fish, A2 to B1:", "45.0 t of 56.5 t", "10,000 fish, B1 to A2:", "3.0 t of 47.1 t"]
  expect tab.attribute(css(".swap-arc path"), "d") == "M 106.4 -89.3 Q 121 -65 106.4 -40.7"

  // A3 is left with 5.768 - 0.524 - 0.065 - 0.400.
  expect tab.texts(css(".outcome")) == ["Then the lowest is 4.78, with 0 cages short."]
  tab.click("Make swap 1")
  expect tab.is_visible("The lowest is A3, with 4.78 mg/L in Eastward.")
  expect totals(tab) == ["360,000", "108.0 t", "0"]
  tab.click("Undo")
  expect tab.is_visible("The lowest is A3, with 3.87 mg/L in Eastward.")
  tab.click("Redo")
  tab.reload()
  expect map_levels(tab)[2] == "4.7"
}

test "several swaps are one step, and give what the last of them promised" {
  tab = open_tab("/")
  promised = tab.texts(css(".outcome .level"))[1]
  tab.click("Make swaps 1–2")
  expect tab.has_text(css(".headline p"), "with {promised} mg/L")
  expect totals(tab)[0] == "2,230,000"
  tab.click("Undo")
  expect tab.is_disabled("Undo")
}

test "the map shows the swap that's pointed at" {
  tab = open_tab("/")
  tab.hover(css(".swaps h3", text: "A9 ⇄ B6"))
  expect tab.attribute(css(".swap-arc circle:last-child"), "transform")
    == "translate({center_of(b(6))})"
}

fn center_of(id: CageId) -> Text {
  coordinates(sample_farm.cages().first_where(it => it.id == id)?.center else panic("no such cage"))
}

test "a double click makes one swap" {
  tab = open_tab("/")
  tab.double_click("Make swap 1")
  tab.click("Undo")
  expect tab.is_disabled("Undo")
}

test "Undo can't erase another tab's work" {
  (first, second) = (open_tab("/"), open_tab("/"))
  first.click("Make swap 1")
  second.click("Make swap 1")
  expect map_levels(first) == map_levels(second)
  expect first.is_disabled("Undo") and second.is_enabled("Undo")
}

test "the panel says why it has no swaps" {
  (fish, reason) = each(
    (0, "no fish"),
    (1000, "no swap is needed"),
    (100_000, "No worthwhile swap"),
    (150_000, "No worthwhile swap"),
  )
  expect open_farm(row_farm([fish, fish, fish])).has_text(css(".panel .empty"), reason)
}

test "a card counts the cages that would still be short" {
  tab = open_tab("/")
  expect tab.texts(css(".outcome"))[0] == "Then the lowest is 3.60, with 1 cage short."
  tab.click("Make swap 1")
  expect tab.is_visible("1 cage of 17 runs short of oxygen")
}

// A1 ⇄ A3 would gain A3 0.02 mg/L, but take the fish of A1 from 5.09 to 2.56.
test "a swap that puts well fish in Critical water isn't suggested" {
  var farm = row_farm([130_000, 70_000, 120_000])
  farm.currents = [Current { ..eastward, speed: 1.0 }]
  tab = open_farm(farm)
  expect swaps(tab).is_empty() and tab.has_text(css(".panel .empty"), "No worthwhile swap")
}

fn open_calm(speed: Speed, saturation: Saturation = 96) -> BrowserTab {
  open_farm(calm_sample(speed, saturation))
}

fn lowest_after_each(tab: BrowserTab) -> List<Text> { tab.texts(css(".outcome .level")) }

fn warnings(tab: BrowserTab) -> List<Text> {
  [1, 2, 3, 4, 5].map(n => tab.texts(css(".swaps li:nth-child({n}) .setback")).join(" "))
}

test "the sample farm's swaps harm no fish" {
  tab = open_tab("/")
  expect swaps(tab) == ["A4 ⇄ B3", "A9 ⇄ B6", "A3 ⇄ B1", "A7 ⇄ B2", "A10 ⇄ B4"]
  expect warnings(tab) == ["", "", "", "", ""]
}

test "only a rescue leaves fish newly Low, and its card names them, whether or not they're moved" {
  tab = open_calm(1.5)
  expect swaps(tab) == ["A4 ⇄ B3", "A9 ⇄ B1", "A7 ⇄ B6", "A3 ⇄ B2", "A6 ⇄ B7"]
  expect lowest_after_each(tab) == ["0.77", "1.89", "1.89", "2.94", "2.94"]
  expect warnings(tab) == [
    "",
    "160,000 fish drop from 5.94 to 3.12, in A9.",
    "",
    "110,000 fish drop from 4.06 to 3.90, in B3.",
    "",
  ]
  expect tab.texts(css(".outcome"))[4] == "Then the lowest is 2.94, with 3 cages short."
}

// As the fourth, A4 ⇄ B6 would lift the lowest most, but would take B3 from 3.51 to 2.78.
test "not even a rescue leaves fish newly Critical" {
  tab = open_calm(1.0)
  expect swaps(tab) == ["A9 ⇄ B3", "A7 ⇄ B1", "A3 ⇄ B2", "A4 ⇄ B4", "A2 ⇄ B6"]
  expect lowest_after_each(tab)[3..] == ["0.94", "1.38"]
  expect warnings(tab)[3] == "140,000 fish drop from 4.68 to 3.19, in A4."
}

// As the fifth, A10 ⇄ B7 would take a stock from 5.34 to 3.85.
test "a swap is no rescue once the lowest cage isn't Critical" {
  tab = open_calm(2.0, saturation: 90)
  expect swaps(tab) == ["A4 ⇄ B3", "A9 ⇄ B1", "A7 ⇄ B2", "A3 ⇄ B6", "A6 ⇄ B4"]
  expect lowest_after_each(tab)[3..] == ["3.30", "3.53"] and warnings(tab)[4] == ""
}

test "the page says so if a swap can't be saved" {
  tab = open_tab("/")
  tab.set_storage_full(true)
  tab.click("Make swap 1")
  expect tab.has_text(css("#notices"), "Your changes couldn't be saved on this device.")
}

test "a print has the cards while the Swaps panel is open, and not otherwise" {
  set_time_limit(120s)
  tab = open_calm(1.5)
  print_on_a4(tab)
  expect swaps(tab) == ["A4 ⇄ B3", "A9 ⇄ B1", "A7 ⇄ B6", "A3 ⇄ B2", "A6 ⇄ B7"]
  expect tab.texts(css(".setback")) == [
    "160,000 fish drop from 5.94 to 3.12, in A9.",
    "110,000 fish drop from 4.06 to 3.90, in B3.",
  ]
  expect not tab.overflows_horizontally(css("html, .side-panel, .swaps li"))
  tab.set_printing(false)
  tab.click("Cage")
  tab.set_printing(true)
  expect swaps(tab).is_empty() and not tab.is_visible(css(".side-panel"))
}

// Every kind of line that the panel has, but for the hint about pointing.
fn panel_lines(tab: BrowserTab) -> List<Text> {
  tab.texts(
    css(".panel :is(h2, .empty, .swap-number, h3, .move span, .outcome, .setback, .alone p)")
  )
}

test "whatever the Swaps panel says is printed, in order and within A4, with no buttons" {
  set_time_limit(120s)
  tab = match each(none, some(0), some(1000), some(150_000)) {
    none => open_calm(1.0)
    some(fish) => open_farm(row_farm([fish, fish, fish]))
  }

  on_screen = panel_lines(tab)
  expect on_screen.size >= 2 and tab.texts(css(".side-panel button")).size >= 5
  print_on_a4(tab)
  expect panel_lines(tab) == on_screen and tab.texts(css(".side-panel button")).is_empty()
  expect not tab.overflows_horizontally(css("html, .side-panel, .panel"))
  expect tab.is_visible(css("#sea")) and tab.is_visible(css(".cage-table"))
}

test "no panel but Swaps is printed" {
  set_time_limit(120s)
  tab = open_tab("/")
  for panel in ["Cage", "Grid", "Currents", "Site"] {
    tab.click(panel)
    expect tab.is_visible(css(".side-panel"))
    tab.set_printing(true)
    expect not tab.is_visible(css(".side-panel"))
    tab.set_printing(false)
  }
}

test "a stock isn't moved to a cage that it would outgrow, and its card has its greatest biomass" {
  set_time_limit(120s)
  tab = open_farm(sample_ahead(5))
  expect swaps(tab)[0] == "A4 ⇄ B3" and tab.texts(css(".move span"))[1] == "56.6 t of 57.0 t"
  expect swaps(open_farm(sample_ahead(6)))[0] == "A3 ⇄ B3"
}

test "swaps are made today, whichever week is shown" {
  set_time_limit(120s)
  tab = open_farm(sample_ahead(8))
  for week in [0, 8] {
    choose_week(tab, week)
    expect swaps(tab) == ["A3 ⇄ B3", "A8 ⇄ B6", "A1 ⇄ A4", "A6 ⇄ B1", "A2 ⇄ B2"]
    expect tab.texts(css(".move span"))[..2] == ["120,000 fish, A3 to B3:", "54.4 t of 57.0 t"]
    expect tab.texts(css(".outcome"))[0] == "Then the lowest is 2.78 in week 8, with 3 cages short."
  }

  tab.click("Make swap 1")
  expect tab.is_visible("The lowest is A10, with 2.78 mg/L in August calm.")
  tab.click("Open cage B3")
  expect tab.value("Fish") == "120000" and tab.value("Mean weight") == "320"
}

test "a stock that's harvested in time can move, and takes its harvest week with it" {
  set_time_limit(120s)
  tab = open_farm(harvested_sample())
  expect swaps(tab) == ["A4 ⇄ B3", "A8 ⇄ B6", "A6 ⇄ B1", "A3 ⇄ B2", "A1 ⇄ A9"]
  expect tab.texts(css(".move span"))[1] == "56.6 t of 57.0 t"
  expect tab.texts(css(".outcome"))[4] == "Then the lowest is 4.35 in week 2, with 0 cages short."
  tab.click("Make swap 1")
  tab.click("Open cage B3")
  expect tab.value("Harvest week") == "5"
  tab.click("Open cage A4")
  expect tab.value("Harvest week") == ""
}

test "a card warns of each newly Low stock once, with its first week" {
  set_time_limit(120s)
  tab = open_farm(calm_sample(1.5, weeks: 4))
  expect swaps(tab) == ["A9 ⇄ B3", "A3 ⇄ B1", "A4 ⇄ B6", "A7 ⇄ B2", "A2 ⇄ B4"]
  expect warnings(tab) == [
    "",
    "",
    "115,000 fish drop from 4.48 to 3.98 in week 1, in B3.",
    "115,000 fish drop from 4.06 to 3.87 in week 0, in B3.",
    "140,000 fish drop from 5.26 to 3.98 in week 2, in B4.",
  ]
}

test "if the lowest figure lasts for several weeks, a card gives the first" {
  var farm = sample_ahead(3)
  farm.growth.coefficient = 0.0
  expect open_farm(farm).texts(css(".outcome"))[0]
    == "Then the lowest is 3.60 in week 0, with 1 cage short."
}

// These fish are Good today and in the last week, but not in the week of their harvest.
test "the reason that there are no swaps covers every week, whichever is shown" {
  var farm = row_farm([45_000, 45_000, 45_000])
  farm.growth.look_ahead = 16
  for number in 1..=3 { set_harvest(edit farm, a(number), 15) }

  tab = open_farm(farm)
  expect tab.count(css(".cage.rated-good")) == 3
  for week in [0, 16] {
    choose_week(tab, week)
    expect tab.has_text(css(".panel .empty"), "No worthwhile swap")
  }
}

const only_after = "Only worth making after the swaps above."

// What each card says of its swap alone.
fn alone_lines(tab: BrowserTab) -> List<Text> {
  List.filled_by(swaps(tab).size, i => {
    tab.texts(css(".swaps li:nth-child({i + 1}) .alone p")).join(" ")
  })
}

fn buttons(tab: BrowserTab) -> List<Text> { tab.texts(css(".swaps button")) }

const four_cards: List<Text> = ["A4 ⇄ B3", "A9 ⇄ B6", "A3 ⇄ B1", "A7 ⇄ B2"]

test "each card after the first also suggests its swap alone" {
  tab = open_calm(4.5)
  expect swaps(tab) == four_cards and lowest_after_each(tab) == ["4.16", "4.69", "4.76", "5.08"]
  expect alone_lines(tab) == [
    "",
    "Alone, the lowest is 3.88, with 1 cage short.",
    "Alone, the lowest is 4.16, with 0 cages short.",
    "Alone, the lowest is 3.88, with 1 cage short.",
  ]
  expect buttons(tab) == [
    "Make swap 1",
    "Make swaps 1–2",
    "Make only swap 2",
    "Make swaps 1–3",
    "Make only swap 3",
    "Make swaps 1–4",
    "Make only swap 4",
  ]
}

fn expect_only_swap_3(tab: BrowserTab) {
  expect saved_plan(tab) == exchanged(calm_sample(4.5), [(a(3), b(1))])
  expect totals(tab)[0] == "2,230,000"
  expect tab.is_visible("The lowest is A10, with 4.16 mg/L in August calm.")
  expect swaps(tab) == ["A9 ⇄ B3", "A4 ⇄ B6"]
  expect stock_fields(tab, "A3") == ["160000", "25", ""] and tab.value("Net") == "fouled"
  expect stock_fields(tab, "B1") == ["120000", "320", ""]
}

test "making only one swap exchanges its two stocks and nothing else, and outlasts a reload" {
  tab = open_calm(4.5)
  tab.click("Make only swap 3")
  expect_only_swap_3(tab)
  tab.reload()
  expect_only_swap_3(tab)
}

test "making only one swap is one step for Undo" {
  tab = open_calm(4.5)
  tab.click("Make only swap 3")
  tab.click("Undo")
  expect swaps(tab) == four_cards and saved_plan(tab) == calm_sample(4.5)
  expect tab.is_disabled("Undo")
}

test "a double click makes only one swap alone, and the list is worked out afresh" {
  tab = open_calm(4.5)
  tab.double_click("Make only swap 2")
  expect saved_plan(tab) == exchanged(calm_sample(4.5), [(a(9), b(6))])
  expect swaps(tab) == ["A4 ⇄ B3", "A3 ⇄ B1", "A7 ⇄ B2"]

  // This one cuts the sum by 0.058, which is just enough.
  expect alone_lines(tab)[2] == "Alone, the lowest is 3.88, with 1 cage short."
  expect tab.is_enabled("Make only swap 3")
}

test "with a look-ahead a swap alone names its week, and so does a warning against one" {
  set_time_limit(120s)
  tab = open_farm(sample_ahead(4))
  expect swaps(tab) == four_cards + ["A1 ⇄ A5"]
  expect alone_lines(tab) == [
    "",
    "Alone, the lowest is 2.79 in week 4, with 1 cage short.",
    "Alone, the lowest is 3.20 in week 4, with 2 cages short.",
    "Alone, the lowest is 2.79 in week 4, with 2 cages short.",
    "Don't make this alone: 150,000 fish would drop from 5.12 to 3.46 in week 0, in A5.",
  ]
  expect buttons(tab)[6..] == ["Make only swap 4", "Make swaps 1–5"]
  tab.click("Make swaps 1–5")
  pairs = [(a(4), b(3)), (a(9), b(6)), (a(3), b(1)), (a(7), b(2)), (a(1), a(5))]
  expect saved_plan(tab) == exchanged(sample_ahead(4), pairs)
}

test "a swap alone is made today, whichever week is shown, and takes its harvest week along" {
  set_time_limit(120s)
  var farm = calm_sample(4.5, weeks: 4)
  set_harvest(edit farm, a(9), 3)
  tab = open_farm(farm)
  choose_week(tab, 4)
  expect swaps(tab) == four_cards
  expect alone_lines(tab)[2] == "Alone, the lowest is 3.93 in week 3, with 1 cage short."
  tab.click("Make only swap 2")
  expect saved_plan(tab) == exchanged(farm, [(a(9), b(6))])
  expect tab.value("Week shown") == "4" and tab.is_visible("Cage B6: harvested")
  expect tab.is_visible("The lowest is A5, with 3.53 mg/L in August calm.")
  expect stock_fields(tab, "B6") == ["115000", "400", "3"]
  expect stock_fields(tab, "A9") == ["160000", "15", ""]
}

test "a card's figures alone are those that the page shows once its button is pressed" {
  set_time_limit(120s)
  tab = open_farm(calm_sample(2.5, weeks: 2))
  number = each(2, 3, 4)
  promised = alone_lines(tab)[number - 1]
  tab.click("Make only swap {number}")
  var lowest = List<(Text, Int)>()
  for week in 0..=2 {
    choose_week(tab, week)
    lowest.push((tab.texts(css("tbody tr:first-child :is(td, th)"))[2], week))
  }

  (oxygen, week) = lowest.min() else panic("there's always today")
  short = tab.texts(css(".trouble-ahead"))[0].replace("From today to week 2: ", "").cut(',').0
  expect promised == "Alone, the lowest is {oxygen} in week {week}, with {short}."
}

// Alone, A4 ⇄ B4 would cut the sum by 5.5.
test "a swap that would harm fish alone is only offered after those above it, with a warning" {
  tab = open_calm(1.0)
  expect swaps(tab)[3] == "A4 ⇄ B4"
  expect alone_lines(tab)[3]
    == "Don't make this alone: 140,000 fish would drop from 5.07 to 1.34, in A4."
  expect buttons(tab)[5..] == ["Make swaps 1–4", "Make swaps 1–5", "Make only swap 5"]
}

test "a card warns against a swap that would leave fish newly Low alone, with no cage Critical" {
  tab = open_tab("/")
  expect swaps(tab)[4] == "A10 ⇄ B4" and not buttons(tab).has("Make only swap 5")
  expect alone_lines(tab)[4]
    == "Don't make this alone: 140,000 fish would drop from 5.81 to 3.96, in A10."
}

// A1 ⇄ A4 is a rescue in its first weeks.
test "a warning gives the first week in which the swap alone breaks a rule" {
  set_time_limit(120s)
  tab = open_farm(calm_sample(2.0, weeks: 8))
  expect swaps(tab)[2..4] == ["A8 ⇄ B1", "A1 ⇄ A4"]
  expect alone_lines(tab)[2..4] == [
    "Don't make this alone: 160,000 fish would drop from 5.86 to 3.97 in week 5, in A8.",
    "Don't make this alone: 150,000 fish would drop from 5.01 to 2.90 in week 3, in A4.",
  ]
}

test "a swap that's harmless alone, but barely helps, is only called not worth making" {
  tab = open_farm(calm_sample(2.0, toward: 165))
  expect swaps(tab)[1] == "A4 ⇄ B1" and not buttons(tab).has("Make only swap 2")
  expect alone_lines(tab)[1] == only_after
  tab.set_printing(true)
  expect alone_lines(tab)[1] == only_after
}

test "if a swap alone is a rescue, its card names the stocks that it alone leaves newly Low" {
  set_time_limit(120s)
  tab = open_farm(calm_sample(2.0, saturation: 80, weeks: 4))
  expect tab.texts(css(".swaps li:nth-child(4) .alone .danger")) == [
    "Alone, 140,000 fish drop from 4.55 to 3.98 in week 1, in B4.",
    "Alone, 160,000 fish drop from 4.92 to 3.97 in week 4, in A3.",
  ]
  expect warnings(tab)[3].starts_with("140,000 fish drop from 4.39 to 3.84 in week 0, in B4.")
  expect tab.is_enabled("Make only swap 4")
}

test "a swap alone keeps what another tab has just changed" {
  (first, second) = (open_calm(4.5), open_tab("/"))
  first.click("Make only swap 2")
  second.click("Make only swap 3")
  expect saved_plan(first) == exchanged(calm_sample(4.5), [(a(9), b(6)), (a(7), b(2))])
  expect map_levels(first) == map_levels(second) and first.is_disabled("Undo")
}

test "a print has each swap's line alone, or its warning, and no buttons" {
  set_time_limit(120s)
  tab = open_farm(sample_ahead(4))
  on_screen = alone_lines(tab)
  print_on_a4(tab)
  expect alone_lines(tab) == on_screen and buttons(tab).is_empty()
  expect on_screen.count(line => line.starts_with("Alone")) == 3
  expect on_screen[4]
    == "Don't make this alone: 150,000 fish would drop from 5.12 to 3.46 in week 0, in A5."
  expect not tab.overflows_horizontally(css("html, .side-panel, .swaps li"))
}

test "on a phone, both of a card's buttons are whole and inside it" {
  set_time_limit(120s)
  tab = open_farm(sample_ahead(4))
  tab.resize(each(320, 390), 800)
  expect buttons(tab).size == 8
  expect not tab.overflows_horizontally(css("html, .swaps li, .swaps button"))
  card = tab.bounding_box(css(".swaps li:first-child"))
  for label in buttons(tab) {
    button = tab.bounding_box(label)
    expect card.x < button.x and button.x + button.width < card.x + card.width
  }
}

test "a swap that cuts the sum by exactly 0.05 is listed, and one that cuts it by less isn't" {
  set_time_limit(120s)
  tab = open_tab("/")
  for button in ["Plan", "Start an empty farm", "Add grid"] { tab.click(button) }

  enter(tab, "Rows", "1")
  enter(tab, "Cages in a row", "2")
  tab.click("Currents")
  enter(tab, "Speed", "2")
  for (cage, fish) in [("A2", "107000"), ("A1", "152000")] {
    tab.click("Open cage {cage}")
    enter(tab, "Fish", fish)
    enter(tab, "Mean weight", "350")
  }

  // From 0.30² to 0.20².
  tab.click("Swaps")
  expect tab.is_visible("Cage A1: Good, 5.62 mg/L in Summer drift")
  expect tab.is_visible("Cage A2: Watch, 4.70 mg/L in Summer drift") and swaps(tab) == ["A1 ⇄ A2"]
  expect tab.texts(css(".outcome")) == ["Then the lowest is 4.80, with 0 cages short."]

  // From 0.29² to 0.19², which is a cut of 0.048.
  tab.click("Open cage A1")
  enter(tab, "Fish", "151000")
  tab.click("Swaps")
  expect tab.is_visible("Cage A2: Watch, 4.71 mg/L in Summer drift") and swaps(tab).is_empty()
  expect tab.has_text(css(".panel .empty"), "No worthwhile swap was found.")
}

test "a card warns against a swap that alone would only lower the farm's lowest" {
  tab = open_farm(calm_sample(2.0, saturation: 80, toward: 105))
  expect tab.is_visible("The lowest is A10, with 3.02 mg/L in August calm.")
  expect swaps(tab) == ["A1 ⇄ B5", "A3 ⇄ A6"]
  expect alone_lines(tab)[1]
    == "Don't make this alone: 100,000 fish would drop from 3.03 to 3.01, in B8."
}

test "a farm of 120 cages gets five cards, and can have no more cages" {
  set_time_limit(5m)
  tab = open_farm(three_ages_farm())
  expect swaps(tab) == ["A16 ⇄ C1", "A26 ⇄ C2", "A17 ⇄ C3", "A15 ⇄ C4", "A19 ⇄ C5"]
  expect tab.texts(css(".outcome")) == [
    "Then the lowest is 3.62, with 3 cages short.",
    "Then the lowest is 3.92, with 2 cages short.",
    "Then the lowest is 3.95, with 1 cage short.",
    "Then the lowest is 3.95, with 1 cage short.",
    "Then the lowest is 4.33, with 0 cages short.",
  ]
  tab.click("Grid")
  tab.click("Add grid")
  expect tab.is_visible("A plan can have up to 120 cages.")
}
