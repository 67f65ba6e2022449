// What each card after the first says of its swap alone.
import test_tabs { css, open_tab }
import ../fixtures { a, b, calm_sample, exchanged, sample_ahead }
import ../page_helpers { choose_week, open_farm, saved_plan, swaps }
import ./swaps_helpers { alone_lines, buttons, four_cards, lowest_after_each, open_calm, warnings }

with test_tabs

test "each card after the first also suggests its swap alone" {
  tab = open_calm(4.5)
  expect swaps(tab) == four_cards and lowest_after_each(tab) == ["4.16", "4.69", "4.76", "5.08"]
  expect alone_lines(tab) == [
    "",
    "Alone, the lowest is 3.88, with 1 cage short.",
    "Alone, the lowest is 4.16, with 0 cages short.",
    "Alone, the lowest is 3.88, with 1 cage short.",
  ]
  expect buttons(tab) == [
    "Make swap 1",
    "Make swaps 1–2",
    "Make only swap 2",
    "Make swaps 1–3",
    "Make only swap 3",
    "Make swaps 1–4",
    "Make only swap 4",
  ]
}

test "with a look-ahead a swap alone names its week, and so does a warning against one" {
  set_time_limit(120s)
  tab = open_farm(sample_ahead(4))
  expect swaps(tab) == four_cards + ["A1 ⇄ A5"]
  expect alone_lines(tab) == [
    "",
    "Alone, the lowest is 2.79 in week 4, with 1 cage short.",
    "Alone, the lowest is 3.20 in week 4, with 2 cages short.",
    "Alone, the lowest is 2.79 in week 4, with 2 cages short.",
    "Don't make this alone: 150,000 fish would drop from 5.12 to 3.46 in week 0, in A5.",
  ]
  expect buttons(tab)[6..] == ["Make only swap 4", "Make swaps 1–5"]
  tab.click("Make swaps 1–5")
  pairs = [(a(4), b(3)), (a(9), b(6)), (a(3), b(1)), (a(7), b(2)), (a(1), a(5))]
  expect saved_plan(tab) == exchanged(sample_ahead(4), pairs)
}

test "a card's figures alone are those that the page shows once its button is pressed" {
  set_time_limit(120s)
  tab = open_farm(calm_sample(2.5, weeks: 2))
  number = each(2, 3, 4)
  promised = alone_lines(tab)[number - 1]
  tab.click("Make only swap {number}")
  var lowest = List<(Text, Int)>()
  for week in 0..=2 {
    choose_week(tab, week)
    lowest.push((tab.texts(css("tbody tr:first-child :is(td, th)"))[2], week))
  }

  (oxygen, week) = lowest.min() else panic("there's always today")
  short = tab.texts(css(".trouble-ahead"))[0].replace("From today to week 2: ", "").cut(',').0
  expect promised == "Alone, the lowest is {oxygen} in week {week}, with {short}."
}

test "if a swap alone is a rescue, its card names the stocks that it alone leaves newly Low" {
  set_time_limit(120s)
  tab = open_farm(calm_sample(2.0, saturation: 80, weeks: 4))
  expect tab.texts(css(".swaps li:nth-child(4) .alone .danger")) == [
    "Alone, 140,000 fish drop from 4.55 to 3.98 in week 1, in B4.",
    "Alone, 160,000 fish drop from 4.92 to 3.97 in week 4, in A3.",
  ]
  expect warnings(tab)[3].starts_with("140,000 fish drop from 4.39 to 3.84 in week 0, in B4.")
  expect tab.is_enabled("Make only swap 4")
}

const only_after = "Only worth making after the swaps above."

test "a swap that's harmless alone, but barely helps, is only called not worth making" {
  tab = open_farm(calm_sample(2.0, toward: 165))
  expect swaps(tab)[1] == "A4 ⇄ B1" and not buttons(tab).has("Make only swap 2")
  expect alone_lines(tab)[1] == only_after
  tab.set_printing(true)
  expect alone_lines(tab)[1] == only_after
}

// Alone, A4 ⇄ B4 would cut the sum by 5.5.
test "a swap that would harm fish alone is only offered after those above it, with a warning" {
  tab = open_calm(1.0)
  expect swaps(tab)[3] == "A4 ⇄ B4"
  expect alone_lines(tab)[3]
    == "Don't make this alone: 140,000 fish would drop from 5.07 to 1.34, in A4."
  expect buttons(tab)[5..] == ["Make swaps 1–4", "Make swaps 1–5", "Make only swap 5"]
}

test "a card warns against a swap that would leave fish newly Low alone, with no cage Critical" {
  tab = open_tab("/")
  expect swaps(tab)[4] == "A10 ⇄ B4" and not buttons(tab).has("Make only swap 5")
  expect alone_lines(tab)[4]
    == "Don't make this alone: 140,000 fish would drop from 5.81 to 3.96, in A10."
}

test "a card warns against a swap that alone would only lower the farm's lowest" {
  tab = open_farm(calm_sample(2.0, saturation: 80, toward: 105))
  expect tab.is_visible("The lowest is A10, with 3.02 mg/L in August calm.")
  expect swaps(tab) == ["A1 ⇄ B5", "A3 ⇄ A6"]
  expect alone_lines(tab)[1]
    == "Don't make this alone: 100,000 fish would drop from 3.03 to 3.01, in B8."
}

// A1 ⇄ A4 is a rescue in its first weeks.
test "a warning gives the first week in which the swap alone breaks a rule" {
  set_time_limit(120s)
  tab = open_farm(calm_sample(2.0, weeks: 8))
  expect swaps(tab)[2..4] == ["A8 ⇄ B1", "A1 ⇄ A4"]
  expect alone_lines(tab)[2..4] == [
    "Don't make this alone: 160,000 fish would drop from 5.86 to 3.97 in week 5, in A8.",
    "Don't make this alone: 150,000 fish would drop from 5.01 to 2.90 in week 3, in A4.",
  ]
}
