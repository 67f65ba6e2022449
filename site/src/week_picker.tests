import json
import test_tabs { BrowserTab, css, open_tab }
import ./fixtures { a, b, harvested_sample, row_farm, sample_ahead, set_harvest }
import ./grid { Pen }
import ./page_helpers {
  choose_week, enter, map_levels, open_farm, open_plan_file, print_on_a4, saved_plan, stock_fields,
  swaps, totals,
}
import ./sample { sample_farm }
import ./stock { Stock }

with test_tabs

fn growth_fields(tab: BrowserTab) -> List<Text> {
  ["Look ahead", "Mean sea temperature", "Growth coefficient"].map(label => tab.value(label))
}

test "the sample farm opens with no look-ahead, and shows where to set one" {
  tab = open_tab("/")
  expect tab.value("Look ahead") == "0"
  expect tab.is_visible("Look up to 16 weeks ahead, to follow the fish as they grow.")
  tab.click("Site")
  expect growth_fields(tab) == ["0", "25.0", "0.60"]
}

test "the growth settings are saved, and can be undone" {
  tab = open_tab("/")
  enter(tab, "Look ahead", "2")
  tab.click("Change growth")
  enter(tab, "Mean sea temperature", "20")
  enter(tab, "Growth coefficient", "0,5")
  tab.click("Undo")
  expect growth_fields(tab) == ["2", "20.0", "0.60"]
  tab.click("Redo")
  tab.reload()
  tab.click("Site")
  expect growth_fields(tab) == ["2", "20.0", "0.50"]
}

fn week_shown(tab: BrowserTab) -> List<Text> { tab.texts(css(".week-name")) }

test "in week 8 the sample farm has grown, and its fields still have today's figures" {
  set_time_limit(120s)
  tab = open_tab("/")
  today = map_levels(tab)
  enter(tab, "Look ahead", "8")
  expect map_levels(tab) == today and week_shown(tab) == ["Week 0 (today)"]
  choose_week(tab, 8)
  expect week_shown(tab) == ["Week 8"] and tab.is_visible("4 cages of 17 run short of oxygen")
  expect totals(tab) == ["2,230,000", "662.4 t", "460,000"]
  expect tab.is_visible("The lowest is A5, with 2.31 mg/L in August calm.")
  tab.click("Open cage A5")
  expect tab.is_visible("Cage A5: Critical") and tab.value("Mean weight") == "480"
  expect tab.is_visible("125,000 fish of 652 g, at 111% of capacity.")
  expect tab.texts(css(".load span")) == ["81.5 t of 73.6 t: over capacity"]
  tab.click("Undo")
  expect tab.value("Look ahead") == "0" and map_levels(tab) == today and tab.is_disabled("Undo")
}

// All that the page says of the week that's shown, apart from its name.
fn figures(tab: BrowserTab) -> List<Text> {
  tab.texts(css(".headline h2, .headline h2 + p, .totals dd, .worst-for, .cage-level"))
    + tab.texts(css("tbody :is(td, th):nth-child(-n + 8):not(:nth-child(2)), tbody .level"))
    + tab.texts(css(".load span, .readings span, .budget span"))
    + [tab.attribute(css(".wake path:last-child"), "d") else panic("there's no wake")]
}

test "a week's figures are those of its stocks, typed in as today's" {
  set_time_limit(120s)
  tab = open_farm(harvested_sample())
  week = each(2, 3, 8)
  choose_week(tab, week)
  tab.click("Open cage A9")
  shown = figures(tab)

  var typed = copy sample_farm
  for cage in sample_farm.cages() {
    is_gone = [(a(5), 2), (a(10), 4), (a(4), 5)].any(it => it.0 == cage.id and it.1 < week)
    root = F64(cage.stock.mean_grams).cbrt() + 0.6 * 25.0 * 7.0 * F64(week) / 1000.0
    mean_grams = (root * root * root).round().to_int_clamped(1, 5000)
    stock = Stock { fish: if is_gone { 0 } else { cage.stock.fish }, mean_grams }
    typed.set_pen(cage.id, Pen { net: cage.net, stock })
  }

  other = open_farm(typed)
  other.click("Open cage A9")
  expect figures(other) == shown
}

test "a stock is there in its harvest week, and then its cage is labeled harvested" {
  set_time_limit(120s)
  tab = open_farm(harvested_sample())
  choose_week(tab, 2)
  expect tab.is_visible("The lowest is A5, with 3.02 mg/L in August calm.")
  choose_week(tab, 3)
  expect totals(tab)[..2] == ["2,105,000", "458.8 t"]
  expect tab.is_visible("1 cage of 16 runs short of oxygen")
  expect tab.is_visible("The lowest is A10, with 3.31 mg/L in August calm.")
  expect tab.texts(css(".vacant .cage-name")) == ["A5", "harvested", "B3", "empty"]
  expect tab.texts(css("tbody .muted")).sorted() == ["Empty", "Harvested"]
  tab.click("Cage A5: harvested")
  expect tab.is_visible("Cage A5: Harvested") and tab.value("Fish") == "125000"
  for week in [5, 6] {
    choose_week(tab, week)
    expect tab.is_visible("No cage runs short of oxygen")
  }
}

test "the headline says when every stock has been harvested" {
  var farm = row_farm([100_000])
  farm.growth.look_ahead = 1
  set_harvest(edit farm, a(1), 0)
  tab = open_farm(farm)
  choose_week(tab, 1)
  expect tab.is_visible("Every stock has been harvested") and totals(tab) == ["0", "0.0 t", "0"]
}

test "choosing a week never changes the plan, and edits in it are to today's figures" {
  set_time_limit(120s)
  tab = open_farm(harvested_sample())
  choose_week(tab, 8)
  expect tab.is_disabled("Undo")
  tab.click("Open cage A1")
  expect tab.count(css("button", text: "Stock 3 empty cages of grid A like this")) == 0
  tab.type("Net", "Fouled")
  tab.press_in("Turn or move grid A", "up")
  tab.press("down")
  tab.click("Open cage B1")
  tab.click("Stock 1 empty cage of grid B like this")

  var expected = harvested_sample()
  expected.set_pen(a(1), Pen { net: :fouled, stock: Stock { fish: 150_000, mean_grams: 60 } })
  expected.set_pen(b(3), Pen { stock: Stock { fish: 160_000, mean_grams: 25 } })
  expect saved_plan(tab) == expected
  expect week_shown(tab) == ["Week 8"]
}

test "shortening the look-ahead past the chosen week chooses the last, which then stays" {
  set_time_limit(120s)
  tab = open_farm(sample_ahead(8))
  choose_week(tab, 7)
  enter(tab, "Look ahead", "5")
  expect week_shown(tab) == ["Week 5"] and tab.value("Week shown") == "5"
  enter(tab, "Look ahead", "8")
  expect week_shown(tab) == ["Week 5"] and tab.value("Week shown") == "5"
}

test "a tab shows the last week if another shortens the look-ahead past its chosen week" {
  set_time_limit(120s)
  (first, second) = (open_farm(sample_ahead(8)), open_tab("/"))
  choose_week(first, 7)
  expect week_shown(second) == ["Week 0 (today)"]
  enter(second, "Look ahead", "2")
  enter(second, "Look ahead", "8")
  expect week_shown(first) == ["Week 2"]
}

test "a print names its week, and fits the width of A4" {
  set_time_limit(120s)
  tab = open_farm(sample_ahead(8))
  choose_week(tab, 8)
  print_on_a4(tab)
  expect week_shown(tab) == ["Week 8"] and tab.is_visible("Each cage's worst current in week 8")
  expect tab.has_text(css(".swaps-weeks"), "Swaps are made today.") and swaps(tab).size == 5
  expect tab.texts(css(".week-picker button")).is_empty()
  expect not tab.overflows_horizontally(css("html, .week-picker, .cage-table, .side-panel"))
}

fn start_from_week_4() -> BrowserTab {
  tab = open_farm(harvested_sample())
  expect tab.is_disabled("Start from this week")
  choose_week(tab, 4)
  tab.double_click("Start from this week")
  tab
}

fn expect_week_4_as_today(tab: BrowserTab) {
  expect week_shown(tab) == ["Week 0 (today)"] and tab.value("Look ahead") == "8"
  expect totals(tab)[0] == "2,105,000"
  expect tab.is_visible("The lowest is A10, with 3.20 mg/L in August calm.")
  expect stock_fields(tab, "A5") == ["0", "480", ""] and tab.is_visible("Cage A5: Empty")
  expect stock_fields(tab, "A10") == ["110000", "528", "0"]
  expect stock_fields(tab, "A4") == ["110000", "495", "1"]
}

test "starting from a week makes it today, which outlasts a reload and a download" {
  set_time_limit(120s)
  tab = start_from_week_4()
  expect_week_4_as_today(tab)
  tab.reload()
  expect_week_4_as_today(tab)
  for button in ["Plan", "Download a copy", "Plan", "Load the sample farm", "Replace"] {
    tab.click(button)
  }

  open_plan_file(tab, tab.downloads()[0].text())
  expect_week_4_as_today(tab)
}

test "starting from a week is one step for Undo" {
  set_time_limit(120s)
  tab = start_from_week_4()
  tab.click("Undo")
  expect saved_plan(tab) == harvested_sample()
  expect tab.is_disabled("Undo") and totals(tab)[0] == "2,230,000"
}

test "starting from a week rounds to the gram, so that small fry may not grow" {
  set_time_limit(120s)
  tab = open_tab("/")
  tab.click("Site")
  enter(tab, "Mean sea temperature", "16")
  enter(tab, "Look ahead", "16")
  tab.click("Open cage B6")
  enter(tab, "Mean weight", "3")
  choose_week(tab, 16)
  expect tab.is_visible("160,000 fish of 16 g, at 5% of capacity.")
  choose_week(tab, 1)
  tab.click("Start from this week")
  expect stock_fields(tab, "B6")[1] == "3" and stock_fields(tab, "B8")[1] == "309"
}

test "a plan that's opened shows today" {
  tab = open_farm(sample_ahead(8))
  choose_week(tab, 4)
  open_plan_file(tab, json.encode(harvested_sample()))
  tab.click("Replace")
  expect week_shown(tab) == ["Week 0 (today)"]
}
