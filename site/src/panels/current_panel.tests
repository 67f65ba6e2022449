import json
import random
import test_tabs { BrowserTab, css, open_tab }
import unicode
import ../fixtures { row_farm }
import ../page_helpers { enter, map_levels, open_farm, open_plan_file }
import ../sample { sample_farm }

with test_tabs

fn open_currents() -> BrowserTab {
  tab = open_farm(row_farm([100_000, 100_000, 200_000]))
  tab.click("Currents")
  tab
}

test "a worse current takes over the ratings, until it's removed" {
  tab = open_currents()
  tab.click("Add current")
  enter(tab, "Name", "Άπνοια")
  enter(tab, "Flows toward", "0")
  enter(tab, "Speed", "1")
  enter(tab, "Water temperature", "20")
  enter(tab, "Oxygen saturation", "50")
  expect tab.is_visible("This water reaches the site with 3.60 mg/L of oxygen.")
  expect tab.is_visible("1.0 cm/s to N, 20.0 °C")
  expect tab.is_visible("The lowest is A3, with 2.56 mg/L in Άπνοια.")  // That's 3.605 - 1.049.
  tab.click("Remove current")
  expect map_levels(tab) == ["4.7", "4.9", "3.8"]
}

test "there are always from one to eight currents" {
  tab = open_currents()
  tab.click("Remove current")
  expect tab.is_disabled("Remove current") and tab.value("Name") == "Westward"
  for _ in 0..7 { tab.click("Add current") }

  expect tab.is_disabled("Add current") and tab.count(css(".current-picker button")) == 8
  tab.click("Undo")
  expect tab.is_visible("Current 7 of 7")
}

test "still water, a blank name and a bearing past 359 are turned down" {
  tab = open_currents()
  (label, text) = each(("Speed", "0"), ("Name", "  "), ("Flows toward", "360"))
  before = tab.value(label)
  enter(tab, label, text)
  expect tab.value(label) == before and tab.is_disabled("Undo")
}

fn names(tab: BrowserTab) -> List<Text> { tab.texts(css(".current-picker strong")) }

test "a name that another current has is refused, whatever spaces are at its ends" {
  tab = open_tab("/")
  tab.click("Currents")
  enter(tab, "Name", each("Meltemi", " Meltemi "))
  expect tab.is_visible("Name: Another current is already called Meltemi.")
  expect tab.value("Name") == "August calm" and tab.is_disabled("Undo")
  enter(tab, "Name", "Meltemi 2")
  expect names(tab) == ["Meltemi 2", "Dawn backflow", "Sea breeze", "Meltemi"]
}

test "a plan file in which two currents have one name opens, and either can be edited" {
  tab = open_tab("/")
  text = json.encode(sample_farm).replace("August calm", "Meltemi")
  open_plan_file(tab, text)
  expect names(tab) == ["Meltemi", "Dawn backflow", "Sea breeze", "Meltemi"]
  index = each(0, 3)
  tab.click("Currents")
  tab.click(css(".current-picker button:nth-child({index + 1})"))
  enter(tab, "Speed", "7")
  tab.reload()
  tab.click("Currents")
  tab.click(css(".current-picker button:nth-child({index + 1})"))
  expect tab.value("Speed") == "7.0"
  enter(tab, "Name", "Etesian")
  expect names(tab)[index] == "Etesian" and names(tab)[3 - index] == "Meltemi"
}

test "a new current doesn't get a name that another has with a space after it" {
  tab = open_currents()
  enter(tab, "Name", "Current 3 ")
  tab.click("Add current")
  expect tab.value("Name") == "Current 4"
}

// Two of these are names that the page makes up.
const words = ["Westward", "Current 3", "Current 4"]

table Padding | before: Str | after: Str {
  bare        | ""          | ""
  leading     | " "         | ""
  trailing    | ""          | "  "
  unbreakable | ""          | "\u{a0}"
}

test "no run of edits gives two currents one name, and a free name is always taken" {
  set_time_limit(120s)
  var rng = random.new(each(1, 2, 3))
  tab = open_currents()
  for _ in 0..40 {
    before = trimmed_names(tab)
    match rng.below(4) {
      0 => if before.size < 8 { tab.click("Add current") }
      1 => if before.size > 1 { tab.click("Remove current") }
      else => {
        (index, name) = (rng.below(before.size), words[rng.below(3)])
        padding = Padding.all[rng.below(4)]
        tab.click(css(".current-picker button:nth-child({index + 1})"))
        enter(tab, "Name", "{padding.before}{name}{padding.after}")
        expect trimmed_names(tab)[index] == if before.has(name) { before[index] } else { name }
      }
    }

    after = trimmed_names(tab)
    expect Set.of(after).size == after.size
  }
}

fn trimmed_names(tab: BrowserTab) -> List<Text> { names(tab).map(name => Text(unicode.trim(name))) }
