import json
import test_tabs { BrowserTab, css, open_tab }
import ./farm { Farm }

// Opens the page as someone would who had saved this farm.
pub fn open_farm(farm: Farm) -> BrowserTab {
  tab = open_tab("/")
  tab.store(:unsent, "farm", json.encode(farm))
  tab.reload()
  tab
}

pub fn saved_plan(tab: BrowserTab) -> Farm {
  json.decode<Farm>(tab.stored(:unsent, "farm") else panic("nothing is saved"))
}

pub fn open_plan_file(tab: BrowserTab, text: Str) {
  tab.add_file("plan.json", "application/json", text.bytes)
  tab.type(css("input[type=file]"), "plan.json")
}

// Lays the page out as a print, on the 190 mm between an A4 sheet's margins.
pub fn print_on_a4(tab: BrowserTab) {
  tab.resize(718, 1000)
  tab.set_printing(true)
}

// The headline's fish, biomass and fish that are short.
pub fn totals(tab: BrowserTab) -> List<Text> { tab.texts(css(".totals dd")) }

// Each card's heading, such as "A4 ⇄ B3".
pub fn swaps(tab: BrowserTab) -> List<Text> { tab.texts(css(".swaps h3")) }

// The figure on each stocked cage of the map.
pub fn map_levels(tab: BrowserTab) -> List<Text> { tab.texts(css(".cage-level")) }

// Types in a field, and then leaves it.
pub fn enter(tab: BrowserTab, field: Str, text: Str) {
  tab.type(field, text)
  tab.press("tab")
}

pub fn choose_week(tab: BrowserTab, week: Int) {
  tab.type("Week shown", if week == 0 { "Week 0 (today)" } else { "Week {week}" })
}

// Opens a cage, and reads today's stock from its fields.
pub fn stock_fields(tab: BrowserTab, name: Str) -> List<Text> {
  tab.click("Open cage {name}")
  ["Fish", "Mean weight", "Harvest week"].map(label => tab.value(label))
}

// Where a cage is drawn, as its x and its y, which points south.
pub fn place_of(tab: BrowserTab, name: Str) -> Text {
  transform = tab.attribute(css("[data-cage={name}]"), "transform") else ""
  transform.replace("translate(", "").cut(')').0
}
