import json
import test_tabs { BrowserTab, css, open_tab }
import ./farm { Farm }

// Opens the page as someone would who had saved this farm.
pub fn open_farm(farm: Farm) -> BrowserTab {
  tab = open_tab("/")
  tab.store(:unsent, "farm", json.encode(farm))
  tab.reload()
  tab
}

pub fn saved_plan(tab: BrowserTab) -> Farm {
  json.decode<Farm>(tab.stored(:unsent, "farm") else panic("nothing is saved"))
}

// The figure on each stocked cage of the map.
pub fn map_levels(tab: BrowserTab) -> List<Text> { tab.texts(css(".cage-level")) }

// Types in a field, and then leaves it.
pub fn enter(tab: BrowserTab, field: Str, text: Str) {
  tab.type(field, text)
  tab.press("tab")
}

pub fn choose_week(tab: BrowserTab, week: Int) {
  tab.type("Week shown", if week == 0 { "Week 0 (today)" } else { "Week {week}" })
}

// Opens a cage, and reads today's stock from its fields.
pub fn stock_fields(tab: BrowserTab, name: Str) -> List<Text> {
  tab.click("Open cage {name}")
  ["Fish", "Mean weight", "Harvest week"].map(label => tab.value(label))
}

// Where a cage is drawn, as its x and its y, which points south.
pub fn place_of(tab: BrowserTab, name: Str) -> Text {
  transform = tab.attribute(css("[data-cage={name}]"), "transform") else ""
  transform.replace("translate(", "").cut(')').0
}
