import json
import test_tabs { BrowserTab, css, open_tab }
import ./farm { Farm }

// Opens the page as someone would who had saved this farm.
pub fn open_farm(farm: Farm) -> BrowserTab {
  tab = open_tab("/")
  tab.store(:local, "farm", json.encode(farm))
  tab.reload()
  tab
}

// The figure on each stocked cage of the map.
pub fn map_levels(tab: BrowserTab) -> List<Text> { tab.texts(css(".cage-level")) }
