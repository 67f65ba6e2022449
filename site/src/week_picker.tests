import test_tabs { BrowserTab, open_tab }
import ./page_helpers { enter }

with test_tabs

fn growth_fields(tab: BrowserTab) -> List<Text> {
  ["Look ahead", "Mean sea temperature", "Growth coefficient"].map(label => tab.value(label))
}

test "the sample farm opens with no look-ahead, and shows where to set one" {
  tab = open_tab("/")
  expect tab.value("Look ahead") == "0"
  expect tab.is_visible("Look up to 16 weeks ahead, to follow the fish as they grow.")
  tab.click("Site")
  expect growth_fields(tab) == ["0", "25.0", "0.60"]
}

test "the growth settings are saved, and can be undone" {
  tab = open_tab("/")
  enter(tab, "Look ahead", "2")
  tab.click("Change growth")
  enter(tab, "Mean sea temperature", "20")
  enter(tab, "Growth coefficient", "0,5")
  tab.click("Undo")
  expect growth_fields(tab) == ["2", "20.0", "0.60"]
  tab.click("Redo")
  tab.reload()
  tab.click("Site")
  expect growth_fields(tab) == ["2", "20.0", "0.50"]
}
