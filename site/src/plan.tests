import json
import test_tabs { css, open_tab }

with test_tabs

// A test can't kill its browser, but this is the one area whose saves outlast that.
test "a change is kept where a crash can't take it" {
  tab = open_tab("/")
  tab.click("Make swap 1")
  expect json.try_decode<Farm>(tab.stored(:unsent, "farm") else "")
    == suggest_swaps(sample_farm)[0].after
}
