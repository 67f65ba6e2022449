import test_tabs { css }
import ../fixtures { row_farm }
import ../page_helpers { enter, map_levels, open_farm }

with test_tabs

test "the lease can't shrink past a grid" {
  tab = open_farm(row_farm([]))
  tab.click("Site")
  enter(tab, "West to east", "144")
  expect tab.is_visible("Grid A wouldn't fit in the lease.") and tab.value("West to east") == "300"
  enter(tab, "West to east", "145")
  enter(tab, "South to north", "500")
  expect tab.is_visible("Lease 145 × 500 m")
  expect tab.texts(css(".boundary g text")) == ["100 m"]
}

test "mixing helps the cages downstream, and the stocking limit sets their capacity" {
  tab = open_farm(row_farm([100_000, 100_000, 200_000]))
  tab.click("Site")
  tab.type("Mixing", "Strong: half gone in 50 m")
  expect map_levels(tab) == ["4.9", "5.0", "4.1"]
  enter(tab, "Stocking limit", "20")
  tab.click("Cage")
  expect tab.texts(css(".load span")) == ["60.0 t of 62.8 t"]
}
