import test_tabs { css, open_tab }
import ../advice { suggest_swaps }
import ../current { Bearing, Current }
import ../farm { Mixing }
import ../fixtures { b, eastward, mixed_farm, pen_of, row_farm, row_of_three }
import ../grid { Net }
import ../map/frame { coordinates }
import ../mooring { Mooring }
import ../page_helpers { map_levels, open_farm }
import ../sample { sample_farm }
import ../wording { oxygen_text }

with test_tabs

test "a swap does what its card says, and can be undone" {
  var farm = row_farm([100_000, 150_000, 100_000])
  farm.moor('B', Mooring { ..row_of_three, north: 30, columns: 1, depth: 12 })
  farm.set_pen(b(1), pen_of(10_000))
  tab = open_farm(farm)
  expect tab.texts(css(".swaps h3")) == ["A2 ⇄ B1"]
  expect tab.texts(css(".move span"))
    == ["150,000 fish, A2 to B1:", "45.0 t of 56.5 t", "10,000 fish, B1 to A2:", "3.0 t of 47.1 t"]
  expect tab.attribute(css(".swap-arc path"), "d") == "M 106.4 -89.3 Q 121 -65 106.4 -40.7"

  // A3 is left with 5.768 - 0.524 - 0.065 - 0.400.
  expect tab.texts(css(".outcome")) == ["Then the lowest is 4.78, with 0 cages short."]
  tab.click("Make swap 1")
  expect tab.is_visible("The lowest is A3, with 4.78 mg/L in Eastward.")
  expect tab.texts(css(".totals dd")) == ["360,000", "108.0 t", "0"]
  tab.click("Undo")
  expect tab.is_visible("The lowest is A3, with 3.87 mg/L in Eastward.")
  tab.click("Redo")
  tab.reload()
  expect map_levels(tab)[2] == "4.7"
}

test "several swaps are one step, and give what the last of them promised" {
  tab = open_tab("/")
  promised = tab.texts(css(".outcome .level"))[1]
  tab.click("Make swaps 1–2")
  expect tab.has_text(css(".headline p"), "with {promised} mg/L")
  expect tab.texts(css(".totals dd"))[0] == "2,230,000"
  tab.click("Undo")
  expect tab.is_disabled("Undo")
}

test "the map shows the swap that's pointed at" {
  tab = open_tab("/")
  tab.hover(css(".swaps h3", text: "A9 ⇄ B6"))
  expect tab.attribute(css(".swap-arc circle:last-child"), "transform")
    == "translate({center_of(b(6))})"
}

fn center_of(id: CageId) -> Text {
  coordinates(sample_farm.cages().first_where(it => it.id == id)?.center else panic("no such cage"))
}

test "a double click makes one swap" {
  tab = open_tab("/")
  tab.double_click("Make swap 1")
  tab.click("Undo")
  expect tab.is_disabled("Undo")
}

test "Undo can't erase another tab's work" {
  (first, second) = (open_tab("/"), open_tab("/"))
  first.click("Make swap 1")
  second.click("Make swap 1")
  expect map_levels(first) == map_levels(second)
  expect first.is_disabled("Undo") and second.is_enabled("Undo")
}

test "the panel says why it has no swaps" {
  (fish, reason) = each(
    (0, "no fish"),
    (1000, "no swap is needed"),
    (100_000, "No worthwhile swap"),
    (150_000, "No worthwhile swap"),
  )
  expect open_farm(row_farm([fish, fish, fish])).has_text(css(".panel .empty"), reason)
}

test "a card counts the cages that would still be short" {
  tab = open_tab("/")
  expect tab.texts(css(".outcome"))[0] == "Then the lowest is 3.60, with 1 cage short."
  tab.click("Make swap 1")
  expect tab.is_visible("1 cage of 17 runs short of oxygen")
}

// A3 gains 0.02 mg/L, but only by exchanging its fish for those of A1, which were well.
test "a card says so if its swap puts well fish in Critical water" {
  var farm = row_farm([130_000, 70_000, 120_000])
  farm.currents = [Current { ..eastward, speed: 1.0 }]
  tab = open_farm(farm)
  expect tab.texts(css(".swaps h3")) == ["A1 ⇄ A3"]
  expect tab.texts(css(".setback")) == ["130,000 fish drop from 5.09 to 2.56, in A3."]
}

// Follows each stock by its head count, which has to be its own.
fn falls_into_danger(before: Farm, after: Farm) -> List<Text> {
  var falls = List<Text>()
  for now in rate_cages(after).filter(it => it.has_fish()) {
    fish = now.cage.stock.fish
    was = rate_cages(before).first_where(it => it.cage.stock.fish == fish) else panic("it's lost")
    if [400, 300].any(limit => now.oxygen() < limit <= was.oxygen()) {
      (from, to) = (oxygen_text(was.oxygen()), oxygen_text(now.oxygen()))
      falls.push("{fish.with_commas()} fish drop from {from} to {to}, in {now.cage.id.name()}.")
    }
  }

  falls
}

test "every stock that a swap leaves newly Low or Critical is on its card, and no other" (
  pens: [(u8, Net); 6],
  toward: Bearing,
  mixing: Mixing,
) {
  set_time_limit(120s)
  stocks = List.filled_by(6, i => (pens[i].0 / 12 * 6 + u8(i), u8(130), pens[i].1))
  var farm = mixed_farm(stocks, toward, mixing)
  farm.currents[0].speed = 1.0
  tab = open_farm(farm)
  for i, step in suggest_swaps(farm) {
    expect tab.texts(css(".swaps li:nth-child({i + 1}) .setback"))
      == falls_into_danger(farm, step.after)
    farm = step.after
  }
}

test "the page says so if a swap can't be saved" {
  tab = open_tab("/")
  tab.set_storage_full(true)
  tab.click("Make swap 1")
  expect tab.has_text(css("#notices"), "Your changes couldn't be saved on this device.")
}
