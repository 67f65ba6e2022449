// Opens the Swaps panel, and reads its cards.
import test_tabs { BrowserTab, css }
import ../current { Saturation, Speed }
import ../fixtures { calm_sample }
import ../page_helpers { open_farm, swaps }

// The sample farm's cards in a calm of 4.5 cm/s.
pub const four_cards: List<Text> = ["A4 ⇄ B3", "A9 ⇄ B6", "A3 ⇄ B1", "A7 ⇄ B2"]

pub fn open_calm(speed: Speed, saturation: Saturation = 96) -> BrowserTab {
  open_farm(calm_sample(speed, saturation))
}

pub fn lowest_after_each(tab: BrowserTab) -> List<Text> { tab.texts(css(".outcome .level")) }

// What each card says of the stocks that it leaves newly Low.
pub fn warnings(tab: BrowserTab) -> List<Text> {
  [1, 2, 3, 4, 5].map(n => tab.texts(css(".swaps li:nth-child({n}) .setback")).join(" "))
}

// What each card says of its swap alone.
pub fn alone_lines(tab: BrowserTab) -> List<Text> {
  List.filled_by(swaps(tab).size, i => {
    tab.texts(css(".swaps li:nth-child({i + 1}) .alone p")).join(" ")
  })
}

pub fn buttons(tab: BrowserTab) -> List<Text> { tab.texts(css(".swaps button")) }
