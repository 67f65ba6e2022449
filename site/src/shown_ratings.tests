// No claim says what a view draws, so these read each cage's rating back from every place that
// shows it.
import test_tabs { BrowserTab, css }
import ./cage { Cage }
import ./current { Current }
import ./farm { Farm }
import ./fixtures { a, b, pen_of }
import ./flow { Flow }
import ./page_helpers { open_farm }
import ./reading { Reading }
import ./sample { sample_farm }

with test_tabs

// It has every rating, an empty cage, and three currents that are each the worst for some cage.
fn varied_farm() -> Farm {
  var farm = copy sample_farm
  farm.set_pen(a(1), pen_of(180_000))
  farm.set_pen(b(5), pen_of(1))
  farm
}

// What a cage should show, worked out without the survey.
data Expected { name: Text, has_fish: Bool, worst: Current, figure: Text, rating: Text }

fn expected(farm: Farm, cage: Cage) -> Expected {
  levels =
    farm.currents.map(it => Int(Reading.of(cage, farm.cages(), Flow(it, farm.mixing)).oxygen))
  lowest = levels.min() else panic("there's always a current")
  Expected {
    name: cage.id.name(),
    has_fish: cage.stock.fish > 0,
    worst: farm.currents[levels.find(lowest) else panic("it came from this list")],
    figure: "{lowest / 100}.{(lowest % 100).zero_pad(2)}",
    rating: ["Critical", "Low", "Watch", "Good"][(lowest / 100 - 2).clamp(0, 3)],
  }
}

fn expectations(farm: Farm) -> List<Expected> { farm.cages().map(cage => expected(farm, cage)) }

test "the varied farm has all that these tests need" {
  stocked = expectations(varied_farm()).filter(it => it.has_fish)
  expect stocked.size == 17 and Set.of(stocked.map(it => it.rating)).size == 4
  expect Set.of(stocked.map(it => it.worst.name)).size >= 3
}

test "the map rates every cage by its worst current, whichever current is chosen" {
  set_time_limit(120s)
  farm = varied_farm()
  tab = open_farm(farm)
  for chosen in farm.currents {
    tab.click(css(".current-picker strong", text: chosen.name))
    for cage in expectations(farm).filter(it => it.has_fish) {
      mark = "[data-cage={cage.name}].rated-{cage.rating.lower_ascii()}"
      expect tab.attribute(css(mark), "aria-label")
        == "Cage {cage.name}: {cage.rating}, {cage.figure} mg/L in {cage.worst.name}"
      expect tab.texts(css("{mark} .cage-level")) == [cage.figure[..3]]
      expect tab.attribute(css("{mark} .worst-arrow"), "transform") == "rotate({cage.worst.toward})"
    }
  }
}

test "the table and the cage's panel agree with the map" {
  set_time_limit(120s)
  farm = varied_farm()
  tab = open_farm(farm)
  rows = tab.texts(css("tbody :is(td, th)")).chunks(8).map(row => row[..4].join(" | "))
  for cage in expectations(farm) {
    label = if cage.has_fish { cage.rating } else { "Empty" }
    expect rows.has("{cage.name} | {label} | {cage.figure} | {cage.worst.name}")

    tab.click("Open cage {cage.name}")
    expect tab.is_visible("Cage {cage.name}: {label}")
    open = ".readings [aria-pressed=true]"
    expect tab.texts(css("{open} .reading-name")) == ["{cage.worst.name} (worst)"]
    expect tab.texts(css("{open} .rated-{cage.rating.lower_ascii()}")) == [cage.figure]
  }
}

test "the headline and the currents count only the cages that have fish" {
  farm = varied_farm()
  tab = open_farm(farm)
  stocked = expectations(farm).filter(it => it.has_fish)
  short = stocked.count(it => it.rating == "Critical" or it.rating == "Low")
  expect tab.is_visible("{short} cages of 17 run short of oxygen")
  counts = farm.currents.map(current => stocked.count(it => it.worst == current))
  expect tab.texts(css(".worst-for")) == counts.map(n => "Worst for {n.with_noun("cage", "cages")}")
}

test "the legend gives each rating's range" {
  expect open_farm(varied_farm()).texts(css(".key li"))
    == ["Good 5 or more", "Watch 4 to 5", "Low 3 to 4", "Critical under 3"]
}
