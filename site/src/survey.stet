// Rates each cage by the worst of the listed currents.
import ./cage { Cage }
import ./farm { Farm }
import ./flow { Flow }
import ./reading { Oxygen, Reading }

// These go from the worst to the best. `least` is the oxygen that each one takes.
pub table Rating | label: Str | least: Oxygen | range: Str {
  critical       | "Critical" | 0             | "under 3"
  low            | "Low"      | 300           | "3 to 4"
  watch          | "Watch"    | 400           | "4 to 5"
  good           | "Good"     | 500           | "5 or more"
}

pub fn rate(oxygen: Oxygen) -> Rating {
  claim every rating: Rating { (oxygen >= rating.least) == (Int(result) >= Int(rating)) }

  match oxygen {
    0..=299 => :critical
    300..=399 => :low
    400..=499 => :watch
    else => :good
  }
}

// `readings` has one for each of the farm's currents, and `worst` is a position in both lists.
pub type Verdict {
  pub readonly cage: Cage,
  pub readonly readings: List<Reading>,
  pub readonly worst: Size,
}
  claim @worst < @readings.size
  claim every reading in @readings { @readings[@worst].oxygen <= reading.oxygen }
  // If several currents are equally bad, the first one is named.
  claim every i in 0..@worst { @readings[i].oxygen > @readings[@worst].oxygen }

fn Verdict.new(cage: Cage, take readings: List<Reading>) -> Verdict {
  require readings.size > 0
  claim identical(result.cage, cage) and identical(result.readings, readings)

  var worst: Size = 0
  for i, reading in readings {
    if reading.oxygen < readings[worst].oxygen { worst = i }
  }

  Verdict { cage, readings, worst }
}

pub fn Verdict.oxygen(self) -> Oxygen { @readings[@worst].oxygen }
pub fn Verdict.has_fish(self) -> Bool { @cage.stock.fish > 0 }

pub fn Verdict.rating(self) -> Rating {
  claim result == rate(@readings[@worst].oxygen)

  // No listed current leaves the fish with less oxygen than their rating promises.
  claim every reading in @readings { reading.oxygen >= result.least }

  rate(@oxygen())
}

pub fn rate_cages(farm: Farm) -> List<Verdict> {
  claim result.size == farm.cages().size
  claim every i, verdict in result {
    identical(verdict.cage, farm.cages()[i])
      and identical(verdict.readings, read_each_current(verdict.cage, farm.cages(), farm))
  }

  cages = farm.cages()
  cages.map(cage => Verdict.of(cage, cages, farm))
}

// A survey of each week of the look-ahead, beginning with today.
pub fn rate_weeks(farm: Farm) -> List<List<Verdict>> {
  claim are_surveys_of(result, farm)

  List.filled_by(farm.growth.look_ahead + 1, week => rate_cages(farm.in_week(week)))
}

// A farm with those surveys, which take too long to make again for each use.
pub type Surveyed { pub readonly farm: Farm, pub readonly weeks: List<List<Verdict>> }
  claim are_surveys_of(@weeks, @farm)

pub fn Surveyed.new(farm: Farm) -> Surveyed {
  claim identical(result.farm, farm)

  Surveyed { farm, weeks: rate_weeks(farm) }
}

pub spec fn are_surveys_of(weeks: [List<Verdict>], farm: Farm) -> Bool {
  weeks.size == farm.growth.look_ahead + 1 and every week, verdicts in weeks {
    farm.in_week(week) returns _
      and rate_cages(farm.in_week(week)) returns _
      and identical(verdicts, rate_cages(farm.in_week(week)))
  }
}

pub fn Verdict.of(cage: Cage, cages: [Cage], farm: Farm) -> Verdict {
  Verdict(cage, read_each_current(cage, cages, farm))
}

fn read_each_current(cage: Cage, cages: [Cage], farm: Farm) -> List<Reading> {
  claim result.size == farm.currents.size
  claim every i, current in farm.currents {
    identical(result[i], Reading.of(cage, cages, Flow(current, farm.mixing)))
  }

  farm.currents.map(current => Reading.of(cage, cages, Flow(current, farm.mixing)))
}

// The stocked cage that has the least oxygen, or none if there are no fish.
pub fn worst_off(verdicts: [Verdict]) -> Verdict? {
  claim (result is none) == (every verdict in verdicts { verdict.cage.stock.fish == 0 })
  claim if result is some(found) {
    found.has_fish()
      and every verdict in verdicts { not verdict.has_fish() or found.oxygen() <= verdict.oxygen() }
  }

  verdicts.filter(verdict => verdict.has_fish()).min_by(verdict => verdict.oxygen())
}

pub fn Verdict.is_at_risk(self) -> Bool {
  // Fish that get under 4 mg/L in any listed current are never missed, and no others are counted.
  claim result == (@cage.stock.fish > 0 and any reading in @readings { reading.oxygen < 400 })

  @has_fish() and @rating() is :critical | :low
}
