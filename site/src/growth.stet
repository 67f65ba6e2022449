// How quickly the fish grow, and how far ahead the plan follows them.
import json { Json }
import ./current { Celsius }
import ./stock { Grams, Stock, max_grams }

// Today is week 0.
pub type Week = Int where 0 <= it <= 16, "Enter from 0 to 16 weeks."

pub type Hundredths = Decimal(2)
pub type Coefficient = Hundredths where 0.0 <= it <= 2.0, "Enter a coefficient from 0 to 2."

pub data Growth {
  look_ahead: Week = 0,
  temperature: Celsius = 25.0,
  coefficient: Coefficient = 0.6,
}

pub Growth is Json

// The cube root of a fish's weight rises by a thousandth of the coefficient for each degree-day.
fn Growth.weight(self, today: Grams, week: Week) -> Grams {
  // The coefficient is in hundredths, and the temperature in tenths.
  gain = F64(@coefficient.units * @temperature.units * 7 * week) / 1e6
  (F64(today).cbrt() + gain).powi(3).round().to_int_clamped(1, max_grams)
}

// A stock as it would be entered if this week were today.
pub fn Growth.stock_in(self, today: Stock, week: Week) -> Stock {
  // No fish die, and they're in the water through their harvest week, which counts down.
  claim if today.harvest is some(last) {
    result.fish == (if week <= last { today.fish } else { 0 })
      and if week <= last { result.harvest is some(left) and left == last - week }
  } else {
    result.fish == today.fish and result.harvest is none
  }

  claim if week == 0 { result == today }

  if week == 0 or today.fish == 0 { return today }
  if today.is_harvested(week) { return today.with_fish(0) }
  Stock {
    ..today,
    mean_grams: @weight(today.mean_grams, week),
    harvest: if today.harvest is some(last) { last - week } else { none },
  }
}

// The most that a stock weighs in any week of the look-ahead.
pub fn Growth.peak_grams(self, today: Stock) -> Int {
  claim every week in 0..=@look_ahead { @stock_in(today, week).grams() <= result }
  claim any week in 0..=@look_ahead { @stock_in(today, week).grams() == result }

  var peak = today.grams()
  for week in 1..=@look_ahead { peak = max(peak, @stock_in(today, week).grams()) }

  peak
}
