// How figures are written, wherever they're shown.
import ./reading { Oxygen }

pub fn oxygen_text(oxygen: Int) -> Text { (F64(oxygen) / 100.0).to_fixed(2) }

// This rounds down, so that 4.96 doesn't read as 5.0 on a cage that isn't rated Good.
pub fn short_oxygen_text(oxygen: Oxygen) -> Text { "{oxygen / 100}.{oxygen / 10 % 10}" }

pub fn tonnes_text(grams: Int) -> Text { "{(F64(grams) / 1e6).to_fixed(1)} t" }

pub fn week_name(week: Int) -> Text {
  if week == 0 { "Week 0 (today)" } else { "Week {week}" }
}

// What follows a figure to say which week it's for. With no look-ahead there's only today.
pub fn week_suffix(week: Int, look_ahead: Int) -> Text {
  if look_ahead > 0 { " in week {week}" } else { "" }
}

expect week_suffix(0, 0) == "" and week_suffix(0, 1) == " in week 0"
expect oxygen_text(405) == "4.05" and short_oxygen_text(496) == "4.9"

expect [299, 300, 399, 400, 499, 500].map(oxygen => short_oxygen_text(oxygen))
  == ["2.9", "3.0", "3.9", "4.0", "4.9", "5.0"]
