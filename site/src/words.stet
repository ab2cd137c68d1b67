// How numbers are written on the page.
import ./rules/units { Dose, Micrograms, Seconds, day, hour, minute }
import ./rules/windows { Scale, whole }

// Writes `count` parts in `per` to this many places, with a true minus sign and no "−0.0".
pub fn decimal(count: Int, per: Int, places: Int) -> Text {
  step = Int(10).pow(places)
  rounded = (2 * count.abs() * step + per) / (2 * per)
  sign = if count < 0 and rounded > 0 { "−" } else { "" }
  fraction = if places == 0 { "" } else { ".{(rounded % step).zero_pad(places)}" }
  "{sign}{(rounded / step).with_commas()}{fraction}"
}

// The same, without zeros at the end of the fraction.
pub fn brief(count: Int, per: Int) -> Text {
  var places = 0
  while places < 6 and count * Int(10).pow(places) % per != 0 { places += 1 }
  decimal(count, per, places)
}

// Puts a plus sign on a number that's written as more than zero.
pub fn signed(number: Str) -> Text {
  is_positive = not number.starts_with("−") and number.bytes.any(digit => digit is '1'..='9')
  if is_positive { "+{number}" } else { "{number}" }
}

pub fn dose(amount: Dose) -> Text { "{decimal(amount, units.one_unit, 3)} U" }

// A pulse's size is never zero, so a tiny one gets another place.
pub fn fine_dose(amount: Dose) -> Text {
  "{decimal(amount, units.one_unit, if amount < 10_000 { 4 } else { 3 })} U"
}

pub fn weight(amount: Micrograms) -> Text { "{decimal(amount, units.milligram, 3)} mg" }
pub fn percent(share: Int) -> Text { "{decimal(share, whole / 100, 1)}%" }

pub fn error(amount: Int, scale: Scale) -> Text {
  signed(if scale == :percent { percent(amount) } else { dose(amount) })
}

// The time since the first reading, in hours and minutes.
pub fn clock(time: Seconds) -> Text { "{time / hour}:{(time % hour / minute).zero_pad(2)}" }

// A bolus may be logged before the first reading, and then its time has a minus sign.
pub fn exact_clock(time: Seconds) -> Text {
  "{if time < 0 { "−" } else { "" }}{clock(time.abs())}:{(time.abs() % minute).zero_pad(2)}"
}

// A length of time, in its two largest units. A day on its own is "24 h".
pub fn length(seconds: Seconds) -> Text {
  if seconds < minute { return "{seconds} s" }
  if seconds < hour { return both(seconds / minute, "min", seconds % minute, "s") }
  if seconds < 2 * day {
    return both(seconds / hour, "h", seconds % hour / minute, "min")
  }

  both(seconds / day, "days", seconds % day / hour, "h")
}

fn both(large: Int, large_unit: Str, small: Int, small_unit: Str) -> Text {
  if small == 0 { "{large} {large_unit}" } else { "{large} {large_unit} {small} {small_unit}" }
}

expect [dose(49_500), dose(-499), dose(-1_234_500_000)] == ["0.050 U", "0.000 U", "−1,234.500 U"]

expect [error(-whole, :percent), error(499, :percent), error(500, :percent)]
  == ["−100.0%", "0.0%", "+0.1%"]

expect [brief(25_000, 1_000_000), brief(-2000, 1000)] == ["0.025", "−2"]
expect exact_clock(26 * hour + 65) == "26:01:05" and exact_clock(-65) == "−0:01:05"

expect [length(59), length(90), length(5400), length(day), length(3 * day)]
  == ["59 s", "1 min 30 s", "1 h 30 min", "24 h", "3 days"]
