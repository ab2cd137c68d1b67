// Places values along a chart, and chooses the ones to label.
import ../rules/units { Seconds, day, hour, minute }
import ../words

// A compressed axis is linear within about ±`knee`, and logarithmic beyond it on both sides.
pub type Curve = linear | logarithmic | compressed(knee: F64)

// `start` is the value at the left or the top, and `end` the one at the right or the bottom.
pub data Axis { start: F64, end: F64, curve: Curve = :linear }

// `at` is a percentage of the way along the axis.
pub data Tick { at: F64, label: Text, is_zero: Bool = false }

fn Curve.bend(self, value: F64) -> F64 {
  match self {
    :linear => value
    :logarithmic => value.ln()
    :compressed(knee) => (value / knee).asinh()
  }
}

// How far along the axis a value is, as a percentage.
pub fn Axis.at(self, value: Int) -> F64 {
  (start, end) = (@curve.bend(@start), @curve.bend(@end))
  (100.0 * (@curve.bend(F64(value)) - start) / (end - start)).round_to(3)
}

pub fn Axis.has(self, value: Int) -> Bool { min(@start, @end) <= F64(value) <= max(@start, @end) }

// An upright linear axis that has these values, with a little room above and below them.
pub fn upright(low: Int, high: Int, least_range: Int) -> Axis {
  range = F64(max(high - low, least_range))
  middle = F64(low + high) / 2.0
  Axis { start: middle + 0.58 * range, end: middle - 0.58 * range }
}

pub fn Axis.ticks(self, values: [Int], label: fn(Int) -> Text) -> List<Tick> {
  values
    .filter(value => @has(value))
    .map(value => Tick { at: @at(value), label: label(value), is_zero: value == 0 })
}

// At most about `count` ticks, at multiples of 1, 2 or 5 times a power of ten.
pub fn Axis.round_ticks(self, count: Int, label: fn(Int) -> Text) -> List<Tick> {
  least = (@end - @start).abs() / F64(count)
  var power = 1
  while F64(5 * power) < least { power *= 10 }
  step = [power, 2 * power].first_where(it => F64(it) >= least) else (5 * power)
  @ticks(@multiples(step), label)
}

const time_steps: List<Seconds> = [
  minute, 2 * minute, 5 * minute, 10 * minute, 15 * minute, 30 * minute, hour, 2 * hour, 3 * hour,
  6 * hour, 12 * hour, day, 2 * day, 5 * day,
]

pub fn Axis.time_ticks(self, count: Int) -> List<Tick> {
  step = time_steps.first_where(it => F64(it * count) >= @end - @start) else (10 * day)
  @ticks(@multiples(step), time => words.clock(time))
}

fn Axis.multiples(self, step: Int) -> List<Int> {
  first = (min(@start, @end) / F64(step)).ceil().to_int_clamped()
  last = (max(@start, @end) / F64(step)).floor().to_int_clamped()
  List.filled_by(max(last - first + 1, 0), i => (first + i) * step)
}

expect Axis { start: 10.0, end: 1000.0, curve: :logarithmic }.at(100) == 50.0

expect Axis { start: 7.0, end: -3.0 }.round_ticks(3, it => "{it}")
  == [Tick { at: 70.0, label: "0", is_zero: true }, Tick { at: 20.0, label: "5" }]

expect Axis { start: 500.0, end: 4000.0 }.time_ticks(4).map(it => it.label)
  == ["0:15", "0:30", "0:45", "1:00"]
