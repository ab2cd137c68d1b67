// Made-up logs for page tests.

// `cells` gives what follows the time in each row.
pub fn csv_of(headings: Str, cells: fn(Int) -> Text, interval: Int = 10, hours: Int = 2) -> Text {
  lines = List.filled_by(hours * 3600 / interval + 1, i => "{i * interval},{cells(i * interval)}\n")
  "time_s,{headings}\n{lines.join("")}"
}

// The micrograms that a flawless pump has given at 1 U/h.
pub fn steady(time: Int) -> Int { time / 180 * 499 }

// The steady log, with a drop at each of `landings` too. Each of `boluses` is a time and its cell.
pub fn bolus_csv(
  landings: [Int],
  boluses: [(Int, Str)] = [(3650, "2")],
  skipped: [Int] = [],
) -> Text {
  csv_of("weight_ug,rate_u_h,bolus_u", time => {
    extra = landings.count(it => it <= time) - skipped.count(it => it <= time)
    "{steady(time) + 499 * extra},1,{boluses.first_where(((at, _)) => at == time)?.1 else ""}"
  })
}

// The times of the first drops of a bolus that's logged at 3,650 s.
pub fn bolus_drops(count: Int) -> List<Int> { List.filled_by(count, i => 3652 + 2 * i) }

// A log with a reading every 10 s. Each of `landings` is a drop's time and its micrograms, and the
// weight since the last tare is rounded to `step`. Each of `boluses` is a time and its cell.
pub fn tared_csv(
  landings: [(Int, Int)],
  tares: [Int],
  rate: Str = "",
  boluses: [(Int, Str)] = [],
  length: Int = 7200,
  step: Int = 1,
) -> Text {
  var text = "time_s,weight_ug,rate_u_h,bolus_u,event\n", weight = 0, landed = 0
  in_order = landings.sorted()
  for time in 0..=length by 10 {
    while in_order.get(landed) is some((at, drop)) and at <= time {
      weight += drop
      landed += 1
    }

    if tares.has(time) { weight = 0 }
    bolus = boluses.first_where(((at, _)) => at == time)?.1 else ""
    event = if tares.has(time) { "tare" } else { "" }
    text.add("{time},{(weight + step / 2) / step * step},{rate},{bolus},{event}\n")
  }

  text
}

// `count` drops of this weight, which come every `spacing` seconds after `start`.
pub fn dripping(start: Int, spacing: Int, count: Int, drop: Int = 499) -> List<(Int, Int)> {
  List.filled_by(count, i => (start + spacing * (i + 1), drop))
}
