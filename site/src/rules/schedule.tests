import ./units { one_unit }

test "the commanded dose adds up each rate for as long as it lasted" {
  schedule = Schedule.of([(hour, one_unit), (3 * hour, 0), (4 * hour, one_unit / 2)])
  expect schedule.commanded_by(hour) == 0
  expect schedule.commanded_by(2 * hour) == one_unit
  expect schedule.commanded_by(4 * hour) == 2 * one_unit
  expect schedule.commanded_by(5 * hour) == 2_500_000
  expect schedule.slowest_rate(5 * hour) == some(500_000)
  expect schedule.slowest_rate(4 * hour) == some(one_unit)
  expect schedule.slowest_rate(hour) is none
}

test "only the last rate from before the recording counts, and only from its start" {
  schedule = Schedule.of([(-2 * hour, 5), (-hour, one_unit), (hour, one_unit)])
  expect schedule.changes.size == 1
  expect schedule.commanded_by(hour) == one_unit
}

test "it agrees with adding up the rate second by second" (steps: List<(u8, u16)>) {
  var rates = List<(Seconds, Dose)>(), each_second = List<Dose>()
  for (seconds, rate) in steps {
    rates.push((each_second.size, Int(rate)))
    each_second.grow_by(seconds % 16, Int(rate))
  }

  schedule = Schedule.of(rates)
  for time, rate in each_second {
    expect schedule.rate_at(time) == rate
    expect schedule.commanded_by(time) == each_second[..time].sum() / hour
  }
}
