import ./units { one_unit }

test "the commanded dose adds up each rate for as long as it lasted" {
  schedule = Schedule.of([(hour, one_unit), (3 * hour, 0), (4 * hour, one_unit / 2)])
  expect schedule.commanded_by(hour) == 0
  expect schedule.commanded_by(2 * hour) == one_unit
  expect schedule.commanded_by(4 * hour) == 2 * one_unit
  expect schedule.commanded_by(5 * hour) == 2_500_000
  expect schedule.slowest_rate(5 * hour) == some(500_000)
  expect schedule.slowest_rate(4 * hour) == some(one_unit)
  expect schedule.slowest_rate(hour) is none
}

test "rates from before the recording are added up, but aren't its slowest" {
  schedule = Schedule.of([(-3 * hour, 0), (-2 * hour, 5), (-hour, one_unit), (hour, one_unit)])
  expect schedule.changes.size == 2 and schedule.start() == -2 * hour
  expect (schedule.commanded_by(0), schedule.commanded_by(hour)) == (1_000_005, 2_000_005)
  expect schedule.slowest_rate(hour) == some(one_unit)
}

test "a rate from over 60 days before the recording is counted from then" {
  expect Schedule.of([(-2_000_000_000_000, 100 * one_unit)]).commanded_by(0) == 144_000 * one_unit
}

test "a schedule agrees with adding up the rate second by second" (steps: List<(u8, u16)>) {
  var rates = List<(Seconds, Dose)>(), each_second = List<Dose>()
  for (seconds, rate) in steps {
    rates.push((each_second.size, Int(rate)))
    each_second.grow_by(seconds % 16, Int(rate))
  }

  schedule = Schedule.of(rates)
  for time, rate in each_second {
    expect schedule.rate_at(time) == rate
    expect schedule.commanded_by(time) == each_second[..time].sum() / hour
  }
}
