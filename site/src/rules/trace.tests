import ./helpers { traced, weighed }
import ./units { one_unit }

test "evaporation is put back before a weight becomes a dose" {
  // The balance loses 10 µg between readings, and one unit of water lands before the third.
  points = traced(weighed([0, -10, 9962, 9952]), [(0, 36 * one_unit)], evaporation: 3600).points
  expect points.map(point => point.delivered) == [0, 0, one_unit, one_unit]
  expect points.map(point => point.commanded) == [0, 100_000, 200_000, 300_000]
}

test "a fall, a knock and a jump to zero from below each begin a run" {
  trace = traced(weighed([5000, 4000, 2999, 90_000, -3000, 20, 30]), [])
  expect trace.points.map(point => point.break_before)
    == [none, none, some(:fall), some(:knock), some(:fall), some(:zeroed), none]
  expect trace.points.map(point => point.run_start) == [0, 0, 2, 3, 4, 5, 5]
  expect trace.interruptions().map(it => (it.from, it.to, it.jump))
    == [(10, 20, -1001), (20, 30, 87_001), (30, 40, -93_000), (40, 50, 3020)]
}

test "a time is found among the points" {
  trace = traced(weighed([0, 0, 0]), [])
  expect [-5, 0, 9, 10, 99].map(time => trace.index_at(time)) == [0, 0, 0, 1, 2]
}

test "the balance's interval is read from the log" {
  expect weighed([0, 0, 0], interval: 7).usual_interval() == 7
}
