import ./helpers { traced, usual_limits, weighed }
import ./units { one_unit }

test "evaporation is put back before a weight becomes a dose" {
  // The balance loses 10 µg between readings, and one unit of water lands before the third.
  points = traced(weighed([0, -10, 9962, 9952]), [(0, 36 * one_unit)], evaporation: 3600).points
  expect points.map(point => point.delivered) == [0, 0, one_unit, one_unit]
  expect points.map(point => point.commanded) == [0, 100_000, 200_000, 300_000]
}

test "a fall, a knock and a jump to zero from below each begin a run" {
  trace = traced(weighed([5000, 4000, 2999, 90_000, -3000, 20, 30]), [])
  expect trace.points.map(point => point.break_before)
    == [none, none, some(:fall), some(:knock), some(:fall), some(:zeroed), none]
  expect trace.points.map(point => point.run_start) == [0, 0, 2, 3, 4, 5, 5]
  expect trace.interruptions().map(it => (it.from, it.to, it.jump))
    == [(10, 20, -1001), (20, 30, 87_001), (30, 40, -93_000), (40, 50, 3020)]
}

test "a mark or a gap breaks the record even though the weight carries on" {
  var weighings = weighed([0, 0])
  weighings.add(Reading { time: 20, weight: 0, is_marked: true })
  weighings.add(Reading { time: 80, weight: 0 })
  weighings.add(Reading { time: 141, weight: 0 })
  limits = Limits { ..usual_limits, by_hand: [10] }
  expect breaks.find(weighings, limits) == [none, some(:by_hand), some(:marked), none, some(:gap)]
}

test "a time is found among the points" {
  trace = traced(weighed([0, 0, 0]), [])
  expect [-5, 0, 9, 10, 99].map(time => trace.index_at(time)) == [0, 0, 0, 1, 2]
}

test "the balance's interval is read from the log" {
  expect weighed([0, 0, 0], interval: 7).usual_interval() == 7
}

test "a beaker that's lifted and put back isn't a delivery" {
  // The rise of just a gram comes too long after the fall to be a knock.
  trace = traced(weighed([5000, -20_000_000, 4000, 1_004_000], interval: 40), [])
  expect trace.points.map(point => point.break_before) == [none, some(:fall), some(:leap), none]
}

// The times of the knocks in a log that rises by `rise` at 100 s, and falls by `fall` at `time`.
fn knocks(rise: Int, fall: Int, time: Seconds, by_hand: [Seconds] = []) -> List<Seconds> {
  weights = List.filled_by(200, i => {
    9000 + (if i >= 100 { rise } else { 0 }) - if i >= time { fall } else { 0 }
  })

  limits = Limits { ..usual_limits, by_hand }
  found = breaks.find(weighed(weights, interval: 1), limits)
  List.filled_by(200, i => i).filter(i => found[i] == some(:knock))
}

test knocks {
  1001, 1001, 40  => [100]
  1001, 1001, 39  => []
  1001, 1001, 160 => [100]
  1001, 1001, 161 => []
  1000, 1001, 101 => []
  1001, 1000, 101 => []
}

test "a rise isn't a knock if the fall beside it was marked by hand" {
  expect knocks(5000, 5000, 101, by_hand: [101]).is_empty()
}

// The breaks in a log with a reading each second, which is out by these amounts from 100 s, and
// stays out by the last.
fn breaks_for(offsets: [Int]) -> List<(Break, Seconds, Seconds)> {
  weights = List.filled_by(200, i => {
    9000 + if i < 100 { 0 } else { offsets[min(i - 100, offsets.size - 1)] }
  })

  traced(weighed(weights, interval: 1), []).interruptions().map(it => (it.kind, it.from, it.to))
}

test "a knock breaks the record for 10 s on each side of its fall" {
  expect breaks_for([5000, 2500, 1500, 0])[..3]
    == [(:shaken, 90, 99), (:knock, 99, 100), (:fall, 100, 101)]
  expect breaks_for([5000, 2500, 1500, 500, 0])[3..] == [(:shaken, 101, 111)]
}

test "so does a fall that comes back by degrees, but not one that stays" {
  expect breaks_for([-2000, -1200, -600, 0])
    == [(:shaken, 89, 99), (:fall, 99, 100), (:shaken, 100, 110)]
  expect breaks_for([-2000, -1200, -1000]) == [(:fall, 99, 100)]
}
