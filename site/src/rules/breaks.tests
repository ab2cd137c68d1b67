import ../samples/bench { Bench, flawless, settings_for }
import ./helpers { analyzed, nudged, reread, traced, usual_limits, weighed }
import ./overall
import ./units { hour, one_unit }

test "a mark or a gap breaks the record even though the weight carries on" {
  var weighings = weighed([0, 0])
  weighings.add(Reading { time: 20, weight: 0, is_marked: true })
  weighings.add(Reading { time: 80, weight: 0 })
  weighings.add(Reading { time: 141, weight: 0 })
  limits = Limits { ..usual_limits, by_hand: [10] }
  expect find(weighings, limits) == [none, some(:by_hand), some(:marked), none, some(:gap)]
}

test "a beaker that's lifted and put back isn't a delivery" {
  // The rise of just a gram comes too long after the fall to be a knock.
  trace = traced(weighed([5000, -20_000_000, 4000, 1_004_000], interval: 40), [])
  expect trace.points.map(point => point.break_before) == [none, some(:fall), some(:leap), none]
}

// The times of the knocks in a log that rises by `rise` at 100 s, and falls by `fall` at `time`.
fn knocks(rise: Int, fall: Int, time: Seconds, by_hand: [Seconds] = []) -> List<Seconds> {
  weights = List.filled_by(200, i => {
    9000 + (if i >= 100 { rise } else { 0 }) - if i >= time { fall } else { 0 }
  })

  limits = Limits { ..usual_limits, by_hand }
  found = find(weighed(weights, interval: 1), limits)
  List.filled_by(200, i => i).filter(i => found[i] == some(:knock))
}

test knocks {
  1001, 1001, 40  => [100]
  1001, 1001, 39  => []
  1001, 1001, 160 => [100]
  1001, 1001, 161 => []
  1000, 1001, 101 => []
  1001, 1000, 101 => []
}

test "a rise isn't a knock if the fall beside it was marked by hand" {
  expect knocks(5000, 5000, 101, by_hand: [101]).is_empty()
}

// The breaks in a log with a reading each second, which is out by these amounts from 100 s, and
// stays out by the last.
fn breaks_for(offsets: [Int]) -> List<(Break, Seconds, Seconds)> {
  weights = List.filled_by(200, i => {
    9000 + if i < 100 { 0 } else { offsets[min(i - 100, offsets.size - 1)] }
  })

  traced(weighed(weights, interval: 1), []).interruptions().map(it => (it.kind, it.from, it.to))
}

test "a knock breaks the record for 10 s on each side of its fall" {
  expect breaks_for([5000, 2500, 1500, 0])[..3]
    == [(:shaken, 90, 99), (:knock, 99, 100), (:fall, 100, 101)]
  expect breaks_for([5000, 2500, 1500, 500, 0])[3..] == [(:shaken, 101, 111)]
}

test "a fall that comes back by degrees breaks the record for 10 s each side, unlike one that stays" {
  expect breaks_for([-2000, -1200, -600, 0])
    == [(:shaken, 89, 99), (:fall, 99, 100), (:shaken, 100, 110)]
  expect breaks_for([-2000, -1200, -1000]) == [(:fall, 99, 100)]
}

// Each is well over the reset threshold, even if a drop lands just then.
type Knock = Int where 1600 <= it <= 2_000_000

test "no knock that's over in a minute, or in one reading, adds water or a burst" (
  knock: Knock,
  time: u16,
  length: u8,
) {
  bench = Bench { ..flawless(), interval: each(2, 10, 30, 120) }
  from = (1 + time % (3 * hour / bench.interval)) * bench.interval
  until = from + (1 + length % max(60 / bench.interval, 1)) * bench.interval
  offset = each(knock, -knock)
  found = analyzed(nudged(bench.record(), offset, from, to: until), settings: settings_for(bench))
  listed = found.trace.interruptions()
  expect listed.filter(it => it.kind != :shaken).map(it => it.to) == [from, until]
  expect listed.any(it => it.kind == :shaken) == (bench.interval < 10 and until - from <= 10)
  expect found.episodes.is_empty()

  // The pump gave 2 U, and the rest is the balance's noise.
  expect overall.of(found).delivered <= 2 * one_unit + 5000
}

// How far out the balance is in each second of a knock, in thousandths of its peak.
type Wobble = Int where -1000 <= it <= 1000
type Wobbles = List<Wobble> where it.size <= 9

test "no knock that dies away in 10 s leaves anything in what's weighed, whatever its shape" (
  peak: u16,
  wobbles: Wobbles,
  peak_at: u8,
  time: u16,
) {
  bench = Bench { ..flawless(), duration: 900, rates: [(0, one_unit)], interval: each(1, 2, 3, 7) }
  var shape: List<Int> = wobbles.map(it => Int(it))
  shape.insert(peak_at % (shape.size + 1), 1000)

  // The knock begins between two readings or at one, and one of them catches its peak.
  from = (10 + time % 100) * bench.interval - peak_at % shape.size
  (size, sign) = (1600 + Int(peak), each(1, -1))
  loaded = nudged(bench.record(), 25_000_000, 0)
  shaken = reread(loaded, it => {
    Reading { ..it, weight: it.weight + sign * size * (shape.get(it.time - from) else 0) / 1000 }
  })

  calm = loaded.weighings.readings
  points = analyzed(shaken, settings: settings_for(bench)).trace.points
  var weighed = 0, landed = 0
  for i in 1..points.size {
    if points[i].break_before is not none { continue }
    weighed += points[i].weight - points[i - 1].weight
    landed += calm[i].weight - calm[i - 1].weight
  }

  expect weighed == landed

  // Nor does it cost the record more than 10 s and a reading on each side.
  expect points.all(
    it => it.break_before is none or -10 - bench.interval < it.time - from < 20 + 2 * bench.interval
  )
}
