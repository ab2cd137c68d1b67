// A pump whose clock runs steadily fast or slow is judged as if it didn't.
import random
import ../rules/analysis { Analysis }
import ../rules/helpers { analyzed, dropped, drops }
import ../rules/inputs { Settings }
import ../rules/pulses { tally }
import ../rules/units { Dose, Seconds, day, hour }
import ./bench { Bench }

// In millionths.
type Slowness = Int where -1000 <= it <= 1000

// Each is the wait since the last change, and the new rate.
type Changes = List<(u16, u8)> where it.size <= 8

const speeds: List<Dose> = [0, 100_000, 800_000, 2_000_000, 5_000_000]

test "with up to 0.1% of drift, just the pulses that were held back are missed, and nothing else is a burst" (
  slowness: Slowness,
  changes: Changes,
  lag: u8,
  stall: u16?,
  meal: u16?,
) {
  set_time_limit(2m)
  var rates: List<(Seconds, Dose)> = [(0, speeds[1 + lag % 4])], time = 0
  for (wait, speed) in changes {
    time += 600 + wait / 2
    rates.push((time, speeds[speed % 5]))
  }

  // The pump goes on after the last reading.
  dues = Bench { seed: 0, duration: 2 * day + hour, rates }.drips().map(it => it.due)

  // A brief run can't show a drift, which is then just a lag that may be over half a pulse.
  in_record = dues.filter(it => it <= 2 * day)
  if in_record.size < 10 or in_record[in_record.size - 1] - in_record[0] < 2 * hour { return }

  // Three pulses may be held back until the next.
  start = 1 + Int(stall else 0) % max(dues.size / 2, 1)
  is_stalled =
    stall is not none and start + 4 < dues.size and dues[start + 4] - dues[start - 1] <= 1200
  var landings = List.filled_by(
    dues.size,
    i => dues[if is_stalled and start <= i < start + 3 { start + 3 } else { i }],
  )

  // Only the basal's drops show the drift, so it has to run until the bolus.
  meal_time = 2 * Int(meal else 0) + hour
  has_meal = meal is not none
    and not is_stalled
    and dues.count(it => it < meal_time) >= 10
    and dues.any(it => meal_time < it < 2 * day)
  boluses: List<(Seconds, Dose)> = if has_meal { [(meal_time, 1_000_000)] } else { [] }
  for (at, _) in boluses { landings += drops(at, 2, 20) }

  on_balance = landings.map(it => ((it + lag % 10) * (1_000_000 + slowness)).ceil_div(1_000_000))
  found = analyzed(dropped(on_balance, boluses, rates: rates, length: 2 * day), settings: Settings {
    evaporation: 0,
  })

  expect found.episodes.map(it => (it.stalled(), (it.caught_up() + 500) / 1000))
    == if is_stalled { [(3, 150)] } else { [] }
  expect found.deliveries.all(
    row => row.verdict() == :seen and (row.surplus() else 0).abs() <= 1000
  )

  // Only a bolus or the end of the record can hide a pulse.
  counts = tally(found.pulses)
  expect counts.too_small
    <= found.pulses.count(it => it.slot.meets_span)
      + 1
      + dues.count(it => 2 * day - 200 < it <= 2 * day)
}

// Two days in which the pump's drops land this many millionths late, and it's otherwise flawless.
fn drifted(rates: List<(Seconds, Dose)>, slowness: Int, skipped: [Int] = []) -> Analysis {
  dues = Bench { seed: 0, duration: 2 * day + hour, rates }.drips()
    .map(it => it.due)
    .filter(it => not skipped.has(it))
  landings = dues.map(it => (it * (1_000_000 + slowness)).ceil_div(1_000_000))
  analyzed(dropped(landings, [], rates: rates, length: 2 * day), settings: Settings {
    evaporation: 0,
  })
}

test "two short runs that are far apart aren't lined up a whole pulse out" {
  slowness = each(-900, -250, 420, 1000)
  found = drifted([(0, 5_000_000), (hour, 0), (45 * hour, 5_000_000), (47 * hour, 0)], slowness)
  expect tally(found.pulses).seen == 300 and found.episodes.is_empty()
}

test "a pump with a stall and no drift is given none" {
  found = drifted([(0, each(800_000, 5_000_000))], 0, skipped: [90_000])
  expect found.drift.slowness == 0 and found.episodes.map(it => it.start) == [90_000]
}

test "a pump that's slower than a clock could be still misses pulses" {
  // It gives 14 fewer than it should.
  found = drifted([(0, 5_000_000)], 3000)
  expect found.drift.slowness == 0 and tally(found.pulses).missed >= 14
}

test "no pulse is missed for a drift of only a few seconds" {
  found = drifted(
    [(0, each(4_000_000, 5_000_000, 6_000_000))],
    each(-120, -80, -40, 20, 40, 60, 80, 100, 120),
  )
  expect found.episodes.is_empty()
}

test "a jammed pump that lets a few drops go at random isn't said to drift" {
  var rng = random.new(each(0..20))
  landings = List.filled_by(12, _ => rng.below(2 * day))
  found = analyzed(dropped(landings, [], rates: [(0, 5_000_000)], length: 2 * day))
  expect found.drift.slowness == 0 and tally(found.pulses).missed >= 4787
}

test "a brief fast run keeps its pulses, though a slow one shows the drift and a stray drop blurs it" {
  rates = [(0, 5_000_000), (601, 100_000)]
  dues = Bench { seed: 0, duration: 2 * day, rates }.drips().map(it => it.due) + [34_290]
  landings = dues.map(it => ((it + 1) * 999_831).ceil_div(1_000_000))
  found = analyzed(dropped(landings, [], rates: rates, length: 2 * day), settings: Settings {
    evaporation: 0,
  })

  expect found.episodes.map(it => (it.stalled(), it.bursts.size)) == [(0, 1)]
}
