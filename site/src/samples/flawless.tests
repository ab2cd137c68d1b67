// A pump with nothing wrong is never blamed, however it was weighed.
import ../files/assembly { Rates, assemble }
import ../files/log
import ../rules/analysis { Analysis }
import ../rules/commands { Pulsing }
import ../rules/helpers { analyzed, nudged, reread }
import ../rules/inputs { Settings }
import ../rules/overall
import ../rules/pulses { Tally, tally }
import ../rules/units { Dose, Micrograms, Seconds, hour, one_unit }
import ../rules/weighings { Reading }
import ./bench { Bench, Meal, Mishap, flawless, settings_for }

// The balance is logged only from `from` to `to`.
fn excerpt(bench: Bench, from: Seconds, to: Seconds, rates: Rates) -> Analysis {
  readings = bench.record().weighings.readings.filter(reading => from <= reading.time <= to)
  lines = readings.map(reading => "{reading.time},{reading.weight}\n")
  weights = log.read("weights.csv", "time_s,weight_ug\n{lines.join("")}")
  analyzed(assemble(weights, rates), settings: settings_for(bench))
}

fn pump_log(bench: Bench) -> Rates {
  lines = bench.rates.map(((time, rate)) => "{time},{F64(rate) / 1e6}\n")
  :logged(Frozen.of(log.read("rates.csv", "time_s,rate_u_h\n{lines.join("")}")))
}

test "pulses of 0.5 mg are too small for a 1 mg balance, even if its zero isn't a round number" {
  bench = Bench { ..flawless(), last_digit: 1000 }
  found = analyzed(nudged(bench.record(), 370, 0), settings: settings_for(bench))
  expect tally(found.pulses) == Tally { seen: 0, missed: 0, too_small: 40 }
}

test "pulses of 0.35 mg are too small for a balance that counts in steps of 0.5 mg" {
  bench = Bench { ..flawless(), last_digit: 500, pulsing: :fixed_size(35_000) }
  expect tally(analyzed(bench.record(), settings: settings_for(bench)).pulses)
    == Tally { seen: 0, missed: 0, too_small: 57 }
}

const steps: List<Micrograms> = [10, 20, 50, 100, 200, 500, 1000, 2000, 5000, 20_000, 50_000]

test "no balance's steps, zero or tare make a pulse look missed or doubled" (
  tenths: u8,
  zero: i16,
  tare: u16,
) {
  // A pulse weighs from half a step to eight steps, and there's one every three minutes.
  step = each(steps)
  size = step * 10 * (5 + tenths % 76)
  bench = Bench {
    ..flawless(),
    rates: [(hour, 20 * size), (3 * hour, 0)],
    pulsing: :fixed_size(size),
    last_digit: step,
  }

  recording = nudged(nudged(bench.record(), zero, 0), -200_000 - tare - 8 * step, 2 * hour)
  found = analyzed(recording, settings: settings_for(bench))
  expect tally(found.pulses).missed == 0

  // The bench's 4 µg of noise can fake a burst by itself, unless that's well under a step.
  expect step < 50 or found.episodes.is_empty()
}

test "nor does a balance hide pulses that are well clear of its steps" (zero: u16) {
  // The weights start above zero, since a jump to zero from below counts as a reset.
  step = each(steps.filter(it => it >= 100))
  bench = Bench {
    ..flawless(),
    rates: [(hour, 20 * 730 * step), (3 * hour, 0)],
    pulsing: :fixed_size(730 * step),
    last_digit: step,
  }

  found = analyzed(nudged(bench.record(), zero, 0), settings: settings_for(bench))
  expect tally(found.pulses).seen == 40
}

// A jump of under 0.06 mg can't be told from this bench's noise.
type Jump = Int where 60 <= it <= 3000

test "no jump while the pump rests changes its evaporation" (jump: Jump, time: u16, rate: u8) {
  bench = Bench { ..flawless(), evaporation: 4 * Int(rate) }
  recording = nudged(bench.record(), each(jump, -jump), time % (4 * hour))
  found = analyzed(recording, settings: settings_for(bench))
  expect (found.correction.evaporation - bench.evaporation).abs() <= 5
}

test "no pulse is missed because the balance's log began two minutes after the pump's" {
  rates = [(0, one_unit / 2), (9000, 2 * one_unit), (9900, one_unit / 2)]
  bench = Bench { ..flawless(), rates }
  expect tally(excerpt(bench, 120, 4 * hour, pump_log(bench)).pulses).missed == 0
}

test "nor because it began partway through one of the pump's intervals" {
  bench = Bench { ..flawless(), pulsing: :fixed_interval(300) }
  expect tally(excerpt(bench, 120, 4 * hour, pump_log(bench)).pulses)
    == Tally { seen: 24, missed: 0, too_small: 0 }
}

type Changes = List<(u8, u8)> where it.size <= 6

test "the pulses listed are the pump's own, whenever the balance's log begins" (
  changes: Changes,
  idle_intervals: u8,
  tens: u8,
) {
  pulsings: List<Pulsing> = [:fixed_size(50_000), :fixed_interval(300)]
  var time = Int(idle_intervals % 8) * 300, rates: List<(Seconds, Dose)> = []
  rates.push((time, 700_000))
  for (wait, rate) in changes {
    time += 1 + 3 * Int(wait)
    rates.push((time, Int(rate % 32) * 125_000))
  }

  bench = Bench { ..flawless(), rates: rates + [(2 * hour, one_unit)], pulsing: each(pulsings) }
  from = 10 * Int(tens)
  found = excerpt(bench, from, 3 * hour, pump_log(bench))
  expect found.pulses.map(it => (from + it.due, it.size))
    == bench.drips().filter(it => from < it.due <= 3 * hour).map(it => (it.due, it.size))
}

test "a recording that begins or ends while the pump runs has no burst there" {
  bench = flawless()
  from = hour + each(180, 240)
  expect excerpt(bench, from, from + 3590, :constant(one_unit)).episodes.is_empty()
}

test "the drop before a recording's first pulse doesn't stand in for it" {
  bench = Bench { ..flawless(), mishaps: [:stall(hour + 360, hour + 361, 0.0)] }
  found = excerpt(bench, hour + 180, 2 * hour, pump_log(bench))
  expect (found.pulses[0].due, found.pulses[0].verdict) == (180, :missed)
}

test "each pulse in any excerpt is credited with its own drop and no other" (
  start: u8,
  length: u8,
  lag: u8,
) {
  pulsings: List<Pulsing> = [:fixed_size(50_000), :fixed_interval(300)]
  bench = Bench { ..flawless(), pulsing: each(pulsings), lag: lag % 70 }
  from = hour + 10 * Int(start)
  rates = [pump_log(bench), :constant(one_unit)]
  found = excerpt(bench, from, from + 1200 + 10 * Int(length), rates[each(0, 1)])
  expect found.episodes.is_empty()

  // An end of the record may hide the drop of an outer pulse, but not of any other.
  expect found.pulses[1..found.pulses.size - 1].all(pulse => pulse.verdict == :seen)
}

// Each is well over the reset threshold, even if a drop lands just then.
type Knock = Int where 1600 <= it <= 2_000_000

test "no knock that's over in a minute, or in one reading, adds water or a burst" (
  knock: Knock,
  time: u16,
  length: u8,
) {
  bench = Bench { ..flawless(), interval: each(2, 10, 30, 120) }
  from = (1 + time % (3 * hour / bench.interval)) * bench.interval
  until = from + (1 + length % max(60 / bench.interval, 1)) * bench.interval
  offset = each(knock, -knock)
  found = analyzed(nudged(bench.record(), offset, from, to: until), settings: settings_for(bench))
  listed = found.trace.interruptions()
  expect listed.filter(it => it.kind != :shaken).map(it => it.to) == [from, until]
  expect listed.any(it => it.kind == :shaken) == (bench.interval < 10 and until - from <= 10)
  expect found.episodes.is_empty()

  // The pump gave 2 U, and the rest is the balance's noise.
  expect overall.of(found).delivered <= 2 * one_unit + 5000
}

// How far out the balance is in each second of a knock, in thousandths of its peak.
type Wobble = Int where -1000 <= it <= 1000
type Wobbles = List<Wobble> where it.size <= 9

test "no knock that dies away in 10 s leaves anything in what's weighed, whatever its shape" (
  peak: u16,
  wobbles: Wobbles,
  peak_at: u8,
  time: u16,
) {
  bench = Bench { ..flawless(), duration: 900, rates: [(0, one_unit)], interval: each(1, 2, 3, 7) }
  var shape: List<Int> = wobbles.map(it => Int(it))
  shape.insert(peak_at % (shape.size + 1), 1000)

  // The knock begins between two readings or at one, and one of them catches its peak.
  from = (10 + time % 100) * bench.interval - peak_at % shape.size
  (size, sign) = (1600 + Int(peak), each(1, -1))
  loaded = nudged(bench.record(), 25_000_000, 0)
  shaken = reread(loaded, it => {
    Reading { ..it, weight: it.weight + sign * size * (shape.get(it.time - from) else 0) / 1000 }
  })

  calm = loaded.weighings.readings
  points = analyzed(shaken, settings: settings_for(bench)).trace.points
  var weighed = 0, landed = 0
  for i in 1..points.size {
    if points[i].break_before is not none { continue }
    weighed += points[i].weight - points[i - 1].weight
    landed += calm[i].weight - calm[i - 1].weight
  }

  expect weighed == landed

  // Nor does it cost the record more than 10 s and a reading on each side.
  expect points.all(
    it => it.break_before is none or -10 - bench.interval < it.time - from < 20 + 2 * bench.interval
  )
}

// Each is the wait since the last bolus, its size and how much of it comes.
type Meals = List<(u16, u8, u8)> where 1 <= it.size <= 6

test "boluses are measured wherever they fall, and a flawless basal isn't blamed for them" (
  drawn: Meals,
  lag: u8,
  settling: u16,
) {
  var meals = List<Meal>(), time = hour - 600
  for (wait, size, share) in drawn {
    time += wait % 1500
    meals.push(Meal { time, dose: 50_000 + 20_000 * Int(size), share: F64(share % 13) / 10.0 })
  }

  pulsings: List<Pulsing> = [:fixed_size(50_000), :fixed_interval(300)]
  bench = Bench {
    ..flawless(),
    meals,
    lag: lag % 40,
    noise: 0.0,
    pulsing: each(pulsings),
    interval: each(2, 10),
  }

  found = analyzed(bench.record(), settings: Settings {
    pulsing: bench.pulsing,
    settling: 90 + settling % 600,
    evaporation: 0,
  })

  expect tally(found.pulses).missed == 0 and found.episodes.is_empty()
  expect found.deliveries.sum(row => row.span.count) == meals.size
  for row in found.deliveries {
    given =
      meals[row.span.first..row.span.first + row.span.count].sum(it => F64(it.dose) * it.share)
    dose = row.dose() else panic("nothing hides it")

    // The balance takes a reading or two to follow a drop, so 15% of one can cross each end.
    expect F64(dose).is_near(given, 0.3 * F64(found.pulses[0].size))
  }
}

// Each is the pulse that it's near, how long after that one it comes, and its length if it's a gap.
type Cuts = List<(u8, u8, u16?)> where it.size <= 6

test "no tares or gaps change the overall error of a pump that's flawless or evenly weak" (
  cuts: Cuts,
  lag: u8,
  meal: u8?,
) {
  (spacing, gain) = (each(36, 180, 1800), each(0.6, 1.0))
  var mishaps = List<Mishap>()
  for (pulse, late, length) in cuts {
    time = (hour + spacing * (1 + pulse % 24) + late - 60) / 10 * 10
    mishaps.push(
      if length is some(it) {
        :outage(time, time + 70 + it % (2 * spacing))
      } else {
        :tare(time, true)
      }
    )
  }

  // The record begins and ends at rest, so that neither end cuts a pulse off.
  meals: List<Meal> = if meal is some(it) and gain == 1.0 {
    [Meal { time: hour + spacing + 10 * Int(it), dose: one_unit }]
  } else {
    []
  }

  end = hour + 48 * max(spacing, 180)
  bench = Bench {
    ..flawless(),
    duration: end + hour,
    rates: [(hour, 50_000 * hour / spacing), (end, 0)],
    lag: lag % 12,
    noise: 0.0,
    gain,
    mishaps,
    meals,
  }

  totals = overall.of(analyzed(bench.record(), settings: settings_for(bench)))
  expect (F64(totals.delivered) / F64(totals.commanded)).is_near(gain, 0.005)
}
