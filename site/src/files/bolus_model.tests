// Compares the boluses, and the windows that Basal only leaves, with a slow reading of their rules.
// It takes the pulses' slots, the lag, the breaks and the boluses' timings as they were found, and
// works out the rest.
import random
import ../rules/analysis { Analysis }
import ../rules/boluses { Timing }
import ../rules/commands { Pulsing }
import ../rules/funnel
import ../rules/helpers { analyzed }
import ../rules/inputs { Settings }
import ../rules/pulses { Pulse }
import ../rules/trace { Point }
import ./assembly { recording_in }

data Run { text: Text, boluses: List<(Int, Int)>, settings: Settings }

// Uneven readings with stops, resets and gaps, and boluses that begin before the first of them. The
// weight only rises, by amounts that have nothing to do with what was commanded.
fn random_run(seed: Int) -> Run {
  var rng = random.new(seed), text = "time_s,weight_ug,rate_u_h,bolus_u,event\n-900,,1\n"
  var boluses = List<(Int, Int)>(), time = -400, weight = 0
  pace = [2, 12, 50][rng.below(3)]
  for _ in 0..300 {
    wait = if rng.below(150) == 0 { 700 } else { 1 + rng.below(pace) }
    time = if time < 0 { min(time + 20 + wait, 0) } else { time + wait }
    weight += [0, 0, 0, 0, 13, 240, 499, 900][rng.below(8)]
    rate = if time > 0 and rng.below(40) == 0 { ["0", "0.5", "3", "40"][rng.below(4)] } else { "" }
    dose = if rng.below(30) == 0 { 1 + rng.below(1500) } else { 0 }
    if dose > 0 { boluses.push((time, dose * 1000)) }
    event = if rng.below(150) == 0 { "tare" } else { "" }
    text.add(
      "{time},{if time < 0 { "" } else { "{weight}" }},{rate},{F64(dose) / 1000.0},{event}\n"
    )
  }

  pulsings: List<Pulsing> = [:fixed_size(50_000), :fixed_size(5000), :fixed_interval(120)]
  settings = Settings {
    pulsing: pulsings[rng.below(3)],
    evaporation: 0,
    bolus_speed: [700_000, 1_500_000, 60_000_000][rng.below(3)],
    settling: 10 + rng.below(150),
  }

  Run { text, boluses, settings }
}

data Group { time: Int, timing: Timing, count: Int, dose: Int, from: Int, to: Int }

// The pump is followed through each second, in sixtieths of the smallest dose.
fn groups(run: Run, analysis: Analysis) -> List<Group> {
  points = analysis.trace.points
  var found = List<Group>(), second = -999, used = 0
  for n, (logged, dose) in run.boluses {
    timing = analysis.queue.turns[n].timing
    if logged > second { (second, used) = (logged, 0) }
    start = if timing == :early { second - 60 } else { second }
    used += 60 * dose
    while used >= run.settings.bolus_speed {
      (second, used) = (second + 1, used - run.settings.bolus_speed)
    }

    settled = second + (if used > 0 { 1 } else { 0 }) + run.settings.settling
    if settled <= 0 { continue }
    from = points.last_where(it => it.time <= start)?.time else start
    to = points.first_where(it => it.time >= settled)?.time else settled
    found.push(Group { time: logged, timing, count: 1, dose, from, to })
  }

  var joined = List<Group>()
  for next in found {
    if edit joined.last() is some(last) and next.from < last.to {
      (last.count, last.dose, last.to) = (last.count + 1, last.dose + next.dose, next.to)
    } else {
      joined.push(next)
    }
  }

  joined
}

fn overlaps(group: Group, from: Int, to: Int) -> Bool { group.from < to and from < group.to }

// What the readings after `from` and up to `to` gained, leaving out each break and these spans.
fn gained(points: [Point], from: Int, to: Int, except: [Group]) -> Int {
  var total = 0
  for i in 1..points.size {
    (before, after) = (points[i - 1], points[i])
    is_left_out =
      after.break_before is not none or except.any(it => overlaps(it, before.time, after.time))
    if from < after.time <= to and not is_left_out { total += after.delivered - before.delivered }
  }

  total
}

// The span that a pulse comes off, if it's hidden.
fn hiding(pulse: Pulse, all: [Group], found: Analysis) -> Group? {
  slot = pulse.slot
  points = found.trace.points
  (from, to) = (max(min(slot.from, slot.to - 1), 0), min(slot.to, found.trace.duration()))
  if from >= to or 2 * gained(points, slot.from, slot.to, all) >= pulse.size { return none }
  lands = pulse.due + found.lag
  all.filter(it => overlaps(it, from, to)).min_by(it => max(max(it.from - lands, lands - it.to), 0))
}

test "each row and each pulse has the water that the rules give it" (seed: u32) {
  run = random_run(seed)
  found = analyzed(recording_in(run.text), settings: run.settings)
  points = found.trace.points
  all = groups(run, found)
  expect found.deliveries.map(row => {
    Group {
      time: row.span.time,
      timing: row.span.timing,
      count: row.span.count,
      dose: row.span.dose,
      from: row.span.from,
      to: row.span.to,
    }
  }) == all

  homes = found.pulses.map(pulse => hiding(pulse, all, found))
  for i, pulse in found.pulses {
    expect pulse.is_hidden == (homes[i] is not none)
    expect pulse.slot.gain == gained(points, pulse.slot.from, pulse.slot.to, all)
  }

  for stray in found.strays {
    expect stray.slot.gain == gained(points, stray.slot.from, stray.slot.to, all)
  }

  for i, group in all {
    is_cut = group.from < 0
      or group.to > found.trace.duration()
      or points.any(it => group.from < it.time <= group.to and it.break_before is not none)
    var dose = gained(points, group.from, group.to, [])
    for n, pulse in found.pulses {
      if homes[n] == some(group) { dose -= pulse.size }
    }

    expect found.deliveries[i].dose()
      == if is_cut or group.timing == :unclear { none } else { some(max(dose, 0)) }
  }
}

test "Basal only agrees with trying every window that overlaps no span" (seed: u32) {
  run = random_run(seed)
  found = analyzed(recording_in(run.text), settings: run.settings)
  (points, minutes) = (found.trace.points, 2 + Int(seed % 9))
  all = groups(run, found)
  var errors = List<Int>()
  for from in points {
    end = from.time + 60 * minutes
    reached = points.first_where(it => it.time >= end) else continue
    to = points.last_where(it => it.time <= end) else continue
    if points.any(it => it.break_before is not none and from.time < it.time <= reached.time) {
      continue
    }

    if end - to.time > 6 * minutes or all.any(it => overlaps(it, from.time, to.time)) { continue }
    basal = found.schedule.commanded_by(to.time) - found.schedule.commanded_by(from.time)
    errors.push(to.delivered - from.delivered - basal)
  }

  rung = funnel.rung(found.trace, minutes, found.measure(:units, is_basal_only: true))
  expect (rung.extremes?.shortfall.error, rung.extremes?.excess.error)
    == (errors.min(), errors.max())
}
