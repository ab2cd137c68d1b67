// Small recordings for the tests of the rules.
import ./analysis { Analysis }
import ./balance { Balance }
import ./boluses { Bolus }
import ./breaks { Limits }
import ./commands { Command }
import ./inputs { Recording, Settings }
import ./passes { analyze }
import ./pulses { Search }
import ./schedule { Schedule }
import ./trace { Correction, Trace }
import ./units { Dose, Micrograms, Seconds }
import ./weighings { Reading, Weighings }

pub const usual_limits = Limits { largest_fall: 1000, longest_gap: 60 }

// The first reading is at time 0, and the others follow at this interval.
pub fn weighed(weights: [Micrograms], interval: Seconds = 10) -> Weighings {
  var weighings = Weighings()
  for i, weight in weights { weighings.add(Reading { time: i * interval, weight }) }
  weighings
}

pub fn traced(weighings: Weighings, rates: [(Seconds, Dose)], evaporation: Int = 0) -> Trace {
  correction = Correction { evaporation, strength: :u100 }
  Trace(Balance.of(weighings, usual_limits), Schedule.of(rates), correction)
}

// One pulse of 0.05 U weighs about this much, and at 1 U/h there's one every three minutes.
pub const pulse_weight = 499

// Readings 10 seconds apart, in which each drop lands `lag` seconds after its three minutes end.
pub fn dripped(drops: [Micrograms], lag: Seconds = 0) -> List<Micrograms> {
  List.filled_by(
    drops.size * 18 + 18,
    i => drops[..((i * 10 - lag) / 180).clamp(0, drops.size)].sum(),
  )
}

pub fn searched(weighings: Weighings, count: Int, last_digit: Dose = 100) -> Search {
  commands = List.filled_by(count, i => Command { due: (i + 1) * 180, size: 50_000 })
  pulses.find(traced(weighings, [(0, 1_000_000)]), commands, last_digit)
}

// The times of `count` drops, which come every `spacing` seconds after `start`.
pub fn drops(start: Seconds, spacing: Seconds, count: Int) -> List<Seconds> {
  List.filled_by(count, i => start + spacing * (i + 1))
}

// The times of the 40 drops in two hours at 1 U/h, but for any that are `missed`.
pub fn steady_drops(missed: [Seconds] = []) -> List<Seconds> {
  drops(0, 180, 40).filter(time => not missed.has(time))
}

// A recording whose balance shows `weight_at` each reading's time, from 0 up to `length`.
pub fn logged(
  rates: [(Seconds, Dose)],
  length: Seconds,
  weight_at: fn(Seconds) -> Micrograms,
  interval: Seconds = 10,
) -> Recording {
  weights = List.filled_by(length / interval + 1, i => weight_at(i * interval))
  Recording { weighings: weighed(weights, interval: interval), schedule: Schedule.of(rates) }
}

// A recording in which a drop of 0.05 U lands at each of these times.
pub fn dropped(
  landings: [Seconds],
  boluses: [(Seconds, Dose)],
  rates: [(Seconds, Dose)] = [(0, 1_000_000)],
  interval: Seconds = 10,
  length: Seconds = 7200,
) -> Recording {
  times = landings.sorted()
  recording = logged(
    rates,
    length,
    now => pulse_weight * times.partition_point(time => time <= now),
    interval: interval,
  )
  Recording { ..recording, boluses: boluses.map(((time, dose)) => Bolus { time, dose }) }
}

pub fn analyzed(recording: Recording, settings: Settings = Settings {}) -> Analysis {
  analyze(recording, settings) catch e { panic("{e.message}") }
}

// A dose to the nearest 0.001 U, as the page shows it.
pub fn thousandths(dose: Dose) -> Int { (dose + 500).floor_div(1000) }

// The same recording, in which each reading is changed, or lost if `change` gives none.
pub fn reread(recording: Recording, change: fn(Reading) -> Reading?) -> Recording {
  var weighings = Weighings()
  for reading in recording.weighings.readings {
    if change(reading) is some(changed) { weighings.add(changed) }
  }

  Recording { ..recording, weighings }
}

// The balance is tared at the reading at this time, so whatever landed since the last is lost.
pub fn tared(recording: Recording, time: Seconds) -> Recording {
  zero = recording.weighings.readings.first_where(it => it.time == time)?.weight else 0
  reread(nudged(recording, -zero, time), it => {
    Reading { ..it, is_marked: it.is_marked or it.time == time }
  })
}

// Adds `change` to each weight from `from` on, or until `to`.
pub fn nudged(recording: Recording, change: Int, from: Seconds, to: Seconds? = none) -> Recording {
  reread(recording, it => {
    is_moved = from <= it.time and not (to is some(end) and it.time >= end)
    Reading { ..it, weight: it.weight + if is_moved { change } else { 0 } }
  })
}

// The readings after `from` and before `to` are lost.
pub fn gapped(recording: Recording, from: Seconds, to: Seconds) -> Recording {
  reread(recording, it => if from < it.time < to { none } else { it })
}

pub fn rounded(recording: Recording, step: Micrograms) -> Recording {
  reread(recording, it => Reading { ..it, weight: (it.weight + step / 2) / step * step })
}

// Each of these is a reading's time, and the length of a gap before it, or none for a tare at it.
// Any that would hide some water is passed over.
pub fn harmlessly_broken(recording: Recording, breaks: [(Seconds, Seconds?)]) -> Recording {
  readings = recording.weighings.readings
  var broken = recording
  for (to, gap) in breaks {
    from = to - (gap else 1)
    before = broken.weighings.readings.last_where(it => it.time <= from) else continue
    after = broken.weighings.readings.first_where(it => it.time >= to) else continue
    unseen = readings.filter(it => before.time <= it.time <= after.time)
    if unseen.any(it => it.weight != unseen[0].weight) { continue }
    broken = if gap is none { tared(broken, to) } else { gapped(broken, from, to) }
  }

  broken
}
