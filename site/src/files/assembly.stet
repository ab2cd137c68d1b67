// Lines up a log of weights with the commanded rates and boluses, to make a recording.
import ../rules/boluses { Bolus }
import ../rules/inputs { Recording }
import ../rules/schedule { Schedule, earliest, last_set }
import ../rules/units { Dose, Seconds, day }
import ../rules/weighings { Reading, Weighings }
import ./log { Log, Problem, Row }

const longest: Seconds = 60 * day

pub type Rates = logged(Frozen<Log>) | constant(Dose)

pub fn assemble(weights: Log, rates: Rates, boluses: Frozen<Log>? = none) -> Recording {
  // Each weight that's first in its second becomes a reading, which has the marks since the last.
  claim if succeeds {
    are_read(
      result.weighings.readings,
      weights.rows,
      notes(weights, rates, boluses),
      origin(weights),
    )
  }

  // The schedule has the rate that was given for each second of the recording, and before it.
  claim if succeeds {
    every second in earliest..result.weighings.duration() + 1 {
      result.schedule.rate_in(second) == match rates {
        :constant(rate) => if second < 0 { 0 } else { rate }
        :logged(log) => logged_rate(log.rows, origin(weights), second)
      }
    }
  }

  // It has each bolus that was logged by the last reading, as far back as the rates are followed.
  claim if succeeds {
    result.boluses == match boluses {
      none => []
      some(log) =>
        log.rows.filter_map(row => bolus_in(row, origin(weights), result.weighings.duration()))
    }
  }

  // Files whose clocks are seen to differ are never lined up.
  claim if clocks_differ(weights, rates, boluses) { fails }

  // Files are refused only if there are no weights, their clocks differ or they last over 60 days.
  claim if fails {
    weights.rows.all(row => row.weight is not :known(_))
      or clocks_differ(weights, rates, boluses)
      or any row in weights.rows {
        row.weight is :known(_) and second_of(row.ms, origin(weights)) > 60 * 24 * 3600
      }
  }

  start = weights.rows.first_where(row => row.has_weight())?.ms
    else fail Problem { message: "{weights.name} has no weights." }
  var noted_resets = List<Int>()
  if rates is :logged(log) {
    check_clocks(log, weights)
    noted_resets += resets_in(log, weights)
  }

  if boluses is some(log) {
    check_clocks(log, weights)
    if rates is :logged(other) { check_clocks(log, other) }
    noted_resets += resets_in(log, weights)
  }

  weighings = weighings_of(weights, start, noted_resets)
  if weighings.duration() > longest {
    fail Problem {
      message: "The weights cover more than 60 days. Check the unit of the time column.",
    }
  }

  changes: List<(Seconds, Dose)> = match rates {
    :constant(rate) => [(0, rate)]
    :logged(log) => changes_in(log, start, weighings.duration())
  }

  end = weighings.duration()
  Recording {
    weighings,
    schedule: Schedule.of(changes),
    boluses: boluses?.rows.filter_map(row => bolus_in(row, start, end)) else [],
  }
}

fn check_clocks(log: Log, other: Log) {
  if log.mismatch(other) is some(found) { fail Problem { message: found.message } }
}

spec fn clocks_differ(weights: Log, rates: Rates, boluses: Frozen<Log>?) -> Bool {
  (rates is :logged(log) and log.mismatch(weights) is not none)
    or (boluses is some(log) and log.mismatch(weights) is not none)
    or (boluses is some(log) and rates is :logged(other) and log.mismatch(other) is not none)
}

// The times of the resets that a file marks, unless it's the file of weights.
fn resets_in(log: Log, weights: Log) -> List<Int> {
  if log.rows == weights.rows { return [] }
  log.rows.filter(row => row.is_reset).map(row => row.ms)
}

// The row's bolus, if it has one that's logged by the second `end`.
fn bolus_in(row: Row, start: Int, end: Seconds) -> Bolus? {
  spec second = second_of(row.ms, start)
  claim (result is not none) == (row.bolus is not none and -60 * 24 * 3600 <= second <= end)
  claim if result is some(found) { found.time == second and row.bolus == some(found.dose) }

  dose = try row.bolus
  time = seconds(row.ms - start)
  if earliest <= time <= end { Bolus { time, dose } } else { none }
}

// The rates that are set up to the second `end`.
fn changes_in(log: Log, start: Int, end: Seconds) -> List<(Seconds, Dose)> {
  claim every second in earliest..end + 1 {
    last_set(result, second) == logged_rate(log.rows, start, second)
  }

  var changes = List<(Seconds, Dose)>()
  for row in log.rows {
    rate = row.rate else continue
    time = seconds(row.ms - start)
    if time <= end { changes.push((time, rate)) }
  }

  changes
}

fn seconds(ms: Int) -> Seconds { (ms + 500).floor_div(1000) }

// Only the first reading in each second is kept. A reset that's marked on a row that isn't kept
// goes to the next one that is.
fn weighings_of(log: Log, start: Int, noted_resets: [Int]) -> Weighings {
  claim are_read(result.readings, log.rows, noted_resets, start)

  in_order = noted_resets.sorted()
  var weighings = Weighings(), is_marked = false, last_kept = start
  for at, row in log.rows {
    spec sources = kept(log.rows, at, start)

    invariant are_from(weighings.readings, sources, log.rows, noted_resets, start)
    invariant if sources.last() is some(last) {
      last_kept == log.rows[last].ms
        and is_marked == (last < at - 1 and is_marked_between(log.rows, last, at - 1, noted_resets))
    }

    is_marked = is_marked or row.is_reset or has_between(in_order, last_kept, row.ms)
    :known(weight) = row.weight else continue
    if weighings.add(Reading { time: seconds(row.ms - start), weight, is_marked }) {
      (is_marked, last_kept) = (false, row.ms)
    }
  }

  weighings
}

// Both ends count. If another file notes a reset at the very time of a reading, there's no telling
// which came first, so the record is broken on both sides of that reading.
fn has_between(times: [Int], from: Int, to: Int) -> Bool {
  proved require every later in 0..times.size {
    every earlier in 0..later { times[earlier] <= times[later] }
  }

  claim result == any time in times { from <= time <= to }

  times.get(times.partition_point(time => time < from)) is some(time) and time <= to
}

// However the rows were thinned and rounded, a reset that's marked in any file breaks the record
// in the second that it was marked in.
pub proof fn no_mark_is_lost(weights: Log, rates: Rates, boluses: Frozen<Log>?, mark: Row) {
  require mark.is_reset
  require weights.rows.has(mark)
    or (rates is :logged(log) and log.rows.has(mark))
    or (boluses is some(log) and log.rows.has(mark))
  claim if assemble(weights, rates, boluses: boluses) returns recording {
    is_broken_in(recording.weighings.readings, second_of(mark.ms, origin(weights)))
  }

  prove weights.rows.has(mark) or notes(weights, rates, boluses).has(mark.ms)
}

// If a reading was taken in that very second, the break may be on either side of it.
spec fn is_broken_in(readings: [Reading], second: Seconds) -> Bool {
  every n in 1..readings.size {
    if readings[n - 1].time < second < readings[n].time {
      readings[n].is_marked
    } else if readings[n].time == second and n + 1 < readings.size {
      readings[n].is_marked or readings[n + 1].is_marked
    } else {
      true
    }
  }
}

// The time of the first weight.
spec fn origin(weights: Log) -> Int {
  weights.rows.first_where(row => row.weight is :known(_))?.ms else 0
}

spec fn second_of(ms: Int, start: Int) -> Seconds { (ms - start + 500).floor_div(1000) }

// The last rate that these rows set by this second, or 0 if there's none.
spec fn logged_rate(rows: [Row], start: Int, second: Seconds) -> Dose {
  row = rows.last() else return 0
  if row.rate is some(rate) and second_of(row.ms, start) <= second { return rate }
  logged_rate(rows[..rows.size - 1], start, second)
}

// The times of the resets that are marked in the other files.
spec fn notes(weights: Log, rates: Rates, boluses: Frozen<Log>?) -> [Int] {
  (if rates is :logged(log) { notes_in(log, weights) } else { [] })
    + (if boluses is some(log) { notes_in(log, weights) } else { [] })
}

spec fn notes_in(log: Log, weights: Log) -> [Int] {
  if log.rows == weights.rows {
    []
  } else {
    log.rows.filter(row => row.is_reset).map(row => row.ms)
  }
}

// The indexes of the rows before `end` that have the first weight in their second.
spec fn kept(rows: [Row], end: Int, start: Int) -> [Int] {
  claim every i in result { 0 <= i < min(end, rows.size) }
  claim every n in 1..result.size { result[n - 1] < result[n] }

  if not (0 < end <= rows.size) { return [] }
  earlier = kept(rows, end - 1, start)
  is_first = earlier.last() is none
    or second_of(rows[earlier[earlier.size - 1]].ms, start) < second_of(rows[end - 1].ms, start)
  if rows[end - 1].weight is :known(_) and is_first { earlier + [end - 1] } else { earlier }
}

spec fn are_read(readings: [Reading], rows: [Row], noted: [Int], start: Int) -> Bool {
  are_from(readings, kept(rows, rows.size, start), rows, noted, start)
}

spec fn are_from(
  readings: [Reading],
  sources: [Int],
  rows: [Row],
  noted: [Int],
  start: Int,
) -> Bool {
  readings.size == sources.size and every n, reading in readings {
    0 <= sources[n] < rows.size
      and reading.time == second_of(rows[sources[n]].ms, start)
      and rows[sources[n]].weight == :known(reading.weight)
      and (n == 0
        or reading.is_marked == is_marked_between(rows, sources[n - 1], sources[n], noted))
  }
}

// Whether a reset is marked after the row `before`, up to and including the row `after`.
spec fn is_marked_between(rows: [Row], before: Int, after: Int, noted: [Int]) -> Bool {
  0 <= before < after < rows.size
    and ((any i in before + 1..after + 1 { rows[i].is_reset })
      or any time in noted { rows[before].ms <= time <= rows[after].ms })
}
