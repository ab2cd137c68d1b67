import ./helpers { analyzed, dropped, traced, weighed }
import ./units { one_unit }
import ./weighings { Reading, Weighings }

// This rate asks for one unit, which weighs 9,982 µg, every 10 seconds.
const brisk = 360 * one_unit
const in_percent = Measure { scale: :percent, slowest_rate: brisk }
const in_units = Measure { scale: :units, slowest_rate: brisk }

fn trace_of(units: [Int], rates: [(Seconds, Dose)] = [(0, brisk)]) -> Trace {
  traced(weighed(units.map(count => count * 9982)), rates)
}

test "a stall is the shortfall, and the burst after it is the excess" {
  trace = trace_of([0, 1, 2, 2, 2, 5, 6, 7])
  expect extremes(trace, 20, in_percent) == some(Extremes {
    excess: Window { first: 4, last: 6, error: whole },
    shortfall: Window { first: 2, last: 4, error: -whole },
  })

  expect extremes(trace, 10, in_units)?.excess
    == some(Window { first: 4, last: 5, error: 2 * one_unit })
}

test "a window may be the whole record, but no longer" {
  trace = trace_of([0, 1, 2, 4])
  expect extremes(trace, 30, in_units)?.shortfall
    == some(Window { first: 0, last: 3, error: one_unit })
  expect extremes(trace, 31, in_units) is none
  expect extremes(trace_of([]), 10, in_units) is none
}

test "a reset isn't a shortfall, and leaves no room for a window across it" {
  // It's marked, or the large rises on each side of it would be knocks.
  var weighings = Weighings()
  for i, count in [5, 6, 7, 0, 1, 2] {
    weighings.add(Reading { time: 10 * i, weight: count * 9982, is_marked: i == 3 })
  }

  trace = traced(weighings, [(0, brisk)])
  expect extremes(trace, 20, in_units)?.shortfall.error == some(0)
  expect extremes(trace, 30, in_units) is none
}

test "a share is of the window's own commanded dose" {
  // The first window is one unit short of two, and the second is two short of eight.
  trace = trace_of([0, 1, 7], [(0, 2 * brisk), (10, 8 * brisk)])
  expect extremes(trace, 10, in_percent)?.shortfall
    == some(Window { first: 0, last: 1, error: -whole / 2 })
  expect extremes(trace, 10, in_units)?.shortfall.first == some(1)
}

test "a leak from a stopped pump is a share of the slowest rate" {
  trace = trace_of([0, 1, 1, 4], [(0, brisk), (10, 0)])
  expect extremes(trace, 10, in_percent)?.excess
    == some(Window { first: 2, last: 3, error: 3 * whole })
}

data Step { seconds: u8, gain: i8, is_marked: u8 }

test "the extremes agree with trying every window on uneven readings" (
  steps: List<Step>,
  size: u8,
) {
  var weighings = Weighings(), time = 0, weight = 0
  for step in steps {
    weighings.add(Reading { time, weight, is_marked: step.is_marked % 16 == 1 })
    time += 1 + Int(step.seconds % 3)
    weight += step.gain
  }

  length = 1 + Int(size % 24)
  points = traced(weighings, [(0, one_unit)]).points
  var errors = List<Int>()
  for start in points {
    end = start.time + length
    reached = points.first_where(point => point.time >= end) else continue
    crossed = points.filter(point => start.time < point.time <= reached.time)
    final = points.last_where(point => point.time <= end) else continue
    if crossed.all(point => point.break_before is none) and (end - final.time) * 10 <= length {
      errors.push(final.delivered - start.delivered - (final.commanded - start.commanded))
    }
  }

  found = extremes(traced(weighings, [(0, one_unit)]), length, in_units)
  expect found?.excess.error == errors.max()
  expect found?.shortfall.error == errors.min()
}

// The bolus's span is from 3,650 to 3,850 s, which leaves 3,650 s before it and 3,350 s after.
test "with Basal only a window may touch a span, but not overlap it" {
  found = analyzed(dropped([7200], [(3650, 2 * one_unit)]))
  measure = found.measure(:units, is_basal_only: true)
  expect extremes(found.trace, 3650, measure)?.shortfall.last == some(365)
  expect extremes(found.trace, 3660, measure) is none
  expect extremes(found.trace, 3350, measure)?.excess.first == some(385)
  expect extremes(found.trace, 3360, measure)?.excess.first == some(0)
}
