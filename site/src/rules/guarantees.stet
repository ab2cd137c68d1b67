// What holds of every analysis, from the recording to what the page reports.
import ./analysis { has_true_points }
import ./boluses
import ./breaks
import ./funnel { Minutes, Side }
import ./inputs { Recording, Settings }
import ./overall
import ./passes { analyze }
import ./pulses
import ./schedule
import ./slots
import ./spans
import ./stops
import ./trace { Point }
import ./units { Seconds }
import ./windows { Scale }

// From a recording to the funnel: no reported window takes in a reset that was marked, in the log
// or by hand, or a fall over the threshold.
pub proof fn no_window_spans_a_reset(
  recording: Recording,
  settings: Settings,
  minutes: Minutes,
  scale: Scale,
  is_basal_only: Bool,
  side: Side,
) {
  claim if analyze(recording, settings) returns found
      and funnel.rung(
        found.trace,
        minutes,
        found.measure(scale, is_basal_only: is_basal_only),
      ) returns rung
      and rung.window(side) is some(window) {
    readings = recording.weighings.readings
    start = readings[window.first].time
    every i in 1..readings.size {
      if start < readings[i].time <= start + 60 * minutes {
        not readings[i].is_marked
          and not settings.resets_by_hand.has(readings[i].time)
          and readings[i - 1].weight - readings[i].weight <= settings.largest_fall
      }
    }
  }
}

// Nor does one take in a rise over the threshold that's within a reading, or a minute, of such a
// fall that nobody marked.
pub proof fn no_window_spans_a_knock(
  recording: Recording,
  settings: Settings,
  minutes: Minutes,
  scale: Scale,
  is_basal_only: Bool,
  side: Side,
  rise: Int,
  fall: Int,
) {
  spec readings = recording.weighings.readings

  require 0 < rise < readings.size and 0 < fall < readings.size
  require readings[rise].weight - readings[rise - 1].weight > settings.largest_fall
  require readings[fall - 1].weight - readings[fall].weight > settings.largest_fall
  require not readings[fall].is_marked and not settings.resets_by_hand.has(readings[fall].time)
  require -1 <= rise - fall <= 1 or -60 <= readings[rise].time - readings[fall].time <= 60

  claim if analyze(recording, settings) returns found
      and funnel.rung(
        found.trace,
        minutes,
        found.measure(scale, is_basal_only: is_basal_only),
      ) returns rung
      and rung.window(side) is some(window) {
    start = readings[window.first].time
    not start < readings[rise].time <= start + 60 * minutes
  }

  if analyze(recording, settings) returns found {
    prove found.limits.largest_fall == settings.largest_fall
      and found.limits.by_hand == settings.resets_by_hand
    prove breaks.is_jump(readings, rise, found.limits)
    prove breaks.is_broken(readings, rise, found.limits)
    prove found.trace.points[rise].break_before is not none
  }
}

// Say that a knock put out the readings from `first` to `last`, which are under 10 s apart, and
// that it showed as a rise and an unmarked fall of over the threshold. Then the record is broken on
// both sides of each of those readings, so none is in a window or counts as water.
pub proof fn no_knocked_reading_counts(
  recording: Recording,
  settings: Settings,
  first: Int,
  last: Int,
  rise: Int,
  fall: Int,
  i: Int,
) {
  spec readings = recording.weighings.readings

  require 0 < first <= last < readings.size - 1 and readings[last].time - readings[first].time < 10
  require first <= rise <= last + 1 and first <= fall <= last + 1 and first <= i <= last + 1
  require readings[rise].weight - readings[rise - 1].weight > settings.largest_fall
  require readings[fall - 1].weight - readings[fall].weight > settings.largest_fall
  require not readings[fall].is_marked and not settings.resets_by_hand.has(readings[fall].time)

  claim if analyze(recording, settings) returns found {
    found.trace.points[i].break_before is not none
  }

  if analyze(recording, settings) returns found {
    breaks.covers_a_knock(recording.weighings, found.limits, first, last, rise, fall, i)
  }
}

// The floor under a percentage never flatters a pump that was told to run all through the window.
pub proof fn only_a_stop_is_floored(
  recording: Recording,
  settings: Settings,
  from: Point,
  to: Point,
) {
  require from.time <= to.time
  require every second in from.time..to.time { recording.schedule.rate_in(second) > 0 }
  claim if analyze(recording, settings) returns found
      and found.trace.points.has(from)
      and found.trace.points.has(to) {
    to.commanded - from.commanded >= found.measure(:percent).floor(from, to)
  }

  if analyze(recording, settings) returns found
      and found.trace.points.has(from)
      and found.trace.points.has(to) {
    schedule.keeps_up(recording.schedule, found.slowest_rate else 0, from.time, to.time)
    boluses.never_falls(found.queue, from.time, to.time)
  }
}

// No pulse is seen for water that may have landed in a stop of ten minutes, over a minute before
// the pump was told to run, by its own clock.
pub proof fn no_priming_drop_is_a_pulse(
  recording: Recording,
  settings: Settings,
  restart: Seconds,
) {
  require recording.schedule.restarts_at(restart)
  claim if analyze(recording, settings) returns found {
    time = found.drift.on_balance(restart)
    every pulse in found.pulses {
      if pulse.verdict == :seen and pulse.due >= time {
        slots.is_all_after(pulse.slot, time - 60, found.trace.points)
      }
    }
  }

  if analyze(recording, settings) returns found {
    stops.end_at_a_restart(found.timetable.stops, recording.schedule, found.drift, restart)
  }
}

// What the pulses are credited with, and what landed in the long stops between them, is just what
// landed from the first slot to the last. With the two ends and the boluses' spans, that's all that
// the record delivered.
pub proof fn no_drop_is_lost_or_doubled(recording: Recording, settings: Settings) {
  claim if analyze(recording, settings) returns found and not found.pulses.is_empty() {
    (points, count) = (found.trace.points, found.pulses.size)
    (first, last) = (found.pulses[0].slot.first, found.pulses[count - 1].slot.last)
    found.pulses.sum(pulse => pulse.slot.gain) + pulses.landed_between(found.pulses, points, count)
      == slots.gained(points, first, last)
  }

  claim if analyze(recording, settings) returns found
      and not found.pulses.is_empty()
      and overall.weighed(found.trace) returns weighed {
    (points, count) = (found.trace.points, found.pulses.size)
    (first, last) = (found.pulses[0].slot.first, found.pulses[count - 1].slot.last)
    slots.gained(points, 0, first)
        + slots.gained(points, first, last)
        + slots.gained(points, last, points.size - 1)
        + slots.gained_in_spans(points, points.size - 1)
      == weighed
  }

  if analyze(recording, settings) returns found and not found.pulses.is_empty() {
    (points, count) = (found.trace.points, found.pulses.size)
    (first, last) = (found.pulses[0].slot.first, found.pulses[count - 1].slot.last)
    pulses.gains_add_up(found.pulses, points, count)
    slots.gains_join(points, 0, first, last)
    slots.gains_join(points, 0, last, points.size - 1)
  }
}

// Each bolus that's logged from the first reading on, or is still running then, is in just one row.
pub proof fn every_bolus_has_one_row(recording: Recording, settings: Settings, n: Int) {
  require 0 <= n < recording.boluses.size
  claim if analyze(recording, settings) returns found {
    (rows, start) = (found.deliveries, found.trace.points[0].time)
    if recording.boluses[n].time >= start or found.queue.turns[n].to >= start {
      any i, row in rows {
        row.span.has(n)
          and every other in 0..rows.size { other == i or not rows[other].span.has(n) }
      }
    }
  }

  if analyze(recording, settings) returns found {
    (turns, all) = (found.queue.turns, spans.find(found.trace, found.queue))
    prove all.size == found.deliveries.size
      and every k, row in found.deliveries { row.span == all[k] }
    if max(turns[n].bolus.time, turns[n].to) >= found.trace.points[0].time {
      spans.have_it_once(all, found.trace, found.queue, n)
    }
  }
}

// What the balance gained between two readings counts for one bolus at most. It's kept from the
// pulses and the bursts if it does, and only then.
pub proof fn no_water_is_credited_twice(recording: Recording, settings: Settings, i: Int) {
  require 0 < i < recording.weighings.readings.size
  claim if analyze(recording, settings) returns found {
    (rows, points) = (found.deliveries, found.trace.points)
    points[i].is_in_span == (any row in rows { row.span.covers(points, i) })
      and (if points[i].is_in_span { slots.gained(points, i - 1, i) == 0 })
      and every later in 0..rows.size {
        every earlier in 0..later {
          not (rows[earlier].span.covers(points, i) and rows[later].span.covers(points, i))
        }
      }
  }

  if analyze(recording, settings) returns found {
    (points, all) = (found.trace.points, spans.find(found.trace, found.queue))
    prove points[i].is_in_span == any turn in found.queue.turns {
      turn.opens < points[i].time and points[i - 1].time < turn.settled
    }

    spans.match_the_marks(all, found.trace, found.queue, i)

    // The spans meet only at readings.
    spans.share_nothing(all, found.trace, found.queue, i)
  }
}

// No bolus has a figure if the record is broken anywhere in its span.
pub proof fn no_figure_spans_a_break(recording: Recording, settings: Settings, i: Int) {
  spec readings = recording.weighings.readings

  require 0 < i < readings.size

  claim if analyze(recording, settings) returns found
      and breaks.is_broken(readings, i, found.limits) {
    every row in found.deliveries {
      if row.span.from < readings[i].time <= row.span.to { row.outcome is not :measured(_) }
    }
  }

  if analyze(recording, settings) returns found and breaks.is_broken(readings, i, found.limits) {
    prove found.trace.points[i].break_before is not none
    prove found.trace.points[i].time == readings[i].time
    prove found.trace.points[i - 1].time < readings[i].time
  }
}

// With Basal only, no reported window takes in any time in which a bolus was running or settling.
pub proof fn basal_only_has_no_bolus(
  recording: Recording,
  settings: Settings,
  minutes: Minutes,
  scale: Scale,
  side: Side,
) {
  claim if analyze(recording, settings) returns found
      and funnel.rung(found.trace, minutes, found.measure(scale, is_basal_only: true)) returns rung
      and rung.window(side) is some(window) {
    points = found.trace.points
    every turn in found.queue.turns {
      points[window.last].time <= turn.opens or turn.settled <= points[window.first].time
    }
  }

  if analyze(recording, settings) returns found
      and funnel.rung(found.trace, minutes, found.measure(scale, is_basal_only: true)) returns rung
      and rung.window(side) is some(window) {
    spans.stay_clear(found.trace, found.queue, window.first, window.last)
  }
}

// Without boluses there's no row, and nothing is added to the commanded dose or kept from a pulse.
pub proof fn no_bolus_changes_nothing(recording: Recording, settings: Settings) {
  require recording.boluses.is_empty()
  claim if analyze(recording, settings) returns found {
    found.deliveries.is_empty()
      and (every pulse in found.pulses { not pulse.slot.meets_span })
      and every point in found.trace.points {
        not point.is_in_span and point.commanded == recording.schedule.dose_by(point.time)
      }
  }

  if analyze(recording, settings) returns found {
    prove found.queue.turns.size == recording.boluses.size
    prove spans.find(found.trace, found.queue).is_empty()
    prove has_true_points(found, recording, settings)
    prove every i in 0..recording.weighings.readings.size {
      point = found.trace.points[i]
      not point.is_in_span and point.commanded == recording.schedule.dose_by(point.time)
    }

    prove every point in found.trace.points { not point.is_in_span }
    prove every pulse in found.pulses { slots.is_true(pulse.slot, found.trace.points) }
  }
}
