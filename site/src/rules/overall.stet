// The overall error. It leaves out each pulse and bolus of which a break may have hidden some. That
// one's water goes with its dose, so that it counts neither against the pump nor for it.
import ./analysis { Analysis }
import ./deliveries { Delivery }
import ./habits { Habit }
import ./pulses { Pulse }
import ./slots
import ./spans { BolusSpan }
import ./trace { Trace }
import ./units { Dose, Seconds, minute }
import ./windows

pub data Totals { delivered: Dose = 0, commanded: Dose = 0 }

fn Totals.add(edit self, other: Totals) {
  @delivered += other.delivered
  @commanded += other.commanded
}

// The error as a share, or none if nothing was commanded or the share is too large to mean
// anything.
pub fn Totals.error(self) -> Int? {
  share = F64(@delivered - @commanded) / F64(@commanded) * F64(windows.whole)
  share.round().to_int(low: -1 << 50, high: 1 << 50)
}

// The doses over the whole record, but for the pulses and boluses that a break may have hidden.
pub fn of(found: Analysis) -> Totals {
  (points, out) = (found.trace.points, left_out(found))
  commanded = points[points.size - 1].commanded - points[0].commanded - out.commanded

  // If every pulse was hidden, what's left is only the start of one that isn't due yet.
  is_empty = out.commanded > 0 and found.pulses.last() is some(last) and commanded < last.size
  if is_empty {
    Totals {}
  } else {
    Totals { delivered: weighed(found.trace) - out.delivered, commanded }
  }
}

// All that the balance gained, leaving out the jump across each break.
pub fn weighed(trace: Trace) -> Dose {
  claim result
    == slots.gained(trace.points, 0, trace.points.size - 1)
      + slots.gained_in_spans(trace.points, trace.points.size - 1)

  points = trace.points
  var total = 0
  for i in 1..points.size {
    if points[i].break_before is none { total += points[i].delivered - points[i - 1].delivered }
  }

  total
}

// The doses of the pulses and boluses that are left out, beside what the balance did show of them.
fn left_out(found: Analysis) -> Totals {
  if not found.trace.has_break(0, found.trace.duration()) { return Totals {} }
  var out = Totals {}, excused = List<BolusSpan>()
  for row in found.deliveries {
    if row.outcome is not :broken(_) { continue }
    (all, unseen) = contents(row, found)

    // A bolus that lacks far more than the breaks had time to hide still counts, apart from them.
    if all.commanded - all.delivered <= 2 * unseen.seconds * found.queue.speed / minute {
      out.add(all)
      excused.push(row.span)
    } else {
      out.commanded += unseen.commanded
    }
  }

  habit = habits.of(found)
  for pulse in found.pulses {
    if is_lost(pulse, habit, excused, found.trace) {
      out.add(Totals { delivered: pulse.slot.gain, commanded: pulse.size })
    }
  }

  out
}

// The time that breaks take out of a span, and what its boluses were to give then.
data Unseen { seconds: Seconds = 0, commanded: Int = 0 }

// A span's water, beside the dose of its boluses.
fn contents(row: Delivery, found: Analysis) -> (Totals, Unseen) {
  (trace, queue) = (found.trace, found.queue)
  var all = Totals {}, unseen = Unseen {}
  for i in trace.index_at(row.span.from)..trace.index_at(row.span.to) {
    (from, to) = (trace.points[i], trace.points[i + 1])
    dose = queue.commanded_by(to.time) - queue.commanded_by(from.time)
    all.commanded += dose
    if to.break_before is none {
      all.delivered += to.delivered - from.delivered
    } else {
      unseen.seconds += to.time - from.time
      unseen.commanded += dose
    }
  }

  (all, unseen)
}

// Whether a break came while the pulse's drop was landing. That goes by its time and not its
// weight, or the light ones alone would be left out. A burst always counts.
fn is_lost(pulse: Pulse, habit: Habit?, excused: [BolusSpan], trace: Trace) -> Bool {
  was_shown = pulse.size >= pulse.resolution and 2 * pulse.slot.gain >= pulse.size
  pulse.burst() is none
    and if was_shown {
      is_cut_in_two(pulse, habit, trace)
    } else {
      landed_unweighed(pulse, habit, excused, trace)
    }
}

// A break can take part of a drop that the balance showed only if drops show slowly. A slot that
// has its neighbors' drops too is kept, for their sake.
fn is_cut_in_two(pulse: Pulse, habit: Habit?, trace: Trace) -> Bool {
  is_alone = 2 * pulse.slot.gain < 3 * pulse.size
  if not (is_alone and habit is some(known) and known.is_slow) { return false }
  arrival = habits.slow_arrival(pulse, trace)
  trace.has_break(arrival.from, arrival.to)
}

// Whether a drop that wasn't shown would have landed in a break, or in the span of a bolus that's
// left out. One that lands in any other span is weighed there, unless it's due in the very break.
fn landed_unweighed(pulse: Pulse, habit: Habit?, excused: [BolusSpan], trace: Trace) -> Bool {
  arrival = habits.expected_arrival(pulse, habit)
  usual = arrival.usual
  is_in_span = pulse.is_hidden and trace.points[trace.index_at(trace.read_by(usual))].is_in_span
  (from, to) = if is_in_span { (usual - 1, usual) } else { (arrival.from, arrival.to) }
  trace.has_break(from, to) or overlaps(excused, arrival.from, arrival.to)
}

fn overlaps(spans: [BolusSpan], from: Seconds, to: Seconds) -> Bool {
  spans.get(spans.partition_point(it => it.to <= from)) is some(span) and span.from < to
}
