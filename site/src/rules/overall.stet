// The overall error. It leaves out each pulse and bolus of which a break may have hidden some. That
// one's water goes with its dose, so that it counts neither against the pump nor for it.
import ./analysis { Analysis }
import ./deliveries { Delivery }
import ./median
import ./pulses { Pulse, clearance, is_crowded }
import ./slots
import ./spans { BolusSpan }
import ./trace { Trace }
import ./units { Dose, Seconds, minute }
import ./windows

// A drop may take this long to show, on either side of its steepest rise.
const longest_drop: Seconds = 10

pub data Totals { delivered: Dose = 0, commanded: Dose = 0 }

fn Totals.add(edit self, other: Totals) {
  @delivered += other.delivered
  @commanded += other.commanded
}

// The error as a share, or none if nothing was commanded or the share is too large to mean
// anything.
pub fn Totals.error(self) -> Int? {
  share = F64(@delivered - @commanded) / F64(@commanded) * F64(windows.whole)
  share.round().to_int(low: -1 << 50, high: 1 << 50)
}

// The doses over the whole record, but for the pulses and boluses that a break may have hidden.
pub fn of(found: Analysis) -> Totals {
  (points, out) = (found.trace.points, left_out(found))
  commanded = points[points.size - 1].commanded - points[0].commanded - out.commanded

  // If every pulse was hidden, what's left is only the start of one that isn't due yet.
  is_empty = out.commanded > 0 and found.pulses.last() is some(last) and commanded < last.size
  if is_empty {
    Totals {}
  } else {
    Totals { delivered: weighed(found.trace) - out.delivered, commanded }
  }
}

// All that the balance gained, leaving out the jump across each break.
pub fn weighed(trace: Trace) -> Dose {
  claim result
    == slots.gained(trace.points, 0, trace.points.size - 1)
      + slots.gained_in_spans(trace.points, trace.points.size - 1)

  points = trace.points
  var total = 0
  for i in 1..points.size {
    if points[i].break_before is none { total += points[i].delivered - points[i - 1].delivered }
  }

  total
}

// The doses of the pulses and boluses that are left out, beside what the balance did show of them.
fn left_out(found: Analysis) -> Totals {
  if found.trace.points[found.trace.points.size - 1].run_start == 0 { return Totals {} }
  var out = Totals {}, excused = List<BolusSpan>()
  for row in found.deliveries {
    if row.outcome is not :broken(_) { continue }
    (all, unseen) = contents(row, found)

    // A bolus that lacks far more than the breaks had time to hide still counts, apart from them.
    if all.commanded - all.delivered <= 2 * unseen.seconds * found.queue.speed / minute {
      out.add(all)
      excused.push(row.span)
    } else {
      out.commanded += unseen.commanded
    }
  }

  habit = habit_of(found)
  for pulse in found.pulses {
    if is_lost(pulse, habit, excused, found.trace) {
      out.add(Totals { delivered: pulse.slot.gain, commanded: pulse.size })
    }
  }

  out
}

// The time that breaks take out of a span, and what its boluses were to give then.
data Unseen { seconds: Seconds = 0, commanded: Int = 0 }

// A span's water, beside the dose of its boluses.
fn contents(row: Delivery, found: Analysis) -> (Totals, Unseen) {
  (trace, queue) = (found.trace, found.queue)
  var all = Totals {}, unseen = Unseen {}
  for i in trace.index_at(row.span.from)..trace.index_at(row.span.to) {
    (from, to) = (trace.points[i], trace.points[i + 1])
    dose = queue.commanded_by(to.time) - queue.commanded_by(from.time)
    all.commanded += dose
    if to.break_before is none {
      all.delivered += to.delivered - from.delivered
    } else {
      unseen.seconds += to.time - from.time
      unseen.commanded += dose
    }
  }

  (all, unseen)
}

// How this record's drops land. They usually do between the readings `from` and `to` seconds after
// they're due, and `stray` is as far from that as any was seen to. `is_slow` says that they take
// more than one reading to show.
data Habit { from: Seconds = 0, to: Seconds = 0, stray: Seconds = 0, is_slow: Bool = false }

fn habit_of(found: Analysis) -> Habit {
  (trace, all) = (found.trace, found.pulses)
  seen = all.filter(it => it.verdict == :seen and it.burst() is none)
  if seen.is_empty() {
    // Weak drops still show when they land, and so do a coarse balance's steps, but not among
    // noise.
    steps = all.filter(it => 10 * steepest_rise(it, trace) >= it.size)
    is_noisy = all.any(it => clearance * found.last_digit <= it.size < it.resolution)
    return if steps.is_empty() or is_noisy {
      Habit { stray: minute }
    } else {
      usual_of(steps, trace)
    }
  }

  (usual, in_view) = (usual_of(seen, trace), seen.filter(it => it.slot.is_whole))
  Habit {
    ..usual,
    stray: seen.map(it => (it.slot.steepest - it.due - usual.to).abs()).max() else 0,
    is_slow: 2 * in_view.count(it => shows_slowly(it, trace)) > in_view.size,
  }
}

fn usual_of(shown: [Pulse], trace: Trace) -> Habit {
  Habit {
    from: median.of(shown.map(it => began(it, trace) - it.due)),
    to: median.of(shown.map(it => it.slot.steepest - it.due)),
  }
}

fn steepest_rise(pulse: Pulse, trace: Trace) -> Dose {
  if pulse.slot.readings == 0 { return 0 }
  slots.rise(trace.points, trace.index_at(pulse.slot.steepest))
}

// The time of the reading before the pulse's steepest rise.
fn began(pulse: Pulse, trace: Trace) -> Seconds { trace.read_before(pulse.slot.steepest - 1) }

// Whether over 5% of its drop showed just before or after that rise.
fn shows_slowly(pulse: Pulse, trace: Trace) -> Bool {
  first = max(trace.index_at(began(pulse, trace) - longest_drop), pulse.slot.first)
  last = min(trace.index_at(trace.read_by(pulse.slot.steepest + longest_drop)), pulse.slot.last)
  20 * steepest_rise(pulse, trace) < 19 * slots.gain(trace.points, first, last)
}

// Whether the pulse's drop was landing during a break, or in the span of a bolus that's left out.
// That goes by its time and not its weight, or the light ones alone would be left out.
fn is_lost(pulse: Pulse, habit: Habit, excused: [BolusSpan], trace: Trace) -> Bool {
  slot = pulse.slot
  if pulse.burst() is not none { return false }
  margin = if habit.is_slow { longest_drop } else { 0 }

  // The balance showed this one land, so a break can only have cut a slow drop in two. A slot that
  // has its neighbors' drops too is kept, for their sake.
  if pulse.size >= pulse.resolution and 2 * slot.gain >= pulse.size {
    return habit.is_slow
      and 2 * slot.gain < 3 * pulse.size
      and is_broken(trace, began(pulse, trace) - margin, slot.steepest + margin)
  }

  // Any other landed when they usually do. With too few readings, that's only a rough guide.
  reach = max(habit.stray + margin, if is_crowded(slot) { minute } else { 0 })
  usual = pulse.due + habit.to
  (from, to) =
    (max(pulse.due + habit.from - reach, slot.opens_after()), min(usual + reach, slot.to))
  if overlaps(excused, from, to) { return true }

  // A pulse that's taken to have landed in a span is weighed there, unless it's due in the break.
  if pulse.is_hidden and trace.points[trace.index_at(trace.read_by(usual))].is_in_span {
    return is_broken(trace, usual - 1, usual)
  }

  is_broken(trace, from, to)
}

fn overlaps(spans: [BolusSpan], from: Seconds, to: Seconds) -> Bool {
  spans.get(spans.partition_point(it => it.to <= from)) is some(span) and span.from < to
}

// Whether any of the time between these two is in a break.
fn is_broken(trace: Trace, from: Seconds, to: Seconds) -> Bool {
  trace.points[trace.index_at(trace.read_by(to))].run_start > trace.index_at(from)
}
