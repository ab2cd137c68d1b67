// When a record's drops land, which says when one that wasn't seen would have.
import ./analysis { Analysis }
import ./median
import ./pulses { Pulse, is_crowded, least_resolved }
import ./slots
import ./trace { Trace }
import ./units { Dose, Seconds, minute }

// A drop may take this long to show, on either side of its steepest rise.
const longest_drop: Seconds = 10

// Where the readings can't time a drop, it's taken to land within this time of the best guess.
const rough_reach = minute

// A rise has to be one part in this many of a pulse to show when its drop landed. Every slot has a
// steepest rise, and a smaller one may be only the evaporation that was added back.
const faintest_rise_parts = 10

// The drops usually land between the readings `from` and `to` seconds after they're due, and
// `stray` is as far from that as any was seen to. `is_slow` says that most take more than one
// reading to show.
pub data Habit { from: Seconds, to: Seconds, stray: Seconds = 0, is_slow: Bool = false }

// This is none if nothing in the record shows when its drops land.
pub fn of(found: Analysis) -> Habit? {
  seen = found.pulses.filter(it => it.verdict == :seen and it.burst() is none)
  if seen.is_empty() { of_steps(found) } else { of_seen(seen, found.trace) }
}

fn of_seen(seen: [Pulse], trace: Trace) -> Habit {
  (usual, in_view) = (usual_of(seen, trace), seen.filter(it => it.slot.is_whole))
  Habit {
    ..usual,
    stray: seen.map(it => (it.slot.steepest - it.due - usual.to).abs()).max() else 0,
    is_slow: 2 * in_view.count(it => shows_slowly(it, trace)) > in_view.size,
  }
}

// Weak drops still show when they land, and so do a coarse balance's steps, but not among noise.
fn of_steps(found: Analysis) -> Habit? {
  (trace, all) = (found.trace, found.pulses)
  steps = all.filter(it => faintest_rise_parts * steepest_rise(it, trace) >= it.size)
  without_noise = least_resolved(0, found.last_digit)
  is_noisy = all.any(it => without_noise <= it.size < it.resolution)
  if steps.is_empty() or is_noisy { none } else { usual_of(steps, trace) }
}

// A drop is taken to land after `from` and by `to`, and most likely to show at `usual`.
pub data Arrival { from: Seconds, usual: Seconds, to: Seconds }

// When a drop that the balance didn't show would have landed. That's always within its own slot.
pub fn expected_arrival(pulse: Pulse, habit: Habit?) -> Arrival {
  (earliest, usual, reach) = match habit {
    some(known) => (pulse.due + known.from, pulse.due + known.to, known.reach(pulse))
    none => (pulse.due, pulse.due, rough_reach)
  }

  slot = pulse.slot
  Arrival {
    from: max(earliest - reach, slot.opens_after()),
    usual,
    to: min(usual + reach, slot.to),
  }
}

// How far from the usual time this pulse's drop may have landed.
fn Habit.reach(self, pulse: Pulse) -> Seconds {
  reach = @stray + if @is_slow { longest_drop } else { 0 }
  if is_crowded(pulse.slot) { max(reach, rough_reach) } else { reach }
}

// When a drop that the balance did show was landing, if it's a slow one.
pub fn slow_arrival(pulse: Pulse, trace: Trace) -> Arrival {
  usual = pulse.slot.steepest
  Arrival { from: began(pulse, trace) - longest_drop, usual, to: usual + longest_drop }
}

fn usual_of(shown: [Pulse], trace: Trace) -> Habit {
  Habit {
    from: median.of(shown.map(it => began(it, trace) - it.due)),
    to: median.of(shown.map(it => it.slot.steepest - it.due)),
  }
}

fn steepest_rise(pulse: Pulse, trace: Trace) -> Dose {
  if pulse.slot.readings == 0 { return 0 }
  slots.rise(trace.points, trace.index_at(pulse.slot.steepest))
}

// The time of the reading before the pulse's steepest rise.
fn began(pulse: Pulse, trace: Trace) -> Seconds { trace.read_before(pulse.slot.steepest - 1) }

// Whether over 5% of its drop showed just before or after that rise.
fn shows_slowly(pulse: Pulse, trace: Trace) -> Bool {
  arrival = slow_arrival(pulse, trace)
  first = max(trace.index_at(arrival.from), pulse.slot.first)
  last = min(trace.index_at(trace.read_by(arrival.to)), pulse.slot.last)
  20 * steepest_rise(pulse, trace) < 19 * slots.gain(trace.points, first, last)
}
