// What the overall error leaves out: each pulse and bolus of which a break may have hidden some.
// Its water goes with its dose, so that it counts neither against the pump nor for it.
import ./analysis { Analysis, Totals }
import ./deliveries { Delivery }
import ./pulses { Pulse }
import ./slots { Slot }
import ./spans { BolusSpan }
import ./trace { Trace }
import ./units { Seconds, minute }

// A drop may take this long to show, on either side of its steepest rise.
const longest_drop: Seconds = 10

// `delivered` is what the balance did show of them.
pub fn find(found: Analysis) -> Totals {
  var out = Totals {}, excused = List<BolusSpan>()
  for row in found.deliveries {
    if row.outcome is not :broken(_) { continue }
    (all, unseen) = contents(row, found)

    // A bolus that lacks far more than the breaks had time to hide still counts, apart from them.
    if all.commanded - all.delivered
        <= 2 * unseen.seconds * found.queue.speed / minute + row.hidden {
      out.add(all)
      excused.push(row.span)
    } else {
      out.commanded += unseen.commanded
    }
  }

  reach = reach_of(found)
  for pulse in found.pulses {
    if pulse.is_hidden and overlaps(excused, pulse.slot) {
      // Its dose has gone with its bolus's.
      out.delivered += pulse.slot.gain
    } else if is_cut(pulse, reach, found) {
      out.add(Totals { delivered: pulse.slot.gain, commanded: pulse.size })
    }
  }

  out
}

// The time that breaks take out of a span, and what its boluses were to give then.
data Unseen { seconds: Seconds = 0, commanded: Int = 0 }

// A span's water, beside the dose of its boluses and hidden pulses.
fn contents(row: Delivery, found: Analysis) -> (Totals, Unseen) {
  (trace, queue) = (found.trace, found.queue)
  var all = Totals { commanded: row.hidden }, unseen = Unseen {}
  for i in trace.index_at(row.span.from)..trace.index_at(row.span.to) {
    (from, to) = (trace.points[i], trace.points[i + 1])
    dose = queue.commanded_by(to.time) - queue.commanded_by(from.time)
    all.commanded += dose
    if to.break_before is none {
      all.delivered += to.delivered - from.delivered
    } else {
      unseen.seconds += to.time - from.time
      unseen.commanded += dose
    }
  }

  (all, unseen)
}

fn overlaps(spans: [BolusSpan], slot: Slot) -> Bool {
  spans.get(spans.partition_point(it => it.to <= slot.opens_after())) is some(span)
    and span.from < slot.to
}

// How far from its usual time a drop may land, which is a minute, or as far as any was seen to.
fn reach_of(found: Analysis) -> Seconds {
  seen = found.pulses.filter(it => it.verdict == :seen and it.burst() is none)
  max(seen.map(it => (it.slot.steepest - it.due - found.lag).abs()).max() else 0, minute)
}

// Whether a break comes just when the pulse's drop did, or when it should have, and the balance
// didn't show all of it.
fn is_cut(pulse: Pulse, reach: Seconds, found: Analysis) -> Bool {
  (slot, trace, usual) = (pulse.slot, found.trace, pulse.due + found.lag)
  if not is_broken(trace, slot.opens_after(), slot.to) or pulse.burst() is not none { return false }

  // A pulse that's taken to have landed in a span is weighed there, unless it's due in the break.
  if pulse.is_hidden and trace.points[trace.index_at(trace.read_by(usual))].is_in_span {
    return is_broken(trace, usual - 1, usual)
  }

  // A gain that's lost in the noise says nothing of whether the drop was shown.
  is_faint = pulse.size < pulse.resolution
  if is_faint or 2 * slot.gain < pulse.size {
    return is_broken(trace, max(usual - reach, slot.opens_after()), min(usual + reach, slot.to))
  }

  began = trace.read_before(slot.steepest - 1)
  20 * slot.gain < 19 * pulse.size
    and is_broken(trace, began - longest_drop, slot.steepest + longest_drop)
}

// Whether any of the time between these two is in a break.
fn is_broken(trace: Trace, from: Seconds, to: Seconds) -> Bool {
  trace.points[trace.index_at(trace.read_by(to))].run_start > trace.index_at(from)
}
