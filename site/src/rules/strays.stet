// Water that lands in a long stop, where no pulse has a slot.
import ./pulses { Pulse, Search, are_apart, least_resolved }
import ./slots { Slot }
import ./trace { Point, Trace }
import ./units { Dose }

// A burst that's all of what its slot gained. `size` is that of the next pulse, or of the last.
pub data Stray { slot: Slot, size: Dose }

pub fn find(trace: Trace, search: Search, last_digit: Dose) -> List<Stray> {
  require trace.points.size > 0
  proved require are_apart(search.pulses, trace.points)
  claim are_true(result, search.pulses, trace.points, last_digit)

  pulses = search.pulses
  var strays = List<Stray>()
  if pulses.is_empty() { return strays }
  for i in 0..=pulses.size {
    invariant every stray in strays {
      i > pulses.size or (i > 0 and stray.slot.last <= pulses[i - 1].slot.last)
    }

    first = if i == 0 { trace.index_at(search.from) } else { pulses[i - 1].slot.last }
    last = if i == pulses.size { trace.index_at(search.to) } else { pulses[i].slot.first }
    if first < last {
      strays.append(between(trace, first, last, pulses[min(i, pulses.size - 1)].size, last_digit))
    }
  }

  strays
}

// Whether each is a burst that the balance showed, and shares no water with another or a pulse.
pub spec fn are_true(strays: [Stray], pulses: [Pulse], points: [Point], last_digit: Dose) -> Bool {
  are_bursts(strays, points, last_digit) and every stray in strays {
    (any pulse in pulses { pulse.size == stray.size }) and every pulse in pulses {
      pulse.slot.last <= stray.slot.first or stray.slot.last <= pulse.slot.first
    }
  }
}

spec fn are_bursts(strays: [Stray], points: [Point], last_digit: Dose) -> Bool {
  (every stray in strays {
    slots.is_true(stray.slot, points)
      and 2 * stray.slot.gain >= max(stray.size, 3 * max(stray.slot.fall, last_digit))
  }) and every i in 1..strays.size { strays[i - 1].slot.last <= strays[i].slot.first }
}

// The stretch is cut just before each separate drop but the first, so that each has its own time.
fn between(trace: Trace, first: Int, last: Int, size: Dose, last_digit: Dose) -> List<Stray> {
  require 0 <= first < last < trace.points.size
  claim are_bursts(result, trace.points, last_digit)
  claim every stray in result {
    first <= stray.slot.first and stray.slot.last <= last and stray.size == size
  }

  points = trace.points
  whole = slots.observe(trace, points[first].time, points[last].time)
  least = least_burst(whole, size, last_digit)
  var strays = List<Stray>(), start = first, has_drop = false
  for i in first + 1..=last {
    invariant first <= start < i and are_bursts(strays, points, last_digit)
    invariant every stray in strays {
      first <= stray.slot.first and stray.slot.last <= start and stray.size == size
    }

    has_drop = has_drop or 2 * slots.rise(points, i) >= least
    is_end =
      i == last or (has_drop and 2 * slots.rise(points, i) < least <= 2 * slots.rise(points, i + 1))
    if not is_end { continue }
    slot = slots.observe(trace, points[start].time, points[i].time)
    if 2 * slot.gain >= least_burst(slot, size, last_digit) { strays.push(Stray { slot, size }) }
    start = i
  }

  strays
}

// Twice the least that counts, which is half a pulse, and half of what could be resolved.
fn least_burst(slot: Slot, size: Dose, last_digit: Dose) -> Dose {
  max(size, least_resolved(slot.fall, last_digit))
}
