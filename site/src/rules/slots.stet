// Each commanded pulse has a slot, which runs halfway to its neighbors. The slots cover the whole
// record and don't overlap, so no drop is counted twice, and a slow or late one is still counted.
import ./commands { Command }
import ./trace { Point, Trace, is_unbroken }
import ./units { Dose, Seconds }

// The noise is judged from the slot and this many more readings on each side.
const noise_margin = 10

// What the balance showed from the point `first` to the point `last`.
pub data Slot {
  first: Int,
  last: Int,
  gain: Dose,
  // The time of the reading that followed the steepest rise.
  steepest: Seconds,
  // Water only ever adds weight, so the largest fall nearby shows how far noise can move a reading.
  noise: Dose,
  // False if a break, or an end of the record, hides part of the slot.
  is_whole: Bool,
}

// The times that separate the slots, of which there's one more than there are pulses. `lag` is how
// long after its command a drop usually lands.
pub fn edges(commands: [Command], lag: Seconds, end: Seconds) -> List<Seconds> {
  claim result.size == commands.size + 1

  count = commands.size
  if count == 0 { return [0] }
  if count == 1 { return [0, max(commands[0].due * 3 / 2 + lag, end)] }
  (first, last) = (commands[0].due, commands[count - 1].due)
  opening = min(first - (commands[1].due - first) / 2 + lag, 0)
  closing = max(last + (last - commands[count - 2].due) / 2 + lag, end)
  List.filled_by(count + 1, i => {
    if i == 0 { return opening }
    if i == count { return closing }
    (commands[i - 1].due + commands[i].due) / 2 + lag
  })
}

pub fn observe(trace: Trace, from: Seconds, to: Seconds) -> Slot {
  require trace.points.size > 0
  claim is_true(result, trace.points)

  points = trace.points
  first = trace.index_at(from)
  last = max(trace.index_at(to), first)
  reach = if points[last].time < to { last + 1 } else { last }
  Slot {
    first,
    last,
    gain: gain(points, first, last),
    steepest: steepest(points, first, last),
    noise: largest_fall(
      points[max(first - noise_margin, 0)..min(last + noise_margin + 1, points.size)]
    ),
    is_whole: points[first].time <= from
      and reach < points.size
      and points[reach].run_start <= first,
  }
}

// A whole slot has no break in it, and its gain is the difference between its two ends.
pub spec fn is_true(slot: Slot, points: [Point]) -> Bool {
  0 <= slot.first <= slot.last < points.size
    and if slot.is_whole {
      is_unbroken(points, slot.first, slot.last)
        and slot.gain == points[slot.last].delivered - points[slot.first].delivered
    } else {
      true
    }
}

// What the balance gained just before this point. Nothing is known to have landed during a break.
fn rise(points: [Point], i: Int) -> Dose {
  if points[i].break_before is none { points[i].delivered - points[i - 1].delivered } else { 0 }
}

fn gain(points: [Point], first: Int, last: Int) -> Dose {
  require 0 <= first <= last < points.size
  claim if is_unbroken(points, first, last) {
    result == points[last].delivered - points[first].delivered
  }

  var total = 0
  for i in first..last { total += rise(points, i + 1) }

  total
}

fn steepest(points: [Point], first: Int, last: Int) -> Seconds {
  var best = last
  for i in first + 1..last {
    if rise(points, i) > rise(points, best) { best = i }
  }

  points[best].time
}

fn largest_fall(points: [Point]) -> Dose {
  var peak = 0, fall = 0
  for i, point in points {
    is_fresh = i == 0 or point.break_before is not none
    peak = if is_fresh { point.delivered } else { max(peak, point.delivered) }
    fall = max(fall, peak - point.delivered)
  }

  fall
}
