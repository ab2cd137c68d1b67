// Each commanded pulse has a slot, which runs halfway to its neighbors. The slots leave no
// gaps but in a long stop, and don't overlap, so no drop is counted twice, and a slow or late one
// is still counted.
import ./commands { Command, Neighbors, are_between, are_in_order }
import ./trace { Point, Trace, is_index_at, is_unbroken }
import ./units { Dose, Seconds }

// The noise is judged from the slot and this many more readings on each side.
const noise_margin = 10

// What the balance showed from the point `first` to the point `last`, which are the last readings
// by the times `from` and `to`. Its gain, its rises, its readings and its commanded dose all leave
// out any part that's in a bolus's span.
pub data Slot {
  from: Seconds,
  to: Seconds,
  first: Int,
  last: Int,
  readings: Int,
  gain: Dose,
  // The dose that was commanded between those two readings.
  commanded: Dose,
  // The time of the reading that followed the steepest rise.
  steepest: Seconds,
  // The largest fall in or near the slot, and the largest rise within it.
  fall: Dose,
  rise: Dose,
  // False if a break, or an end of the record, hides part of the slot.
  is_whole: Bool,
  meets_span: Bool,
}

pub type Way = up | up_outside_spans | down

// The times that separate the slots, of which there's one more than there are pulses. `lag` is how
// long after its command a drop usually lands.
pub fn edges(commands: [Command], outside: Neighbors, lag: Seconds, end: Seconds) -> List<Seconds> {
  proved require are_in_order(commands) and are_between(commands, outside) and end >= 0
  claim result.size == commands.size + 1
  claim every i, time in result { time == edge(commands, outside, i, lag, end) }

  // Whatever the lag is, the edges are in order, and take in all of the record but what belongs to
  // a pulse outside it.
  claim every later in 0..result.size {
    every earlier in 0..later { result[earlier] <= result[later] }
  }

  claim commands.is_empty() or outside.before is not none or result[0] <= 0
  claim commands.is_empty() or outside.after is not none or result[commands.size] >= end

  count = commands.size
  if count == 0 { return [0] }
  (first, last) = (commands[0].due, commands[count - 1].due)
  var opening = 0, closing = max(last * 3 / 2, end), shift = 0
  if count > 1 {
    shift = lag
    opening = min(first - (commands[1].due - first) / 2 + lag, 0)
    closing = max(last + (last - commands[count - 2].due) / 2 + lag, end)
  }

  if outside.before is some(due) { opening = max(opening, (due + first) / 2 + shift) }
  if outside.after is some(due) { closing = min(closing, (last + due) / 2 + shift) }
  List.filled_by(count + 1, i => {
    if i == 0 { return opening }
    if i == count { return closing }
    (commands[i - 1].due + commands[i].due) / 2 + lag
  })
}

// Where slot `i` begins, and the one before it ends. The two outer slots reach as far out as they
// do in, or to the end of the record if that's further, but never over halfway to a pulse outside
// it. A lone pulse shows no lag.
pub spec fn edge(
  commands: [Command],
  outside: Neighbors,
  i: Int,
  lag: Seconds,
  end: Seconds,
) -> Seconds {
  count = commands.size
  if 0 < i < count { return (commands[i - 1].due + commands[i].due) / 2 + lag }
  if count == 0 { return 0 }
  shift = if count == 1 { 0 } else { lag }
  if i == 0 {
    first = commands[0].due
    widest = if count == 1 { 0 } else { min(first - (commands[1].due - first) / 2 + lag, 0) }
    before = outside.before else return widest
    return max(widest, (before + first) / 2 + shift)
  }

  last = commands[count - 1].due
  reach = if count == 1 { last * 3 / 2 } else { last + (last - commands[count - 2].due) / 2 + lag }
  after = outside.after else return max(reach, end)
  min(max(reach, end), (last + after) / 2 + shift)
}

pub fn observe(trace: Trace, from: Seconds, to: Seconds) -> Slot {
  require trace.points.size > 0 and from <= to
  claim result.from == from and result.to == to and is_true(result, trace.points)

  // A whole slot has no break in it, and with no span its gain is the difference between its ends.
  claim if result.is_whole {
    is_unbroken(trace.points, result.first, result.last) and result.gain <= result.rise
  }

  claim if result.is_whole and not result.meets_span {
    result.gain == trace.points[result.last].delivered - trace.points[result.first].delivered
  }

  points = trace.points
  first = trace.index_at(from)
  last = trace.index_at(to)
  reach = if points[last].time < to { last + 1 } else { last }
  (before, after) = (max(first - noise_margin, 0), min(last + noise_margin, points.size - 1))
  opening = if from < to { first } else { trace.index_at(to - 1) }
  Slot {
    from,
    to,
    first,
    last,
    readings: points[first + 1..last + 1].count(point => not point.is_in_span),
    gain: gain(points, first, last),
    commanded: basal_dose(points, first, last),
    steepest: steepest(points, first, last),
    fall: largest_move(:down, points, before, after),
    rise: largest_move(:up_outside_spans, points, first, last),
    is_whole: points[first].time <= from
      and reach < points.size
      and points[reach].run_start <= first,
    meets_span: points[opening + 1..min(reach + 1, points.size)].any(point => point.is_in_span),
  }
}

// Whether all that the slot says is what the balance showed between its two times.
pub spec fn is_true(slot: Slot, points: [Point]) -> Bool {
  (from, to, first, last) = (slot.from, slot.to, slot.first, slot.last)
  0 <= first <= last < points.size
    and is_index_at(first, points, from)
    and is_index_at(last, points, to)
    and slot.is_whole == is_in_view(points, from, to)
    and slot.meets_span == meets_a_span(points, slot.opens_after(), to)
    and slot.readings == points[first + 1..last + 1].count(point => not point.is_in_span)
    and slot.gain == gained(points, first, last)
    and slot.commanded == commanded_outside_spans(points, first, last)
    and is_steepest(slot.steepest, points, first, last)
    and is_largest(slot.fall, :down, points, max(first - 10, 0), min(last + 10, points.size - 1))
    and is_largest(slot.rise, :up_outside_spans, points, first, last)
}

// Pulses that are due in the same second can leave a slot no time at all, so it's given that second
// to say whether it overlaps a span.
pub fn Slot.opens_after(self) -> Seconds { min(@from, @to - 1) }

spec fn meets_a_span(points: [Point], from: Seconds, to: Seconds) -> Bool {
  any i in 1..points.size {
    points[i].is_in_span and from < points[i].time and points[i - 1].time < to
  }
}

// Whether the slot's gain could include water that landed before this time.
pub fn Slot.reaches_before(self, time: Seconds, points: [Point]) -> Bool {
  claim result == not is_all_after(self, time, points)

  for i in @first..@last {
    if points[i].time < time and counts(points[i + 1]) { return true }
  }

  false
}

// Whether each rise that the slot counts is from a reading at or after this time.
pub spec fn is_all_after(slot: Slot, time: Seconds, points: [Point]) -> Bool {
  every i in max(slot.first, 0)..min(slot.last, points.size - 1) {
    points[i].time >= time or points[i + 1].break_before is not none or points[i + 1].is_in_span
  }
}

// Whether the record covers all of this time, and no break could have come within it.
pub spec fn is_in_view(points: [Point], from: Seconds, to: Seconds) -> Bool {
  points.size > 0
    and points[0].time <= from
    and to <= points[points.size - 1].time
    and every i in 1..points.size {
      if from < points[i].time and points[i - 1].time < to { points[i].break_before is none }
    }
}

// What landed from the point `first` to the point `last`. The jump across a break isn't counted,
// and nor is the water in a span.
pub spec fn gained(points: [Point], first: Int, last: Int) -> Dose {
  decreases last - first

  if last <= first {
    0
  } else {
    gained(points, first, last - 1) + landed_before(points, last)
  }
}

pub proof fn gains_join(points: [Point], first: Int, middle: Int, last: Int) {
  require first <= middle <= last
  claim gained(points, first, middle) + gained(points, middle, last) == gained(points, first, last)
}

// What landed in the boluses' spans up to the point `last`, which is what `gained` leaves out.
pub spec fn gained_in_spans(points: [Point], last: Int) -> Dose {
  if not (0 < last < points.size) { return 0 }
  is_counted = points[last].is_in_span and points[last].break_before is none
  gained_in_spans(points, last - 1)
    + if is_counted { points[last].delivered - points[last - 1].delivered } else { 0 }
}

spec fn landed_before(points: [Point], i: Int) -> Dose {
  if not (0 < i < points.size) or points[i].break_before is not none or points[i].is_in_span {
    return 0
  }

  points[i].delivered - points[i - 1].delivered
}

spec fn commanded_outside_spans(points: [Point], first: Int, last: Int) -> Dose {
  decreases last - first

  if not (0 <= first < last < points.size) { return 0 }
  commanded_outside_spans(points, first, last - 1)
    + if points[last].is_in_span { 0 } else { points[last].commanded - points[last - 1].commanded }
}

spec fn is_steepest(time: Seconds, points: [Point], first: Int, last: Int) -> Bool {
  if not (0 <= first <= last < points.size) { return false }
  if first == last { return time == points[last].time }
  any best in first + 1..last + 1 {
    points[best].time == time
      and every i in first + 1..last + 1 { landed_before(points, i) <= landed_before(points, best) }
  }
}

// Whether the dose moved this way by just this much from one of these points to a later one, and
// never by more. A move across a break doesn't count.
spec fn is_largest(move: Dose, way: Way, points: [Point], first: Int, last: Int) -> Bool {
  0 <= first <= last < points.size
    and (any to in first..last + 1 {
      any from in first..to + 1 {
        is_unbroken(points, from, to) and moved(way, points, from, to) == move
      }
    })
    and every to in first..last + 1 {
      every from in first..to + 1 {
        if is_unbroken(points, from, to) { moved(way, points, from, to) <= move }
      }
    }
}

spec fn moved(way: Way, points: [Point], from: Int, to: Int) -> Dose {
  if not (0 <= from <= to < points.size) { return 0 }
  match way {
    :up => points[to].delivered - points[from].delivered
    :up_outside_spans => gained(points, from, to)
    :down => points[from].delivered - points[to].delivered
  }
}

// Nothing is known to have landed during a break, and what lands in a span is the bolus's.
fn counts(point: Point) -> Bool { point.break_before is none and not point.is_in_span }

// What the balance gained just before this point, if that counts.
pub fn rise(points: [Point], i: Int) -> Dose {
  if counts(points[i]) { points[i].delivered - points[i - 1].delivered } else { 0 }
}

pub fn gain(points: [Point], first: Int, last: Int) -> Dose {
  require 0 <= first <= last < points.size
  claim result == gained(points, first, last)
  claim if every i in first + 1..last + 1 { counts(points[i]) } {
    result == points[last].delivered - points[first].delivered
  }

  var total = 0
  for i in first..last { total += rise(points, i + 1) }

  total
}

fn basal_dose(points: [Point], first: Int, last: Int) -> Dose {
  require 0 <= first <= last < points.size
  claim result == commanded_outside_spans(points, first, last)

  var total = 0
  for i in first..last {
    if not points[i + 1].is_in_span { total += points[i + 1].commanded - points[i].commanded }
  }

  total
}

fn steepest(points: [Point], first: Int, last: Int) -> Seconds {
  require 0 <= first <= last < points.size
  claim is_steepest(result, points, first, last)

  var best = last
  for i in first + 1..last {
    invariant (best == last or first < best < last)
      and landed_before(points, last) <= landed_before(points, best)
    invariant every other in first + 1..i {
      landed_before(points, other) <= landed_before(points, best)
    }

    if rise(points, i) > rise(points, best) { best = i }
  }

  points[best].time
}

pub fn largest_move(way: Way, points: [Point], first: Int, last: Int) -> Dose {
  require 0 <= first <= last < points.size
  claim is_largest(result, way, points, first, last)

  var move = 0, largest = 0
  for i in first + 1..last + 1 {
    // `largest` is the answer for the points that have been passed.
    invariant is_largest(largest, way, points, first, i - 1)

    // Of the points since the last break, `move` is the largest move from any to the latest.
    invariant any from in first..i {
      is_unbroken(points, from, i - 1) and moved(way, points, from, i - 1) == move
    }

    invariant every from in first..i {
      if is_unbroken(points, from, i - 1) { moved(way, points, from, i - 1) <= move }
    }

    change = points[i].delivered - points[i - 1].delivered
    move += match way {
      :up => change
      :up_outside_spans => rise(points, i)
      :down => -change
    }

    if points[i].break_before is not none or move < 0 { move = 0 }
    largest = max(largest, move)
  }

  largest
}
