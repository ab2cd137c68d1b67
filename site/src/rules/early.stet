// Judges which boluses came before their logged times.
import ./analysis { Analysis }
import ./boluses { Timing, lead }
import ./deliveries { Delivery }
import ./pulses { Pulse, clearance, fewest_readings }
import ./slots { Slot }
import ./spans { BolusSpan }
import ./units { Dose, Seconds, minute }

// There's one for each bolus. Only the first in a row is judged, and one that's early stays so.
pub fn timings(found: Analysis) -> List<Timing> {
  var all = found.queue.turns.map(turn => turn.timing), surplus = 0, is_known = true
  for row in found.deliveries {
    before = minute_before(row, found)
    loose = loose_water(row.span, before, found)

    // Water in the last row's span can be this one's only as far as that row has more than its own,
    // if that's known. It joins the two rows, so it has to be half of what this one lacks.
    most = if is_known or shortage(row) <= 0 { surplus } else { max(surplus, lack(row)) }
    both = loose + min(water_in_spans(before, found), most)
    spare = if given(row) is none or lack(row) <= 2 * both { both } else { loose }
    if row.span.timing != :early { all[row.span.first] = timing_of(row, before, spare, found) }
    surplus = max(both - lack(row), 0)
    is_known = given(row) is not none and before.is_whole and (is_known or not before.meets_span)
  }

  // A row that an early one will join may have had its own lack made up by that one's water.
  for i in reverse 1..found.deliveries.size {
    (earlier, later) = (found.deliveries[i - 1].span, found.deliveries[i].span)
    is_joined = all[later.first] == :early and earliest(later, found) < earlier.to
    if is_joined { all[earlier.first] = :early }
  }

  all
}

// What the row's own span gave, if that could be measured.
fn given(row: Delivery) -> Dose? {
  if row.outcome is :measured(dose) | :unclear(dose) { dose } else { none }
}

fn lack(row: Delivery) -> Dose { row.span.dose - (given(row) else 0) }

// What it lacks beyond 1%, which is too little to cost a bolus its figure.
fn shortage(row: Delivery) -> Dose { lack(row) - row.span.dose / 100 }

// The part of the minute before a row's first bolus that isn't in its span.
fn minute_before(row: Delivery, found: Analysis) -> Slot {
  slots.observe(found.trace, min(earliest(row.span, found), row.span.from), row.span.from)
}

// When the row's first bolus would open if it were early.
fn earliest(span: BolusSpan, found: Analysis) -> Seconds {
  found.queue.turns[span.first].opens - if span.timing == :early { 0 } else { lead }
}

// `spare` is the water in that minute that nothing else explains.
fn timing_of(row: Delivery, before: Slot, spare: Dose, found: Analysis) -> Timing {
  is_short = given(row) is not none and shortage(row) > 0
  if is_clear(spare, before, found) {
    if spare < 2 * lack(row) and 2 * owed_in(before, found) < spare { return :early }
    if is_short { return :unclear }
  }

  if is_short and could_hide(row, before, found) { :early } else { :on_time }
}

// As for a burst, this takes half of the least that could be resolved.
fn is_clear(water: Dose, before: Slot, found: Analysis) -> Bool {
  2 * water >= clearance * max(before.fall, found.last_digit)
}

fn water_in_spans(before: Slot, found: Analysis) -> Dose {
  var total = 0
  for i in before.first..before.last {
    (from, to) = (found.trace.points[i], found.trace.points[i + 1])
    if to.is_in_span and to.break_before is none { total += to.delivered - from.delivered }
  }

  max(total, 0)
}

// What landed in that minute, and is in no span and no basal pulse.
fn loose_water(span: BolusSpan, before: Slot, found: Analysis) -> Dose {
  var total = before.gain
  for pulse in found.pulses[found.pulses.partition_point(it => it.slot.last <= before.first)..] {
    if pulse.slot.first >= before.last { break }
    if not pulse.is_hidden { total -= own_water(pulse, span, before, found) }
  }

  max(total, 0)
}

// How much of that minute's water is this pulse's. That's none if half of it landed at another
// time, or it should have landed in a span that's neither this row's nor in that minute.
fn own_water(pulse: Pulse, span: BolusSpan, before: Slot, found: Analysis) -> Dose {
  (first, last) = (max(pulse.slot.first, before.first), min(pulse.slot.last, before.last))
  part = slots.gain(found.trace.points, first, last)

  // With too few readings, a slot may have its neighbors' drops too.
  if pulse.slot.last - pulse.slot.first < fewest_readings {
    return min(part, pulse.slot.commanded + pulse.size)
  }

  if 2 * (pulse.slot.gain - part) >= pulse.size { return 0 }
  landing = found.trace.points[found.trace.index_at(pulse.due + found.lag)]
  if landing.is_in_span and not (before.from < landing.time <= span.to) { return 0 }

  // A pulse may be a tenth too large.
  if 10 * part <= 11 * pulse.size { part } else { pulse.size }
}

// What's owed by a stall that's under way in that minute, or being repaid then.
fn owed_in(before: Slot, found: Analysis) -> Dose {
  begun = found.episodes[..found.episodes.partition_point(it => it.start <= before.to)]
  if begun.last() is some(last) and last.end > before.from { last.owed() } else { 0 }
}

// Whether breaks in that minute, or the start of the record, could have hidden half of what a bolus
// lacks. A bolus comes in one go, so if the balance was dry between them and the span, it would
// have had to be all of it.
fn could_hide(row: Delivery, before: Slot, found: Analysis) -> Bool {
  points = found.trace.points
  var unseen = max(points[0].time - before.from, 0)
  for i in before.first + 1..before.last + 1 {
    if points[i].break_before is not none { unseen += points[i].time - points[i - 1].time }
  }

  resumed = max(points[before.last].run_start, before.first)
  since = slots.gain(points, resumed, before.last)
  was_dry = resumed < before.last and not is_clear(since, before, found)
  least = if was_dry { found.queue.turns[row.span.first].bolus.dose } else { 0 }
  2 * unseen * found.queue.speed / minute >= max(shortage(row), least)
}
