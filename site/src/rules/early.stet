// Judges which boluses came before their logged times.
import ./analysis { Analysis }
import ./boluses { Timing, lead }
import ./commands { Pulsing }
import ./deliveries { Delivery }
import ./pulses { Pulse, clearance, fewest_readings }
import ./slots { Slot }
import ./spans { BolusSpan }
import ./trace { Point }
import ./units { Dose, Seconds }

// There's one for each bolus. Only the first in a row is judged, and one that's early stays so.
pub fn timings(found: Analysis, pulsing: Pulsing) -> List<Timing> {
  var all = found.queue.turns.map(turn => turn.timing), surplus = 0, is_known = true
  var is_costly = List<Bool>(), has_spare = List<Bool>()
  for i, row in found.deliveries {
    before = minute_before(row, found)
    loose = loose_water(row.span, before, found)

    // Beside a break, or a row with no figure, beginning a minute sooner can cost a row its figure.
    // So there it takes clearly more water than was due, and not just drops that are heavy or slow.
    is_cut = given(row) is none or not before.is_whole
    is_costly.push(is_cut or (not is_known and before.meets_span))
    due = if is_costly[i] { due_in_spans(before, found) } else { 0 }

    // Water in the last row's span can be this one's only as far as that row has more than its own,
    // if that's known. It joins the two rows, so it has to be half of what this one lacks, unless
    // a break may have hidden the rest.
    most = if is_known or shortage(row) <= 0 { surplus } else { max(surplus, lack(row)) }
    both = loose + (water_in_spans(before, found) - due).clamp(0, most)
    spare = if is_cut or lack(row) <= 2 * both { both } else { loose }
    has_spare.push(spare >= least_spare(before, found, pulsing) and is_clear(spare, before, found))

    // A break is no reason in itself to doubt a bolus, or only the short ones would be doubted.
    if row.span.timing != :early {
      is_doubted = if is_costly[i] { has_spare[i] } else { is_clear(spare, before, found) }
      all[row.span.first] = if is_doubted { timing_of(row, before, spare, found) } else { :on_time }
    }

    surplus = max(both - lack(row), 0)
    is_known = not is_cut and (is_known or not before.meets_span)
  }

  // A row that an early one will join may have had its own lack made up by that one's water. Where
  // it's costly to assume so, that takes spare water of its own.
  for i in reverse 1..found.deliveries.size {
    (earlier, later) = (found.deliveries[i - 1].span, found.deliveries[i].span)
    is_joined = all[later.first] == :early and earliest(later, found) < earlier.to
    is_safe = has_spare[i - 1] or not (is_costly[i - 1] or is_costly[i])
    if is_joined and is_safe { all[earlier.first] = :early }
  }

  all
}

// What the row's own span gave, if that could be measured.
fn given(row: Delivery) -> Dose? {
  if row.outcome is :measured(dose) | :unclear(dose) { dose } else { none }
}

fn lack(row: Delivery) -> Dose { row.span.dose - (given(row) else 0) }

// What it lacks beyond 1%, which is too little to cost a bolus its figure.
fn shortage(row: Delivery) -> Dose { lack(row) - row.span.dose / 100 }

// The part of the minute before a row's first bolus that isn't in its span.
fn minute_before(row: Delivery, found: Analysis) -> Slot {
  slots.observe(found.trace, min(earliest(row.span, found), row.span.from), row.span.from)
}

// When the row's first bolus would open if it were early.
fn earliest(span: BolusSpan, found: Analysis) -> Seconds {
  found.queue.turns[span.first].opens - if span.timing == :early { 0 } else { lead }
}

// `spare` is the water in that minute that nothing else explains. A break there is no reason in
// itself to doubt a bolus, since only the short ones would be doubted.
fn timing_of(row: Delivery, before: Slot, spare: Dose, found: Analysis) -> Timing {
  if spare < 2 * lack(row) and 2 * owed_in(before, found) < spare { return :early }
  if given(row) is not none and shortage(row) > 0 { :unclear } else { :on_time }
}

// As for a burst, this takes half of the least that could be resolved.
fn is_clear(water: Dose, before: Slot, found: Analysis) -> Bool {
  2 * water >= clearance * max(before.fall, found.last_digit)
}

fn water_in_spans(before: Slot, found: Analysis) -> Dose {
  var total = 0
  for i in before.first..before.last {
    (from, to) = (found.trace.points[i], found.trace.points[i + 1])
    if to.is_in_span and to.break_before is none { total += to.delivered - from.delivered }
  }

  total
}

// The hidden pulses that should have landed in that minute, and what the boluses gave so shortly
// before it that it may have landed then.
fn due_in_spans(before: Slot, found: Analysis) -> Dose {
  hidden = pulses_in(before, found)
    .filter(it => it.is_hidden and before.from < landing_of(it, found).time <= before.to)
  boluses = found.queue.commanded_by(before.to) - found.queue.commanded_by(before.from - lead)
  hidden.sum(it => it.size) + boluses
}

// Half a pulse, or half of what the basal was to give in that minute if that's more.
fn least_spare(before: Slot, found: Analysis, pulsing: Pulsing) -> Dose {
  size = match pulsing {
    :fixed_size(fixed) => fixed
    :fixed_interval(_) => pulses_in(before, found).map(it => it.size).max() else 0
  }

  basal = found.schedule.commanded_by(before.to) - found.schedule.commanded_by(before.to - lead)

  // A pulse that's due just before the record isn't listed, but its drop isn't spare.
  has_unlisted =
    found.timetable.outside.before is some(due) and due + found.lag > max(before.from, 0)
  max(size, basal) / 2 + if has_unlisted { size } else { 0 }
}

// The pulses whose slots overlap that minute.
fn pulses_in(before: Slot, found: Analysis) -> [Pulse] {
  rest = found.pulses[found.pulses.partition_point(it => it.slot.last <= before.first)..]
  rest[..rest.partition_point(it => it.slot.first < before.last)]
}

// What landed in that minute, and is in no span and no basal pulse.
fn loose_water(span: BolusSpan, before: Slot, found: Analysis) -> Dose {
  var total = before.gain
  for pulse in pulses_in(before, found) {
    if not pulse.is_hidden { total -= own_water(pulse, span, before, found) }
  }

  max(total, 0)
}

// How much of that minute's water is this pulse's. That's none if half of it landed at another
// time, or it should have landed in a span that's neither this row's nor in that minute.
fn own_water(pulse: Pulse, span: BolusSpan, before: Slot, found: Analysis) -> Dose {
  (first, last) = (max(pulse.slot.first, before.first), min(pulse.slot.last, before.last))
  part = slots.gain(found.trace.points, first, last)

  // With too few readings, a slot may have its neighbors' drops too.
  if pulse.slot.last - pulse.slot.first < fewest_readings {
    return min(part, pulse.slot.commanded + pulse.size)
  }

  if 2 * (pulse.slot.gain - part) >= pulse.size { return 0 }
  landing = landing_of(pulse, found)
  if landing.is_in_span and not (before.from < landing.time <= span.to) { return 0 }

  // A pulse may be a tenth too large.
  if 10 * part <= 11 * pulse.size { part } else { pulse.size }
}

// The reading that should have shown a pulse's drop. The lag is known only to within a reading, so
// it's the one by the usual time if that rose, and otherwise the next.
fn landing_of(pulse: Pulse, found: Analysis) -> Point {
  (trace, usual) = (found.trace, pulse.due + found.lag)
  i = trace.index_at(usual)
  has_risen =
    i > 0 and 2 * (trace.points[i].delivered - trace.points[i - 1].delivered) >= pulse.size
  trace.points[if has_risen { i } else { trace.index_at(trace.read_by(usual)) }]
}

// What's owed by a stall that's under way in that minute, or being repaid then.
fn owed_in(before: Slot, found: Analysis) -> Dose {
  begun = found.episodes[..found.episodes.partition_point(it => it.start <= before.to)]
  if begun.last() is some(last) and last.end > before.from { last.owed() } else { 0 }
}
