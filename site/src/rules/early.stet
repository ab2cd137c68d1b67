// Judges which boluses came before their logged times, by the water in the minute before each row.
// That water is loose if it's in no span and no basal pulse accounts for it, and borrowed if it's
// in the last row's span and that row can do without it. Together those are the spare water.
import ./analysis { Analysis }
import ./boluses { Timing }
import ./clocks { clock_slack }
import ./commands { Pulsing }
import ./deliveries { Delivery }
import ./pulses { Pulse, fewest_readings, least_resolved }
import ./slots { Slot }
import ./spans { BolusSpan }
import ./trace { Point }
import ./units { Dose, Seconds }

// What the minute before a row showed.
data Evidence {
  row: read Delivery,
  before: Slot,
  spare: Dose,
  // Whether beginning a minute sooner could cost the row its figure. So it could beside a break, an
  // end of the record, or a row whose excess isn't known.
  is_risky: Bool,
  // Whether the spare water is clear of the noise, and whether it's also more than heavy or slow
  // basal drops could leave.
  is_clear: Bool,
  is_ample: Bool,
  excess: Excess,
}

// What a row has beyond its own dose, which the next may borrow. A break may have hidden more.
type Excess = exactly(Dose) | at_least(Dose)

// There's one for each bolus, but only the first in a row is judged.
pub fn timings(found: Analysis, pulsing: Pulsing) -> List<Timing> {
  var all = found.queue.turns.map(turn => turn.timing)

  // The rows are judged from the last, since an early one can draw in the one before it.
  evidence = gather(found, pulsing)
  for i, own in reverse evidence {
    is_drawn_in = evidence.get(i + 1) is some(next)
      and all[next.row.span.first] == :early
      and draws_in(next, own, found)
    all[own.row.span.first] = if is_drawn_in { :early } else { timing_of(own, found) }
  }

  all
}

// A row is early if its spare water can be what it lacks, and can't be a stall's catch-up. One
// that an earlier pass found early stays so.
fn timing_of(evidence: Evidence, found: Analysis) -> Timing {
  (row, spare) = (evidence.row, evidence.spare)
  if row.span.timing == :early { return :early }

  // A break is no reason in itself to doubt a bolus, or only the short ones would be doubted.
  has_spare = if evidence.is_risky { evidence.is_ample } else { evidence.is_clear }
  if not has_spare { return :on_time }
  if 2 * owed_in(evidence.before, found) < spare < 2 * lack(row) { return :early }
  if given(row) is not none and is_short(row) { :unclear } else { :on_time }
}

// An early row that reaches into the last one's span makes that early too, since its water may have
// made up what that one lacked. If either is risky, the earlier needs ample water of its own.
fn draws_in(later: Evidence, earlier: Evidence, found: Analysis) -> Bool {
  earliest(later.row.span, found) < earlier.row.span.to
    and (earlier.is_ample or not (earlier.is_risky or later.is_risky))
}

fn gather(found: Analysis, pulsing: Pulsing) -> List<Evidence> {
  var all = List<Evidence>()
  for row in found.deliveries {
    all.push(Evidence.of(row, all.last()?.excess else :exactly(0), found, pulsing))
  }

  all
}

// `last` is the excess of the row before.
fn Evidence.of(row: Delivery, last: Excess, found: Analysis, pulsing: Pulsing) -> Evidence {
  from row

  before = minute_before(row, found)
  is_cut = given(row) is none or not before.is_whole
  is_risky = is_cut or (before.meets_span and last is :at_least(_))

  // Where it's risky, only what's over the dose that was due in the last span can be borrowed.
  loose = loose_water(row.span, before, found)
  on_offer = water_in_spans(before, found) - if is_risky { due_in_spans(before, found) } else { 0 }
  borrowed = on_offer.clamp(0, most_to_borrow(row, last))

  // Borrowing joins the two rows, so it has to bring the water to half of what this one lacks,
  // unless a break may have hidden the rest.
  spare = if is_cut or 2 * (loose + borrowed) >= lack(row) { loose + borrowed } else { loose }

  // As for a burst, it takes half of the least that could be resolved.
  is_clear = 2 * spare >= least_resolved(before.fall, found.last_digit)
  left_over = max(loose + borrowed - lack(row), 0)
  Evidence {
    row,
    before,
    spare,
    is_risky,
    is_clear,
    is_ample: is_clear and spare >= least_ample(before, found, pulsing),
    excess: if is_risky { :at_least(left_over) } else { :exactly(left_over) },
  }
}

// If the last row's excess isn't known, a short row may borrow all that it lacks.
fn most_to_borrow(row: Delivery, last: Excess) -> Dose {
  match last {
    :at_least(excess) if is_short(row) => max(excess, lack(row))
    :at_least(excess) | :exactly(excess) => excess
  }
}

// What the row's own span gave, if that could be measured.
fn given(row: Delivery) -> Dose? {
  if row.outcome is :measured(dose) | :unclear(dose) { dose } else { none }
}

fn lack(row: Delivery) -> Dose { row.span.dose - (given(row) else 0) }

// A lack of up to 1% is too little to cost a bolus its figure.
fn is_short(row: Delivery) -> Bool { lack(row) > row.span.dose / 100 }

// The part of the minute before a row's first bolus that isn't in its span.
fn minute_before(row: Delivery, found: Analysis) -> Slot {
  slots.observe(found.trace, min(earliest(row.span, found), row.span.from), row.span.from)
}

// When the row's first bolus would open if it were early.
fn earliest(span: BolusSpan, found: Analysis) -> Seconds {
  found.queue.turns[span.first].opens - if span.timing == :early { 0 } else { clock_slack }
}

// What landed in that minute in an earlier row's span.
fn water_in_spans(before: Slot, found: Analysis) -> Dose {
  var total = 0
  for i in before.first..before.last {
    (from, to) = (found.trace.points[i], found.trace.points[i + 1])
    if to.is_in_span and to.break_before is none { total += to.delivered - from.delivered }
  }

  total
}

// The hidden pulses that should have landed in that minute, and what the boluses gave so shortly
// before it that it may have landed then.
fn due_in_spans(before: Slot, found: Analysis) -> Dose {
  hidden = pulses_in(before, found)
    .filter(it => it.is_hidden and before.from < landing_of(it, found).time <= before.to)
  boluses =
    found.queue.commanded_by(before.to) - found.queue.commanded_by(before.from - clock_slack)
  hidden.sum(it => it.size) + boluses
}

// Ample water is half a pulse, or half of what the basal was to give in that minute if that's more.
fn least_ample(before: Slot, found: Analysis, pulsing: Pulsing) -> Dose {
  size = match pulsing {
    :fixed_size(fixed) => fixed
    :fixed_interval(_) => pulses_in(before, found).map(it => it.size).max() else 0
  }

  basal =
    found.schedule.commanded_by(before.to) - found.schedule.commanded_by(before.to - clock_slack)

  // A pulse that's due just before the record isn't listed, but its drop isn't spare.
  has_unlisted =
    found.timetable.outside.before is some(due) and due + found.lag > max(before.from, 0)
  max(size, basal) / 2 + if has_unlisted { size } else { 0 }
}

// The pulses whose slots overlap that minute.
fn pulses_in(before: Slot, found: Analysis) -> [Pulse] {
  rest = found.pulses[found.pulses.partition_point(it => it.slot.last <= before.first)..]
  rest[..rest.partition_point(it => it.slot.first < before.last)]
}

// What landed in that minute, and is in no span and no basal pulse.
fn loose_water(span: BolusSpan, before: Slot, found: Analysis) -> Dose {
  var total = before.gain
  for pulse in pulses_in(before, found) {
    if not pulse.is_hidden { total -= own_water(pulse, span, before, found) }
  }

  max(total, 0)
}

// How much of that minute's water is this pulse's. That's none if half of it landed at another
// time, or it should have landed in a span that's neither this row's nor in that minute.
fn own_water(pulse: Pulse, span: BolusSpan, before: Slot, found: Analysis) -> Dose {
  (first, last) = (max(pulse.slot.first, before.first), min(pulse.slot.last, before.last))
  part = slots.gain(found.trace.points, first, last)

  // With too few readings, even counting those in spans, a slot may have its neighbors' drops too.
  if pulse.slot.last - pulse.slot.first < fewest_readings {
    return min(part, pulse.slot.commanded + pulse.size)
  }

  if 2 * (pulse.slot.gain - part) >= pulse.size { return 0 }
  landing = landing_of(pulse, found)
  if landing.is_in_span and not (before.from < landing.time <= span.to) { return 0 }

  // A pulse may be a tenth too large.
  if 10 * part <= 11 * pulse.size { part } else { pulse.size }
}

// The reading that should have shown a pulse's drop. The lag is known only to within a reading, so
// it's the one by the usual time if that rose, and otherwise the next.
fn landing_of(pulse: Pulse, found: Analysis) -> Point {
  (trace, usual) = (found.trace, pulse.due + found.lag)
  i = trace.index_at(usual)
  has_risen =
    i > 0 and 2 * (trace.points[i].delivered - trace.points[i - 1].delivered) >= pulse.size
  trace.points[if has_risen { i } else { trace.index_at(trace.read_by(usual)) }]
}

// What's owed by a stall that's under way in that minute, or being repaid then.
fn owed_in(before: Slot, found: Analysis) -> Dose {
  begun = found.episodes[..found.episodes.partition_point(it => it.start <= before.to)]
  if begun.last() is some(last) and last.end > before.from { last.owed() } else { 0 }
}
