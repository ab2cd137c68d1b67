// What each bolus delivered.
import ./breaks { Break }
import ./pulses { Pulse, Verdict, least_resolved }
import ./slots { Slot }
import ./spans { BolusSpan, are_in_order }
import ./trace { Trace }
import ./units { Dose, Seconds }
import ./windows { whole }

// A bolus's figure, or the reason that it has none. `faint` has the smallest dose that the balance
// could resolve at the time, and `unclear` has what the span gave, if more may have come early.
pub type Outcome = measured(Dose) | broken(Break) | cut_short | faint(Dose) | unclear(Dose)

// One row of the boluses. `hidden` is the dose of the basal pulses that come off it.
pub data Delivery { span: BolusSpan, hidden: Dose, outcome: Outcome }

pub fn Delivery.dose(self) -> Dose? {
  if @outcome is :measured(dose) { dose } else { none }
}

pub fn Delivery.verdict(self) -> Verdict {
  claim (result == :too_small) == (@outcome is not :measured(_))
  claim if @outcome is :measured(dose) { (result == :seen) == (2 * dose >= @span.dose) }

  dose = @dose() else return :too_small
  if 2 * dose >= @span.dose { :seen } else { :missed }
}

pub fn Delivery.surplus(self) -> Dose? { (try @dose()) - @span.dose }

// The error as a share of the commanded dose.
pub fn Delivery.error(self) -> Int? { (try @surplus()) * whole / @span.dose }

// `lag` is how long after its command a pulse usually lands.
pub fn find(
  trace: Trace,
  spans: [BolusSpan],
  pulses: [Pulse],
  lag: Seconds,
  last_digit: Dose,
) -> List<Delivery> {
  require trace.points.size > 0
  proved require are_in_order(spans)
  claim are_true(result, spans, pulses, lag, trace, last_digit)

  var hidden = List.filled(spans.size, 0)
  for at, pulse in pulses {
    invariant hidden.size == spans.size
      and every i, dose in hidden { dose == hidden_in(i, spans, pulses[..at], lag) }
    invariant hidden.sum() == pulses[..at].sum(hidden_size)

    if pulse.is_hidden { hidden[nearest(spans, pulse, lag)] += pulse.size }
  }

  List.filled_by(spans.size, i => {
    Delivery {
      span: spans[i],
      hidden: hidden[i],
      outcome: outcome_of(spans[i], hidden[i], trace, last_digit),
    }
  })
}

// Whether each span has one row with a fair outcome, and each hidden pulse comes off just one.
pub spec fn are_true(
  rows: [Delivery],
  spans: [BolusSpan],
  pulses: [Pulse],
  lag: Seconds,
  trace: Trace,
  last_digit: Dose,
) -> Bool {
  rows.size == spans.size
    and rows.sum(row => row.hidden) == pulses.sum(hidden_size)
    and every i, row in rows {
      row.span == spans[i]
        and row.hidden == hidden_in(i, spans, pulses, lag)
        and is_fair(row.outcome, row.span, row.hidden, trace, last_digit)
    }
}

pub spec fn hidden_size(pulse: Pulse) -> Dose {
  if pulse.is_hidden { pulse.size } else { 0 }
}

spec fn hidden_in(i: Int, spans: [BolusSpan], pulses: [Pulse], lag: Seconds) -> Dose {
  pulses.sum(it => if it.is_hidden and is_nearest(i, spans, it, lag) { it.size } else { 0 })
}

// Whether the slot overlaps span `i`, and no other that's nearer, or as near and earlier.
spec fn is_nearest(i: Int, spans: [BolusSpan], pulse: Pulse, lag: Seconds) -> Bool {
  0 <= i < spans.size and overlaps(spans[i], pulse.slot) and every other, span in spans {
    (own, its) = (away(spans[i], pulse.due + lag), away(span, pulse.due + lag))
    if overlaps(span, pulse.slot) { own < its or (own == its and i <= other) }
  }
}

spec fn overlaps(span: BolusSpan, slot: Slot) -> Bool {
  span.from < slot.to and min(slot.from, slot.to - 1) < span.to
}

spec fn away(span: BolusSpan, time: Seconds) -> Seconds {
  if time < span.from { span.from - time } else if time > span.to { time - span.to } else { 0 }
}

// Of the spans that a hidden pulse's slot overlaps, the one that's nearest to when it would land.
fn nearest(spans: [BolusSpan], pulse: Pulse, lag: Seconds) -> Int {
  proved require are_in_order(spans)
  claim is_nearest(result, spans, pulse, lag)

  first = spans.partition_point(span => span.to <= pulse.slot.opens_after())
  end = spans.partition_point(span => span.from < pulse.slot.to)
  found = spans[first..end].find_min_by(span => distance(span, pulse.due + lag))
  first + (found else panic("a hidden pulse's slot overlaps a span"))
}

fn distance(span: BolusSpan, time: Seconds) -> Seconds {
  max(max(span.from - time, time - span.to), 0)
}

fn outcome_of(span: BolusSpan, hidden: Dose, trace: Trace, last_digit: Dose) -> Outcome {
  require trace.points.size > 0 and span.from < span.to
  claim is_fair(result, span, hidden, trace, last_digit)

  (points, slot) = (trace.points, slots.observe(trace, span.from, span.to))
  for i in slot.first + 1..points.size {
    if points[i - 1].time >= span.to { break }
    if points[i].break_before is some(kind) { return :broken(kind) }
  }

  if not slot.is_whole { return :cut_short }
  gain = points[slot.last].delivered - points[slot.first].delivered
  dose = max(gain - hidden, 0)

  // As with a pulse, two unlucky readings at the ends may have hidden a bolus that seems missing.
  var noise = slot.fall
  if 2 * dose < span.dose {
    noise = max(noise, slots.largest_move(:up, points, slot.first, slot.last) - gain)
  }

  resolution = least_resolved(noise, last_digit)
  if span.dose < resolution { return :faint(resolution) }
  if span.timing == :unclear { :unclear(dose) } else { :measured(dose) }
}

// A bolus has a figure just if its span is wholly in view, it's clear of the noise and the
// balance's step, and its timing isn't in doubt. The figure is what the span gained, less what's
// hidden there.
spec fn is_fair(
  outcome: Outcome,
  span: BolusSpan,
  hidden: Dose,
  trace: Trace,
  last_digit: Dose,
) -> Bool {
  points = trace.points
  if points.is_empty() or span.from >= span.to { return false }
  if not slots.is_in_view(points, span.from, span.to) {
    return match outcome {
      :broken(kind) => any i in 1..points.size {
        span.from < points[i].time
          and points[i - 1].time < span.to
          and points[i].break_before == some(kind)
      }
      :cut_short => span.from < points[0].time or span.to > points[points.size - 1].time
      else => false
    }
  }

  (first, last) = (trace.index_at(span.from), trace.index_at(span.to))
  gain = points[last].delivered - points[first].delivered
  dose = max(gain - hidden, 0)
  fall = slots.largest_move(:down, points, max(first - 10, 0), min(last + 10, points.size - 1))
  rise = slots.largest_move(:up, points, first, last)
  least = 3 * max(last_digit, if 2 * dose >= span.dose { fall } else { max(fall, rise - gain) })
  match outcome {
    :measured(found) => span.dose >= least and span.timing != :unclear and found == dose
    :unclear(found) => span.timing == :unclear and found == dose
    :faint(resolution) => span.dose < least and resolution == least
    else => false
  }
}

// The errors of the rows that have one, as shares.
pub data Spread { mean: Int, lowest: Int, highest: Int }

pub fn spread(rows: [Delivery]) -> Spread? {
  errors = rows.filter_map(row => row.error())
  (lowest, highest) = (try errors.min(), try errors.max())
  Spread { mean: errors.sum() / errors.size, lowest, highest }
}

pub fn count(rows: [Delivery], verdict: Verdict) -> Int {
  rows.count(row => row.verdict() == verdict)
}
