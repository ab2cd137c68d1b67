// Looks for each commanded pulse on the balance.
import ./commands { Command, Neighbors, are_between, are_in_order }
import ./median
import ./slots { Slot }
import ./stops { Stops }
import ./trace { Point, Trace, is_unbroken }
import ./units { Dose, Seconds, minute }

pub table Verdict | label: Str {
  seen            | "Seen"
  missed          | "Missed"
  too_small       | "Too small to resolve"
}

// A dose has to be this many times the noise, or the balance's last digit, to be resolved.
const clearance = 3

// A pulse also needs this many readings in its slot, to be told from its neighbors.
pub const fewest_readings = 3

// The last pulse before a long stop has this long to land, since the line goes on dripping. If it's
// seen by the shorter time, its slot ends there, and any more water is the stop's.
const longest_drip = 5 * minute
const usual_drip = minute

// `due` is by the balance's clock, which is `slip` ahead of the pump's.
// `resolution` is the smallest pulse that the balance could resolve at the time. `is_mixed` says
// that no reading parts its slot from a long stop before it, and `is_hidden` that it's taken to
// have landed in a bolus's span.
pub type Pulse {
  pub readonly due: Seconds,
  pub readonly slip: Seconds,
  pub readonly size: Dose,
  pub readonly slot: Slot,
  pub readonly resolution: Dose,
  pub readonly is_mixed: Bool,
  pub readonly is_hidden: Bool,
  pub readonly verdict: Verdict,
}
  // So a missed pulse always owes something, and is never a burst.
  claim @size >= 0
  claim if @verdict == :missed { 2 * @slot.gain < @size }
  // A pulse that a bolus may have hidden is neither seen nor missed.
  claim @is_hidden == (@slot.meets_span and 2 * @slot.gain < @size)
  claim if @is_hidden { @verdict == :too_small }

// `lag` is how long after its command a drop usually lands. What lands before `from` or after `to`
// belongs to a pulse outside the record.
pub data Search { pulses: List<Pulse>, lag: Seconds, from: Seconds, to: Seconds }

// `last_digit` is what the last digit of the balance is worth.
pub fn find(
  trace: Trace,
  commands: [Command],
  last_digit: Dose,
  outside: Neighbors = Neighbors {},
  stops: Stops = Stops(),
) -> Search {
  require trace.points.size > 0
  proved require are_in_order(commands) and are_between(commands, outside)

  // Every commanded pulse is listed once, in order.
  claim result.pulses.size == commands.size
  claim every i, pulse in result.pulses {
    pulse.due == commands[i].due and pulse.size == commands[i].size
  }

  claim are_judged(result.pulses, commands, outside, stops, trace.points, last_digit, result.lag)

  claim is_within_reach(result.lag, result.pulses)

  // However unlucky the noise is, a pulse isn't called missed if the balance rose by nearly all of
  // it.
  claim every pulse in result.pulses {
    if pulse.verdict == :missed { 6 * pulse.slot.rise < 5 * pulse.size }
  }

  // Nor is it called seen unless the balance rose by half of it with no break on the way.
  claim every pulse in result.pulses {
    if pulse.verdict == :seen { 2 * pulse.slot.rise >= pulse.size }
  }

  // Nor for water that may have landed in a long stop, over a minute before the pump ran again.
  claim are_unprimed(result.pulses, stops, trace.points)

  // No drop is credited to two pulses.
  claim are_apart(result.pulses, trace.points)

  // The pump's own timing isn't known, so a first pass finds it, and the second centers the slots.
  lag = usual_lag(judge_all(trace, commands, outside, stops, last_digit, 0))
  edges = slots.edges(commands, outside, lag, trace.duration())
  var from = edges[0], to = edges[commands.size]

  // A pulse outside the record has no more right to a long stop's water than one that's listed.
  if outside.before is some(due) {
    from = min(from, closing(trace, stops, due, lag, longest_drip) else from)
  }

  if outside.after is some(due) { to = max(to, stops.cutoff(due) else to) }
  Search { pulses: judge_all(trace, commands, outside, stops, last_digit, lag), lag, from, to }
}

// Whether each command has a pulse, with a true slot in its proper place and a fair verdict.
pub spec fn are_judged(
  pulses: [Pulse],
  commands: [Command],
  outside: Neighbors,
  stops: Stops,
  points: [Point],
  last_digit: Dose,
  lag: Seconds,
) -> Bool {
  end = points.last()?.time else 0
  pulses.size == commands.size and every i, pulse in pulses {
    from = slots.edge(commands, outside, i, lag, end)
    to = slots.edge(commands, outside, i + 1, lag, end)
    pulse.due == commands[i].due
      and pulse.slip == commands[i].slip
      and pulse.size == commands[i].size
      and slots.is_true(pulse.slot, points)
      and is_placed(pulse, from, to, stops, points, lag)
      and is_fair(pulse, points, last_digit)
  }
}

// Whether a pulse's slot is all the time between its two edges, but for what a long stop takes.
spec fn is_placed(
  pulse: Pulse,
  from: Seconds,
  to: Seconds,
  stops: Stops,
  points: [Point],
  lag: Seconds,
) -> Bool {
  slot = pulse.slot
  cutoff = stops.cutoff(pulse.due)
  drip = if pulse.verdict == :seen { 60 } else { 300 }
  from <= slot.from <= slot.to <= to
    and (slot.from == from
      or (cutoff is some(time)
        and slot.from < pulse.due
        and every point in points { point.time < time or slot.from <= point.time }))
    and (slot.to == to or any stop in stops.list {
      stop.to > pulse.due and slot.to >= max(stop.from, pulse.due + lag) + drip
    })
    and pulse.is_mixed == (cutoff is some(time) and not slots.is_all_after(slot, time, points))
}

pub spec fn are_unprimed(pulses: [Pulse], stops: Stops, points: [Point]) -> Bool {
  every pulse in pulses {
    every stop in stops.list {
      if pulse.verdict == :seen and stop.to <= pulse.due {
        slots.is_all_after(pulse.slot, stop.to - 60, points)
      }
    }
  }
}

// Whether a lag is at most half the time between two pulses, and so can't move every slot off its
// own pulse.
pub spec fn is_within_reach(lag: Seconds, pulses: [Pulse]) -> Bool {
  lag == 0 or any i in 1..pulses.size { 2 * max(lag, -lag) <= pulses[i].due - pulses[i - 1].due }
}

// Whether each slot begins no sooner than those before it ended.
pub spec fn are_apart(pulses: [Pulse], points: [Point]) -> Bool {
  (every pulse in pulses { 0 <= pulse.slot.first <= pulse.slot.last < points.size })
    and every later in 0..pulses.size {
      every earlier in 0..later { pulses[earlier].slot.last <= pulses[later].slot.first }
    }
}

// What landed between the slots of the first `count` pulses, which takes a long stop.
pub spec fn landed_between(pulses: [Pulse], points: [Point], count: Int) -> Dose {
  if not (1 < count <= pulses.size) { return 0 }
  landed_between(pulses, points, count - 1)
    + slots.gained(points, pulses[count - 2].slot.last, pulses[count - 1].slot.first)
}

// With that, the pulses' gains add up to all that landed from the first slot to the last.
pub proof fn gains_add_up(pulses: [Pulse], points: [Point], count: Int) {
  require are_apart(pulses, points) and 0 < count <= pulses.size
  require every pulse in pulses {
    pulse.slot.gain == slots.gained(points, pulse.slot.first, pulse.slot.last)
  }

  claim pulses[..count].sum(pulse => pulse.slot.gain) + landed_between(pulses, points, count)
    == slots.gained(points, pulses[0].slot.first, pulses[count - 1].slot.last)
  claim pulses[0].slot.first <= pulses[count - 1].slot.last

  if count > 1 {
    gains_add_up(pulses, points, count - 1)
    (first, slot) = (pulses[0].slot.first, pulses[count - 1].slot)
    slots.gains_join(points, first, pulses[count - 2].slot.last, slot.first)
    slots.gains_join(points, first, slot.first, slot.last)
  }
}

pub spec fn is_fair(pulse: Pulse, points: [Point], last_digit: Dose) -> Bool {
  slot = pulse.slot
  noise = if 2 * slot.gain >= pulse.size {
    slot.fall
  } else {
    max(slot.fall, slot.rise - slot.gain)
  }

  is_clear = pulse.size >= 3 * noise and pulse.size >= 3 * last_digit and slot.readings >= 3
  0 <= slot.first <= slot.last < points.size
    and pulse.resolution == 3 * max(noise, last_digit)
    and match pulse.verdict {
      // A pump isn't given credit for noise, or for water from a stop.
      :seen => is_clear and not pulse.is_mixed and 2 * min(slot.gain, slot.rise) >= pulse.size
      // It isn't blamed for a reset, for noise, for a bolus, or for a pulse of which half arrived.
      :missed => is_clear
        and slot.is_whole
        and not slot.meets_span
        and is_unbroken(points, slot.first, slot.last)
        and 2 * (points[slot.last].delivered - points[slot.first].delivered) < pulse.size
      // And it isn't let off when the balance had a clear view, or denied what was plainly seen.
      :too_small => not is_clear
        or if 2 * min(slot.gain, slot.rise) >= pulse.size {
          pulse.is_mixed
        } else {
          not slot.is_whole or pulse.is_hidden
        }
    }
}

fn judge_all(
  trace: Trace,
  commands: [Command],
  outside: Neighbors,
  stops: Stops,
  last_digit: Dose,
  lag: Seconds,
) -> List<Pulse> {
  require trace.points.size > 0
  proved require are_in_order(commands) and are_between(commands, outside)
  claim are_judged(result, commands, outside, stops, trace.points, last_digit, lag)
  claim are_apart(result, trace.points)

  edges = slots.edges(commands, outside, lag, trace.duration())
  List.filled_by(commands.size, i => {
    (command, edge) = (commands[i], edges[i + 1])
    from = (opening(trace, stops, commands, i, lag) else edges[i]).clamp(edges[i], edge)
    early = (closing(trace, stops, command.due, lag, usual_drip) else edge).clamp(from, edge)
    pulse = judge(command, slots.observe(trace, from, early), last_digit, trace, stops)
    if early == edge or pulse.verdict == :seen { return pulse }
    late = (closing(trace, stops, command.due, lag, longest_drip) else edge).clamp(from, edge)
    judge(command, slots.observe(trace, from, late), last_digit, trace, stops)
  })
}

// The earliest that the slot of pulse `i` may open, if it follows a long stop in the record. The
// first reading from the cutoff on may still show water from before it, so the slot opens at that
// reading, unless the pump's own water could be in it too.
fn opening(trace: Trace, stops: Stops, commands: [Command], i: Int, lag: Seconds) -> Seconds? {
  cutoff = try stops.cutoff(commands[i].due)
  if cutoff <= 0 { return none }
  reading = trace.read_by(cutoff)
  is_first = i == 0 or commands[i - 1].due < cutoff
  if is_first and reading < commands[i].due + min(lag, 0) { reading } else { cutoff }
}

// The latest that a pulse's slot may close, if there's a long stop to come.
fn closing(trace: Trace, stops: Stops, due: Seconds, lag: Seconds, drip: Seconds) -> Seconds? {
  trace.read_by(max((try stops.next(due)).from, due + lag) + drip)
}

fn judge(command: Command, slot: Slot, last_digit: Dose, trace: Trace, stops: Stops) -> Pulse {
  require command.size >= 0
  require slot.fall >= 0 and (not slot.is_whole or slot.gain <= slot.rise)

  resolution = least_resolved(noise_in(slot, command.size), last_digit)
  is_mixed = stops.cutoff(command.due) is some(time) and slot.reaches_before(time, trace.points)
  is_hidden = slot.meets_span and 2 * slot.gain < command.size

  // Across a break, a gain may be noise from both sides added up, so one side has to show the rise.
  verdict: Verdict = if command.size < resolution or is_crowded(slot) {
    :too_small
  } else if 2 * min(slot.gain, slot.rise) >= command.size {
    if is_mixed { :too_small } else { :seen }
  } else if slot.is_whole and not is_hidden {
    :missed
  } else {
    :too_small
  }

  Pulse {
    due: command.due,
    slip: command.slip,
    size: command.size,
    slot,
    resolution,
    is_mixed,
    is_hidden,
    verdict,
  }
}

// The smallest pulse or bolus that can be resolved among this much noise.
pub fn least_resolved(noise: Dose, last_digit: Dose) -> Dose { clearance * max(noise, last_digit) }

// Water only ever adds weight, so a fall is noise. So is any of a rise that the gain doesn't show,
// which matters if the pulse seems to be missing: two unlucky readings at the ends can hide a drop.
fn noise_in(slot: Slot, size: Dose) -> Dose {
  if 2 * slot.gain >= size { slot.fall } else { max(slot.fall, slot.rise - slot.gain) }
}

pub fn is_crowded(slot: Slot) -> Bool { slot.readings < fewest_readings }

// A slot beside a stop or an end of the record may be hours long, and a drop at its far end says
// nothing about the pump's timing. So a lag counts only up to halfway to the nearer neighbor.
fn usual_lag(pulses: [Pulse]) -> Seconds {
  claim is_within_reach(result, pulses)

  var lags = List<Seconds>()
  for i, pulse in pulses {
    spacing = to_nearer_neighbor(pulses, i) else continue
    lag = pulse.slot.steepest - pulse.due
    if pulse.verdict == :seen and 2 * lag.abs() <= spacing { lags.push(lag) }
  }

  median.of(lags)
}

fn to_nearer_neighbor(pulses: [Pulse], i: Int) -> Seconds? {
  if pulses.size < 2 { return none }
  if i == 0 { return pulses[1].due - pulses[0].due }
  since = pulses[i].due - pulses[i - 1].due
  if i == pulses.size - 1 { since } else { min(since, pulses[i + 1].due - pulses[i].due) }
}

// When it was due by the pump's own clock.
pub fn Pulse.commanded_at(self) -> Seconds { @due - @slip }

// What landed in the pulse's slot, unless that couldn't be measured.
pub fn Pulse.landed(self) -> Dose? {
  if @verdict == :too_small { none } else { @slot.gain }
}

// What landed beyond what was due, if that's clear of the noise and at least half a pulse. With
// too few readings a slot may have caught a neighbor's drop, so there it takes two pulses.
pub fn Pulse.burst(self) -> Dose? {
  claim if result is some(found) { @is_burst() and found == @surplus() } else { not @is_burst() }

  surplus = @slot.gain - if is_crowded(@slot) { max(@size, @slot.commanded) } else { @size }
  is_large = if is_crowded(@slot) { surplus >= 2 * @size } else { 2 * surplus >= @size }
  if is_large and 2 * surplus >= @resolution { surplus } else { none }
}

pub spec fn Pulse.surplus(self) -> Dose {
  if @slot.readings < 3 and @slot.commanded > @size {
    @slot.gain - @slot.commanded
  } else {
    @slot.gain - @size
  }
}

pub spec fn Pulse.is_burst(self) -> Bool {
  2 * @surplus() >= @resolution
    and if @slot.readings < 3 { @surplus() >= 2 * @size } else { 2 * @surplus() >= @size }
}

// What a missed pulse left undelivered.
pub fn Pulse.owed(self) -> Dose {
  if @verdict == :missed { @size - @slot.gain } else { 0 }
}

pub data Tally { seen: Int, missed: Int, too_small: Int }

pub fn tally(pulses: [Pulse]) -> Tally {
  claim result.seen + result.missed + result.too_small == pulses.size
  claim result.seen == pulses.count(pulse => pulse.verdict == :seen)
  claim result.missed == pulses.count(pulse => pulse.verdict == :missed)

  var counts = Tally { seen: 0, missed: 0, too_small: 0 }
  for pulse in pulses {
    match pulse.verdict {
      :seen => counts.seen += 1
      :missed => counts.missed += 1
      :too_small => counts.too_small += 1
    }
  }

  counts
}

// When the pulse landed, or when it was due if nothing was found.
pub fn Pulse.time(self) -> Seconds {
  if @verdict == :seen or @burst() is not none { @slot.steepest } else { @due }
}

// The pulses whose time is after `from`, up to and including `to`.
pub fn between(pulses: [Pulse], from: Seconds, to: Seconds) -> List<Pulse> {
  pulses.filter(pulse => from < pulse.time() <= to)
}

pub fn nearest(pulses: [Pulse], time: Seconds) -> Pulse? {
  pulses.min_by(pulse => (pulse.time() - time).abs())
}
