// Looks for each commanded pulse on the balance.
import ./commands { Command, Neighbors, are_between, are_in_order }
import ./median
import ./slots { Slot }
import ./trace { Point, Trace, is_unbroken }
import ./units { Dose, Seconds }

pub table Verdict | label: Str {
  seen            | "Seen"
  missed          | "Missed"
  too_small       | "Too small to resolve"
}

// A pulse has to be this many times the noise, or the balance's last digit, to be resolved.
const clearance = 3

// It also needs this many readings in its slot, to be told from its neighbors.
const fewest_readings = 3

// `resolution` is the smallest pulse that the balance could resolve at the time.
pub type Pulse {
  pub readonly due: Seconds,
  pub readonly size: Dose,
  pub readonly slot: Slot,
  pub readonly resolution: Dose,
  pub readonly verdict: Verdict,
}
  // So a missed pulse always owes something, and is never a burst.
  claim @size >= 0
  claim if @verdict == :missed { 2 * @slot.gain < @size }

// `lag` is how long after its command a drop usually lands.
pub data Search { pulses: List<Pulse>, lag: Seconds }

// `last_digit` is what the last digit of the balance is worth.
pub fn find(
  trace: Trace,
  commands: [Command],
  last_digit: Dose,
  outside: Neighbors = Neighbors {},
) -> Search {
  require trace.points.size > 0
  proved require are_in_order(commands) and are_between(commands, outside)

  // Every commanded pulse is listed once, in order.
  claim result.pulses.size == commands.size
  claim every i, pulse in result.pulses {
    pulse.due == commands[i].due and pulse.size == commands[i].size
  }

  claim are_judged(result.pulses, commands, outside, trace.points, last_digit, result.lag)

  claim is_within_reach(result.lag, result.pulses)

  // However unlucky the noise is, a pulse isn't called missed if the balance rose by nearly all of
  // it.
  claim every pulse in result.pulses {
    if pulse.verdict == :missed { 6 * pulse.slot.rise < 5 * pulse.size }
  }

  // Nor is it called seen unless the balance rose by half of it with no break on the way.
  claim every pulse in result.pulses {
    if pulse.verdict == :seen { 2 * pulse.slot.rise >= pulse.size }
  }

  // No drop is credited to two pulses, or to none, unless it's that of a pulse outside the record.
  claim are_joined(result.pulses, trace.points)
    and reach_the_ends(result.pulses, trace.points, outside)

  // The pump's own timing isn't known, so a first pass finds it, and the second centers the slots.
  lag = usual_lag(judge_all(trace, commands, outside, last_digit, 0))
  Search { pulses: judge_all(trace, commands, outside, last_digit, lag), lag }
}

// Whether each command has a pulse, with a true slot in its proper place and a fair verdict.
pub spec fn are_judged(
  pulses: [Pulse],
  commands: [Command],
  outside: Neighbors,
  points: [Point],
  last_digit: Dose,
  lag: Seconds,
) -> Bool {
  end = points.last()?.time else 0
  pulses.size == commands.size and every i, pulse in pulses {
    from = slots.edge(commands, outside, i, lag, end)
    to = slots.edge(commands, outside, i + 1, lag, end)
    pulse.due == commands[i].due
      and pulse.size == commands[i].size
      and slots.is_true(pulse.slot, points, from, to)
      and is_fair(pulse, points, last_digit)
  }
}

// Whether a lag is at most half the time between two pulses, and so can't move every slot off its
// own pulse.
pub spec fn is_within_reach(lag: Seconds, pulses: [Pulse]) -> Bool {
  lag == 0 or any i in 1..pulses.size { 2 * max(lag, -lag) <= pulses[i].due - pulses[i - 1].due }
}

// Whether each slot begins where another ended.
pub spec fn are_joined(pulses: [Pulse], points: [Point]) -> Bool {
  (every pulse in pulses { 0 <= pulse.slot.first <= pulse.slot.last < points.size })
    and every i in 1..pulses.size { pulses[i].slot.first == pulses[i - 1].slot.last }
}

// Whether the slots reach each end of the record that has no pulse beyond it.
pub spec fn reach_the_ends(pulses: [Pulse], points: [Point], outside: Neighbors) -> Bool {
  pulses.is_empty()
    or ((outside.before is not none or pulses[0].slot.first == 0)
      and (outside.after is not none or pulses[pulses.size - 1].slot.last == points.size - 1))
}

// So the pulses' gains add up to all that landed from the first slot to the last.
pub proof fn gains_add_up(pulses: [Pulse], points: [Point], count: Int) {
  require are_joined(pulses, points) and 0 < count <= pulses.size
  require every pulse in pulses {
    pulse.slot.gain == slots.gained(points, pulse.slot.first, pulse.slot.last)
  }

  claim pulses[..count].sum(pulse => pulse.slot.gain)
    == slots.gained(points, pulses[0].slot.first, pulses[count - 1].slot.last)
  claim pulses[0].slot.first <= pulses[count - 1].slot.last

  if count > 1 {
    gains_add_up(pulses, points, count - 1)
    slots.gains_join(
      points,
      pulses[0].slot.first,
      pulses[count - 1].slot.first,
      pulses[count - 1].slot.last,
    )
  }
}

pub spec fn is_fair(pulse: Pulse, points: [Point], last_digit: Dose) -> Bool {
  slot = pulse.slot
  noise = if 2 * slot.gain >= pulse.size {
    slot.fall
  } else {
    max(slot.fall, slot.rise - slot.gain)
  }

  is_clear =
    pulse.size >= 3 * noise and pulse.size >= 3 * last_digit and slot.last - slot.first >= 3
  0 <= slot.first <= slot.last < points.size
    and pulse.resolution == 3 * max(noise, last_digit)
    and match pulse.verdict {
      // A pump isn't given credit for noise.
      :seen => is_clear and 2 * min(slot.gain, slot.rise) >= pulse.size
      // It isn't blamed for a reset, for noise, or for a pulse of which half arrived.
      :missed => is_clear
        and slot.is_whole
        and is_unbroken(points, slot.first, slot.last)
        and 2 * (points[slot.last].delivered - points[slot.first].delivered) < pulse.size
      // And it isn't let off when the balance had a clear view, or denied what was plainly seen.
      :too_small =>
        not is_clear or (not slot.is_whole and 2 * min(slot.gain, slot.rise) < pulse.size)
    }
}

fn judge_all(
  trace: Trace,
  commands: [Command],
  outside: Neighbors,
  last_digit: Dose,
  lag: Seconds,
) -> List<Pulse> {
  require trace.points.size > 0
  proved require are_in_order(commands) and are_between(commands, outside)
  claim are_judged(result, commands, outside, trace.points, last_digit, lag)
  claim are_joined(result, trace.points) and reach_the_ends(result, trace.points, outside)

  edges = slots.edges(commands, outside, lag, trace.duration())
  List.filled_by(commands.size, i => {
    judge(commands[i], slots.observe(trace, edges[i], edges[i + 1]), last_digit)
  })
}

fn judge(command: Command, slot: Slot, last_digit: Dose) -> Pulse {
  require command.size >= 0
  require slot.fall >= 0 and (not slot.is_whole or slot.gain <= slot.rise)

  resolution = clearance * max(noise_in(slot, command.size), last_digit)

  // Across a break, a gain may be noise from both sides added up, so one side has to show the rise.
  verdict: Verdict = if command.size < resolution or is_crowded(slot) {
    :too_small
  } else if 2 * min(slot.gain, slot.rise) >= command.size {
    :seen
  } else if slot.is_whole {
    :missed
  } else {
    :too_small
  }

  Pulse { due: command.due, size: command.size, slot, resolution, verdict }
}

// Water only ever adds weight, so a fall is noise. So is any of a rise that the gain doesn't show,
// which matters if the pulse seems to be missing: two unlucky readings at the ends can hide a drop.
fn noise_in(slot: Slot, size: Dose) -> Dose {
  if 2 * slot.gain >= size { slot.fall } else { max(slot.fall, slot.rise - slot.gain) }
}

pub fn is_crowded(slot: Slot) -> Bool { slot.last - slot.first < fewest_readings }

// A slot beside a stop or an end of the record may be hours long, and a drop at its far end says
// nothing about the pump's timing. So a lag counts only up to halfway to the nearer neighbor.
fn usual_lag(pulses: [Pulse]) -> Seconds {
  claim is_within_reach(result, pulses)

  var lags = List<Seconds>()
  for i, pulse in pulses {
    spacing = to_nearer_neighbor(pulses, i) else continue
    lag = pulse.slot.steepest - pulse.due
    if pulse.verdict == :seen and 2 * lag.abs() <= spacing { lags.push(lag) }
  }

  median.of(lags)
}

fn to_nearer_neighbor(pulses: [Pulse], i: Int) -> Seconds? {
  if pulses.size < 2 { return none }
  if i == 0 { return pulses[1].due - pulses[0].due }
  since = pulses[i].due - pulses[i - 1].due
  if i == pulses.size - 1 { since } else { min(since, pulses[i + 1].due - pulses[i].due) }
}

// What landed in the pulse's slot, unless that couldn't be measured.
pub fn Pulse.landed(self) -> Dose? {
  if @verdict == :too_small { none } else { @slot.gain }
}

// What landed beyond what was due, if that's clear of the noise and at least half a pulse. With
// too few readings a slot may have caught a neighbor's drop, so there it takes two pulses.
pub fn Pulse.burst(self) -> Dose? {
  claim if result is some(found) { @is_burst() and found == @surplus() } else { not @is_burst() }

  surplus = @slot.gain - if is_crowded(@slot) { max(@size, @slot.commanded) } else { @size }
  is_large = if is_crowded(@slot) { surplus >= 2 * @size } else { 2 * surplus >= @size }
  if is_large and 2 * surplus >= @resolution { surplus } else { none }
}

pub spec fn Pulse.surplus(self) -> Dose {
  if @slot.last - @slot.first < 3 and @slot.commanded > @size {
    @slot.gain - @slot.commanded
  } else {
    @slot.gain - @size
  }
}

pub spec fn Pulse.is_burst(self) -> Bool {
  2 * @surplus() >= @resolution
    and if @slot.last - @slot.first < 3 { @surplus() >= 2 * @size } else { 2 * @surplus() >= @size }
}

// What a missed pulse left undelivered.
pub fn Pulse.owed(self) -> Dose {
  if @verdict == :missed { @size - @slot.gain } else { 0 }
}

pub data Tally { seen: Int, missed: Int, too_small: Int }

pub fn tally(pulses: [Pulse]) -> Tally {
  claim result.seen + result.missed + result.too_small == pulses.size
  claim result.seen == pulses.count(pulse => pulse.verdict == :seen)
  claim result.missed == pulses.count(pulse => pulse.verdict == :missed)

  var counts = Tally { seen: 0, missed: 0, too_small: 0 }
  for pulse in pulses {
    match pulse.verdict {
      :seen => counts.seen += 1
      :missed => counts.missed += 1
      :too_small => counts.too_small += 1
    }
  }

  counts
}

// When the pulse landed, or when it was due if nothing was found.
pub fn Pulse.time(self) -> Seconds {
  if @verdict == :seen or @burst() is not none { @slot.steepest } else { @due }
}

// The pulses whose time is after `from`, up to and including `to`.
pub fn between(pulses: [Pulse], from: Seconds, to: Seconds) -> List<Pulse> {
  pulses.filter(pulse => from < pulse.time() <= to)
}

pub fn nearest(pulses: [Pulse], time: Seconds) -> Pulse? {
  pulses.min_by(pulse => (pulse.time() - time).abs())
}
