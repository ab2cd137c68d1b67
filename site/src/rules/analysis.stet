// Puts the steps together, from a recording and its settings to all that's known about it.
import ./boluses { Queue, Timing }
import ./breaks { Limits }
import ./clocks { Drift }
import ./commands { Command, Neighbors, Pulsing }
import ./deliveries { Delivery }
import ./drifts
import ./early
import ./episodes { Episode }
import ./evaporation { Estimate }
import ./funnel { Minutes, Side }
import ./inputs { Recording, Settings }
import ./overall
import ./pulses { Pulse }
import ./readability
import ./schedule { Schedule }
import ./signs { Sign }
import ./slots
import ./spans
import ./stops { Stops }
import ./strays { Stray }
import ./trace { Correction, Point, Trace, keeps_resets }
import ./units { Dose, Seconds, minute }
import ./windows { Measure, Scale }

// A week of pulses every five seconds is fewer than this, so more means that a setting is wrong.
pub const most_pulses = 200_000

// Each goes over the whole record again, and a third seldom finds anything.
const most_second_looks = 3

// Only this file can make one, so its claims hold for whatever the page shows. `last_digit` is the
// dose that the last digit of the balance is worth, and `slowest_rate` is none if the basal never
// ran.
pub type Analysis {
  pub readonly trace: Trace,
  pub readonly schedule: Schedule,
  pub readonly queue: Queue,
  pub readonly correction: Correction,
  pub readonly estimate: Estimate?,
  pub readonly pulses: List<Pulse>,
  pub readonly strays: List<Stray>,
  pub readonly episodes: List<Episode>,
  pub readonly deliveries: List<Delivery>,
  pub readonly drift: Drift,
  pub readonly lag: Seconds,
  pub readonly slowest_rate: Dose?,
  expected: List<Command>,
  pub readonly outside: Neighbors,
  stops: Stops,
  signs: List<Sign>,
  limits: Limits,
  pub readonly last_digit: Dose,
}

pub table Refusal | message: Str {
  too_short       | "The recording needs at least two readings."
  never_ran       | "The pump was never told to run while the balance was being read."
  too_many_pulses | "That would be over 200,000 pulses. Check the rates and the size of a pulse."
}

pub fn analyze(recording: Recording, settings: Settings) -> Analysis {
  // A recording is accepted unless there's one of these reasons, and the reason given is true.
  spec duration = recording.weighings.duration()
  spec is_short = recording.weighings.readings.size < 2
  spec ran = recording.schedule.runs_before(duration)
  spec has_bolus = not is_short
    and Queue.of(recording.boluses, settings.bolus_speed, settings.settling)
      .lasts_past(recording.weighings.readings[0].time)
  spec has_too_many =
    ran and commands.room_for(recording.schedule, settings.pulsing, duration) > 200_000
  claim succeeds == (not is_short and (ran or has_bolus) and not has_too_many)
  claim if fails :too_short { is_short }
  claim if fails :never_ran { not ran and not has_bolus }
  claim if fails :too_many_pulses { has_too_many }

  claim if succeeds { is_true(result, recording, settings) }

  (weighings, schedule) = (recording.weighings, recording.schedule)
  if weighings.readings.size < 2 { fail Refusal.too_short }
  end = Size(weighings.duration())
  queue = Queue.of(recording.boluses, settings.bolus_speed, settings.settling)
  slowest_rate = schedule.slowest_rate(end)
  if slowest_rate is none and not queue.lasts_past(weighings.readings[0].time) {
    fail Refusal.never_ran
  }

  if slowest_rate is not none and commands.most(schedule, settings.pulsing, end) > most_pulses {
    fail Refusal.too_many_pulses
  }

  var found = survey_with_drift(recording, settings)

  // It takes the pulses and the boluses' figures to show which boluses came early. Measuring one
  // from earlier can uncover another, whose lack a pulse had made up for.
  for _ in 0..most_second_looks {
    invariant is_true(found, recording, settings)

    timings = early.timings(found, settings.pulsing)
    if timings == found.queue.turns.map(turn => turn.timing) { break }
    found = survey(recording, settings, found.drift, timings)
  }

  found
}

// A drift is looked for only if there's a stall or a burst. It mustn't add to them, and unless it's
// sure, it has to take some away.
fn survey_with_drift(recording: Recording, settings: Settings) -> Analysis {
  require recording.weighings.readings.size > 1
  claim is_true(result, recording, settings)

  plain = survey(recording, settings, Drift {}, [])
  if plain.episodes.is_empty() { return plain }
  guesses = drifts.guesses(plain.pulses, recording.weighings.usual_interval())
  guess = (if guesses.size > 1 {
    guesses.min_by(it => plain.faults_with(it.drift, settings.pulsing))
  } else {
    guesses.first()
  }) else return plain

  if guess.drift.slowness == 0 { return plain }
  drifted = survey(recording, settings, guess.drift, [])
  saved = plain.episodes.size - drifted.episodes.size
  if saved > 0 or (saved == 0 and guess.is_sure) { drifted } else { plain }
}

// How many pulses would be missed or bursts with this drift.
fn Analysis.faults_with(self, drift: Drift, pulsing: Pulsing) -> Int {
  end = Size(@trace.duration())
  (expected, outside) =
    drift.moved(commands.list(@schedule, pulsing, end), commands.neighbors(@schedule, pulsing, end))
  pulses.find(
    @trace,
    expected,
    @last_digit,
    outside: outside,
    stops: Stops.of(@schedule, drift: drift),
  ).pulses.count(it => it.verdict == :missed or it.burst() is not none)
}

fn survey(recording: Recording, settings: Settings, drift: Drift, timings: [Timing]) -> Analysis {
  require recording.weighings.readings.size > 1
  claim is_true(result, recording, settings)

  (weighings, schedule) = (recording.weighings, recording.schedule)
  end = Size(weighings.duration())
  queue = Queue.of(
    recording.boluses,
    settings.bolus_speed,
    settings.settling,
    timings: timings,
    drift: drift,
  )
  limits = Limits {
    largest_fall: settings.largest_fall,
    longest_gap: max(3 * weighings.usual_interval(), minute),
    by_hand: settings.resets_by_hand,
  }

  estimate = evaporation.estimate(weighings, schedule, limits, queue: queue)
  correction = Correction {
    evaporation: settings.evaporation else estimate?.rate else 0,
    strength: settings.strength,
  }

  trace = Trace(weighings, schedule, correction, limits, queue: queue)
  last_digit = settings.strength.dose_of(readability.of(weighings, limits))
  (expected, outside) = drift.moved(
    commands.list(schedule, settings.pulsing, end),
    commands.neighbors(schedule, settings.pulsing, end),
  )
  stops = Stops.of(schedule, drift: drift)
  search = pulses.find(trace, expected, last_digit, outside: outside, stops: stops)
  in_stops = strays.find(trace, search, last_digit)
  shown = signs.of(search.pulses, in_stops, trace.points)
  Analysis {
    episodes: episodes.find(trace, shown),
    deliveries: deliveries.find(
      trace,
      spans.find(trace, queue),
      search.pulses,
      search.lag,
      last_digit,
    ),
    signs: shown,
    expected,
    outside,
    stops,
    drift,
    trace,
    schedule,
    queue,
    correction,
    estimate,
    pulses: search.pulses,
    strays: in_stops,
    limits,
    last_digit,
    lag: search.lag,
    slowest_rate: schedule.slowest_rate(end),
  }
}

spec fn is_true(found: Analysis, recording: Recording, settings: Settings) -> Bool {
  points = found.trace.points
  has_true_points(found, recording, settings)
    and has_true_pulses(found, recording, settings)
    and has_true_boluses(found)
    and strays.are_true(found.strays, found.pulses, points, found.last_digit)
    and signs.account_for(found.signs, found.pulses, found.strays, points)
    and episodes.account_for(found.episodes, found.signs, points)
    and keeps_resets(
      points, recording.weighings.readings, settings.largest_fall, settings.resets_by_hand,
    )
}

// Whether the points have this recording's doses and breaks, under these settings.
spec fn has_true_points(found: Analysis, recording: Recording, settings: Settings) -> Bool {
  (weighings, schedule) = (recording.weighings, recording.schedule)
  trace.follows(
    found.trace.points, weighings.readings, schedule, found.queue, found.correction, found.limits,
  )
    and found.schedule == schedule
    and found.queue.turns.map(turn => turn.bolus) == recording.boluses
    and found.queue.speed == settings.bolus_speed
    and found.queue.settling == settings.settling
    and found.queue.drift == found.drift
    and match found.slowest_rate {
      some(rate) => schedule.is_slowest(rate, weighings.duration())
      none => not schedule.runs_before(weighings.duration())
    }
    and found.limits.largest_fall == settings.largest_fall
    and found.limits.by_hand == settings.resets_by_hand
    and found.limits.longest_gap == max(3 * weighings.usual_interval(), 60)
    and found.correction.strength == settings.strength
    and found.estimate
      == evaporation.estimate(weighings, schedule, found.limits, queue: found.queue)
    and found.correction.evaporation == (settings.evaporation else found.estimate?.rate else 0)
}

// Whether the pulses are this recording's commands, each fairly judged in a slot of its own.
spec fn has_true_pulses(found: Analysis, recording: Recording, settings: Settings) -> Bool {
  end = Size.of(recording.weighings.duration()) else return false
  commanded = commands.list(recording.schedule, settings.pulsing, end)
  outside = commands.neighbors(recording.schedule, settings.pulsing, end)
  commands.are_commanded(commanded, recording.schedule, settings.pulsing, end)
    and settings.strength.is_dose_of(
      found.last_digit,
      readability.of(recording.weighings, found.limits),
    )
    and found.drift.moves(commanded, outside, found.expected, found.outside)
    and pulses.are_judged(
      found.pulses, found.expected, found.outside, found.stops, found.trace.points,
      found.last_digit, found.lag,
    )
    and found.stops.are_of(recording.schedule, found.drift)
    and pulses.are_unprimed(found.pulses, found.stops, found.trace.points)
    and pulses.are_apart(found.pulses, found.trace.points)
    and pulses.is_within_reach(found.lag, found.pulses)
}

// Whether each bolus is in one row, which is fairly measured over its span.
spec fn has_true_boluses(found: Analysis) -> Bool {
  all = spans.find(found.trace, found.queue)
  spans.are_true(all, found.trace, found.queue)
    and deliveries.are_true(
      found.deliveries, all, found.pulses, found.lag, found.trace, found.last_digit,
    )
}

// With no basal there's no floor under a percentage, so the page shows only units.
pub fn Analysis.measure(self, scale: Scale, is_basal_only: Bool = false) -> Measure {
  claim result.scale == scale and result.slowest_rate == (@slowest_rate else 0)
  claim result.is_basal_only == is_basal_only

  Measure { scale, slowest_rate: @slowest_rate else 0, is_basal_only }
}

// From a recording to the funnel: no reported window takes in a reset that was marked, in the log
// or by hand, or a fall over the threshold.
pub proof fn no_window_spans_a_reset(
  recording: Recording,
  settings: Settings,
  minutes: Minutes,
  scale: Scale,
  is_basal_only: Bool,
  side: Side,
) {
  claim if analyze(recording, settings) returns found
      and funnel.rung(
        found.trace,
        minutes,
        found.measure(scale, is_basal_only: is_basal_only),
      ) returns rung
      and rung.window(side) is some(window) {
    readings = recording.weighings.readings
    start = readings[window.first].time
    every i in 1..readings.size {
      if start < readings[i].time <= start + 60 * minutes {
        not readings[i].is_marked
          and not settings.resets_by_hand.has(readings[i].time)
          and readings[i - 1].weight - readings[i].weight <= settings.largest_fall
      }
    }
  }
}

// Nor does one take in a rise over the threshold that's within a reading, or a minute, of such a
// fall that nobody marked.
pub proof fn no_window_spans_a_knock(
  recording: Recording,
  settings: Settings,
  minutes: Minutes,
  scale: Scale,
  is_basal_only: Bool,
  side: Side,
  rise: Int,
  fall: Int,
) {
  spec readings = recording.weighings.readings

  require 0 < rise < readings.size and 0 < fall < readings.size
  require readings[rise].weight - readings[rise - 1].weight > settings.largest_fall
  require readings[fall - 1].weight - readings[fall].weight > settings.largest_fall
  require not readings[fall].is_marked and not settings.resets_by_hand.has(readings[fall].time)
  require -1 <= rise - fall <= 1 or -60 <= readings[rise].time - readings[fall].time <= 60

  claim if analyze(recording, settings) returns found
      and funnel.rung(
        found.trace,
        minutes,
        found.measure(scale, is_basal_only: is_basal_only),
      ) returns rung
      and rung.window(side) is some(window) {
    start = readings[window.first].time
    not start < readings[rise].time <= start + 60 * minutes
  }

  if analyze(recording, settings) returns found {
    prove found.limits.largest_fall == settings.largest_fall
      and found.limits.by_hand == settings.resets_by_hand
    prove breaks.is_jump(readings, rise, found.limits)
    prove breaks.is_broken(readings, rise, found.limits)
    prove found.trace.points[rise].break_before is not none
  }
}

// Say that a knock put out the readings from `first` to `last`, which are under 10 s apart, and
// that it showed as a rise and an unmarked fall of over the threshold. Then the record is broken on
// both sides of each of those readings, so none is in a window or counts as water.
pub proof fn no_knocked_reading_counts(
  recording: Recording,
  settings: Settings,
  first: Int,
  last: Int,
  rise: Int,
  fall: Int,
  i: Int,
) {
  spec readings = recording.weighings.readings

  require 0 < first <= last < readings.size - 1 and readings[last].time - readings[first].time < 10
  require first <= rise <= last + 1 and first <= fall <= last + 1 and first <= i <= last + 1
  require readings[rise].weight - readings[rise - 1].weight > settings.largest_fall
  require readings[fall - 1].weight - readings[fall].weight > settings.largest_fall
  require not readings[fall].is_marked and not settings.resets_by_hand.has(readings[fall].time)

  claim if analyze(recording, settings) returns found {
    found.trace.points[i].break_before is not none
  }

  if analyze(recording, settings) returns found {
    breaks.covers_a_knock(recording.weighings, found.limits, first, last, rise, fall, i)
  }
}

// The floor under a percentage never flatters a pump that was told to run all through the window.
pub proof fn only_a_stop_is_floored(
  recording: Recording,
  settings: Settings,
  from: Point,
  to: Point,
) {
  require from.time <= to.time
  require every second in from.time..to.time { recording.schedule.rate_in(second) > 0 }
  claim if analyze(recording, settings) returns found
      and found.trace.points.has(from)
      and found.trace.points.has(to) {
    to.commanded - from.commanded >= found.measure(:percent).floor(from, to)
  }

  if analyze(recording, settings) returns found
      and found.trace.points.has(from)
      and found.trace.points.has(to) {
    schedule.keeps_up(recording.schedule, found.slowest_rate else 0, from.time, to.time)
    boluses.never_falls(found.queue, from.time, to.time)
  }
}

// No pulse is seen for water that may have landed in a stop of ten minutes, over a minute before
// the pump was told to run, by its own clock.
pub proof fn no_priming_drop_is_a_pulse(
  recording: Recording,
  settings: Settings,
  restart: Seconds,
) {
  require recording.schedule.restarts_at(restart)
  claim if analyze(recording, settings) returns found {
    time = found.drift.on_balance(restart)
    every pulse in found.pulses {
      if pulse.verdict == :seen and pulse.due >= time {
        slots.is_all_after(pulse.slot, time - 60, found.trace.points)
      }
    }
  }

  if analyze(recording, settings) returns found {
    prove any stop in found.stops.list { stop.to == found.drift.on_balance(restart) }
  }
}

// What the pulses are credited with, and what landed in the long stops between them, is just what
// landed from the first slot to the last. With the two ends and the boluses' spans, that's all that
// the record delivered.
pub proof fn no_drop_is_lost_or_doubled(recording: Recording, settings: Settings) {
  claim if analyze(recording, settings) returns found and not found.pulses.is_empty() {
    (points, count) = (found.trace.points, found.pulses.size)
    (first, last) = (found.pulses[0].slot.first, found.pulses[count - 1].slot.last)
    found.pulses.sum(pulse => pulse.slot.gain) + pulses.landed_between(found.pulses, points, count)
      == slots.gained(points, first, last)
  }

  claim if analyze(recording, settings) returns found
      and not found.pulses.is_empty()
      and overall.weighed(found.trace) returns weighed {
    (points, count) = (found.trace.points, found.pulses.size)
    (first, last) = (found.pulses[0].slot.first, found.pulses[count - 1].slot.last)
    slots.gained(points, 0, first)
        + slots.gained(points, first, last)
        + slots.gained(points, last, points.size - 1)
        + slots.gained_in_spans(points, points.size - 1)
      == weighed
  }

  if analyze(recording, settings) returns found and not found.pulses.is_empty() {
    (points, count) = (found.trace.points, found.pulses.size)
    (first, last) = (found.pulses[0].slot.first, found.pulses[count - 1].slot.last)
    pulses.gains_add_up(found.pulses, points, count)
    slots.gains_join(points, 0, first, last)
    slots.gains_join(points, 0, last, points.size - 1)
  }
}

// Each bolus that's logged from the first reading on, or is still running then, is in just one row.
pub proof fn every_bolus_has_one_row(recording: Recording, settings: Settings, n: Int) {
  require 0 <= n < recording.boluses.size
  claim if analyze(recording, settings) returns found {
    (rows, start) = (found.deliveries, found.trace.points[0].time)
    if recording.boluses[n].time >= start or found.queue.turns[n].to >= start {
      any i, row in rows {
        row.span.has(n)
          and every other in 0..rows.size { other == i or not rows[other].span.has(n) }
      }
    }
  }

  if analyze(recording, settings) returns found {
    (turns, all) = (found.queue.turns, spans.find(found.trace, found.queue))
    prove all.size == found.deliveries.size
      and every k, row in found.deliveries { row.span == all[k] }
    if max(turns[n].bolus.time, turns[n].to) >= found.trace.points[0].time {
      spans.have_it_once(all, found.trace, found.queue, n)
    }
  }
}

// What the balance gained between two readings counts for one bolus at most. It's kept from the
// pulses and the bursts if it does, and only then.
pub proof fn no_water_is_credited_twice(recording: Recording, settings: Settings, i: Int) {
  require 0 < i < recording.weighings.readings.size
  claim if analyze(recording, settings) returns found {
    (rows, points) = (found.deliveries, found.trace.points)
    points[i].is_in_span == (any row in rows { row.span.covers(points, i) })
      and (if points[i].is_in_span { slots.gained(points, i - 1, i) == 0 })
      and every later in 0..rows.size {
        every earlier in 0..later {
          not (rows[earlier].span.covers(points, i) and rows[later].span.covers(points, i))
        }
      }
  }

  if analyze(recording, settings) returns found {
    (points, all) = (found.trace.points, spans.find(found.trace, found.queue))
    prove points[i].is_in_span == any turn in found.queue.turns {
      turn.opens < points[i].time and points[i - 1].time < turn.settled
    }

    spans.match_the_marks(all, found.trace, found.queue, i)

    // The spans meet only at readings.
    spans.share_nothing(all, found.trace, found.queue, i)
  }
}

// No bolus has a figure if the record is broken anywhere in its span.
pub proof fn no_figure_spans_a_break(recording: Recording, settings: Settings, i: Int) {
  spec readings = recording.weighings.readings

  require 0 < i < readings.size

  claim if analyze(recording, settings) returns found
      and breaks.is_broken(readings, i, found.limits) {
    every row in found.deliveries {
      if row.span.from < readings[i].time <= row.span.to { row.outcome is not :measured(_) }
    }
  }

  if analyze(recording, settings) returns found and breaks.is_broken(readings, i, found.limits) {
    prove found.trace.points[i].break_before is not none
    prove found.trace.points[i].time == readings[i].time
    prove found.trace.points[i - 1].time < readings[i].time
  }
}

// With Basal only, no reported window takes in any time in which a bolus was running or settling.
pub proof fn basal_only_has_no_bolus(
  recording: Recording,
  settings: Settings,
  minutes: Minutes,
  scale: Scale,
  side: Side,
) {
  claim if analyze(recording, settings) returns found
      and funnel.rung(found.trace, minutes, found.measure(scale, is_basal_only: true)) returns rung
      and rung.window(side) is some(window) {
    points = found.trace.points
    every turn in found.queue.turns {
      points[window.last].time <= turn.opens or turn.settled <= points[window.first].time
    }
  }

  if analyze(recording, settings) returns found
      and funnel.rung(found.trace, minutes, found.measure(scale, is_basal_only: true)) returns rung
      and rung.window(side) is some(window) {
    spans.stay_clear(found.trace, found.queue, window.first, window.last)
  }
}

// Without boluses there's no row, and nothing is added to the commanded dose or kept from a pulse.
pub proof fn no_bolus_changes_nothing(recording: Recording, settings: Settings) {
  require recording.boluses.is_empty()
  claim if analyze(recording, settings) returns found {
    found.deliveries.is_empty()
      and (every pulse in found.pulses { not pulse.slot.meets_span })
      and every point in found.trace.points {
        not point.is_in_span and point.commanded == recording.schedule.dose_by(point.time)
      }
  }

  if analyze(recording, settings) returns found {
    prove found.queue.turns.size == recording.boluses.size
    prove spans.find(found.trace, found.queue).is_empty()
    prove has_true_points(found, recording, settings)
    prove every i in 0..recording.weighings.readings.size {
      point = found.trace.points[i]
      not point.is_in_span and point.commanded == recording.schedule.dose_by(point.time)
    }

    prove every point in found.trace.points { not point.is_in_span }
    prove every pulse in found.pulses { slots.is_true(pulse.slot, found.trace.points) }
  }
}
