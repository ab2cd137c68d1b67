// All that's known about a recording, and the one pass over it that finds that.
import ./boluses { Queue, Timing }
import ./breaks { Limits }
import ./clocks { Drift }
import ./commands { Command, Neighbors }
import ./deliveries { Delivery }
import ./episodes { Episode }
import ./evaporation { Estimate }
import ./inputs { Recording, Settings }
import ./pulses { Pulse }
import ./readability
import ./schedule { Schedule }
import ./signs { Sign }
import ./spans
import ./stops { Stops }
import ./strays { Stray }
import ./trace { Correction, Trace, keeps_resets }
import ./units { Dose, Seconds, minute }
import ./windows { Measure, Scale }

// Only this file can make one, so its claims hold for whatever the page shows. `last_digit` is the
// dose that the last digit of the balance is worth, and `slowest_rate` is none if the basal never
// ran.
pub type Analysis {
  pub readonly trace: Trace,
  pub readonly schedule: Schedule,
  pub readonly queue: Queue,
  pub readonly correction: Correction,
  pub readonly estimate: Estimate?,
  pub readonly pulses: List<Pulse>,
  pub readonly strays: List<Stray>,
  pub readonly episodes: List<Episode>,
  pub readonly deliveries: List<Delivery>,
  pub readonly drift: Drift,
  pub readonly lag: Seconds,
  pub readonly slowest_rate: Dose?,
  expected: List<Command>,
  pub readonly outside: Neighbors,
  pub readonly stops: Stops,
  signs: List<Sign>,
  pub readonly limits: Limits,
  pub readonly last_digit: Dose,
}

// `timings` says which boluses came early. It takes passes.stet to find those, and the drift.
pub fn survey(
  recording: Recording,
  settings: Settings,
  drift: Drift,
  timings: [Timing],
) -> Analysis {
  require recording.weighings.readings.size > 1
  claim is_true(result, recording, settings)

  (weighings, schedule) = (recording.weighings, recording.schedule)
  end = Size(weighings.duration())
  queue = Queue.of(
    recording.boluses,
    settings.bolus_speed,
    settings.settling,
    timings: timings,
    drift: drift,
  )
  limits = Limits {
    largest_fall: settings.largest_fall,
    longest_gap: max(3 * weighings.usual_interval(), minute),
    by_hand: settings.resets_by_hand,
  }

  estimate = evaporation.estimate(weighings, schedule, limits, queue: queue)
  correction = Correction {
    evaporation: settings.evaporation else estimate?.rate else 0,
    strength: settings.strength,
  }

  trace = Trace(weighings, schedule, correction, limits, queue: queue)
  last_digit = settings.strength.dose_of(readability.of(weighings, limits))
  (expected, outside) = drift.moved(
    commands.list(schedule, settings.pulsing, end),
    commands.neighbors(schedule, settings.pulsing, end),
  )
  stops = Stops.of(schedule, drift: drift)
  search = pulses.find(trace, expected, last_digit, outside: outside, stops: stops)
  in_stops = strays.find(trace, search, last_digit)
  shown = signs.of(search.pulses, in_stops, trace.points)
  Analysis {
    episodes: episodes.find(trace, shown),
    deliveries: deliveries.find(
      trace,
      spans.find(trace, queue),
      search.pulses,
      search.lag,
      last_digit,
    ),
    signs: shown,
    expected,
    outside,
    stops,
    drift,
    trace,
    schedule,
    queue,
    correction,
    estimate,
    pulses: search.pulses,
    strays: in_stops,
    limits,
    last_digit,
    lag: search.lag,
    slowest_rate: schedule.slowest_rate(end),
  }
}

pub spec fn is_true(found: Analysis, recording: Recording, settings: Settings) -> Bool {
  points = found.trace.points
  has_true_points(found, recording, settings)
    and has_true_pulses(found, recording, settings)
    and has_true_boluses(found)
    and strays.are_true(found.strays, found.pulses, points, found.last_digit)
    and signs.account_for(found.signs, found.pulses, found.strays, points)
    and episodes.account_for(found.episodes, found.signs, points)
    and keeps_resets(
      points, recording.weighings.readings, settings.largest_fall, settings.resets_by_hand,
    )
}

// Whether the points have this recording's doses and breaks, under these settings.
pub spec fn has_true_points(found: Analysis, recording: Recording, settings: Settings) -> Bool {
  (weighings, schedule) = (recording.weighings, recording.schedule)
  trace.follows(
    found.trace.points, weighings.readings, schedule, found.queue, found.correction, found.limits,
  )
    and found.schedule == schedule
    and found.queue.turns.map(turn => turn.bolus) == recording.boluses
    and found.queue.speed == settings.bolus_speed
    and found.queue.settling == settings.settling
    and found.queue.drift == found.drift
    and match found.slowest_rate {
      some(rate) => schedule.is_slowest(rate, weighings.duration())
      none => not schedule.runs_before(weighings.duration())
    }
    and found.limits.largest_fall == settings.largest_fall
    and found.limits.by_hand == settings.resets_by_hand
    and found.limits.longest_gap == max(3 * weighings.usual_interval(), 60)
    and found.correction.strength == settings.strength
    and found.estimate
      == evaporation.estimate(weighings, schedule, found.limits, queue: found.queue)
    and found.correction.evaporation == (settings.evaporation else found.estimate?.rate else 0)
}

// Whether the pulses are this recording's commands, each fairly judged in a slot of its own.
spec fn has_true_pulses(found: Analysis, recording: Recording, settings: Settings) -> Bool {
  end = Size.of(recording.weighings.duration()) else return false
  commanded = commands.list(recording.schedule, settings.pulsing, end)
  outside = commands.neighbors(recording.schedule, settings.pulsing, end)
  commands.are_commanded(commanded, recording.schedule, settings.pulsing, end)
    and settings.strength.is_dose_of(
      found.last_digit,
      readability.of(recording.weighings, found.limits),
    )
    and found.drift.moves(commanded, outside, found.expected, found.outside)
    and pulses.are_judged(
      found.pulses, found.expected, found.outside, found.stops, found.trace.points,
      found.last_digit, found.lag,
    )
    and found.stops.are_of(recording.schedule, found.drift)
    and pulses.are_unprimed(found.pulses, found.stops, found.trace.points)
    and pulses.are_apart(found.pulses, found.trace.points)
    and pulses.is_within_reach(found.lag, found.pulses)
}

// Whether each bolus is in one row, which is fairly measured over its span.
spec fn has_true_boluses(found: Analysis) -> Bool {
  all = spans.find(found.trace, found.queue)
  spans.are_true(all, found.trace, found.queue)
    and deliveries.are_true(
      found.deliveries, all, found.pulses, found.lag, found.trace, found.last_digit,
    )
}

// With no basal there's no floor under a percentage, so the page shows only units.
pub fn Analysis.measure(self, scale: Scale, is_basal_only: Bool = false) -> Measure {
  claim result.scale == scale and result.slowest_rate == (@slowest_rate else 0)
  claim result.is_basal_only == is_basal_only

  Measure { scale, slowest_rate: @slowest_rate else 0, is_basal_only }
}
