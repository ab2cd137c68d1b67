// All that's known about a recording, and the one pass over it that finds that.
import ./balance { Balance }
import ./boluses { Queue, Timing }
import ./breaks { Limits }
import ./clocks { Drift }
import ./commands
import ./deliveries { Delivery }
import ./episodes { Episode }
import ./evaporation { Estimate }
import ./groundwork { Groundwork, Timetable, are_set_by }
import ./inputs { Recording, Settings }
import ./pulses { Pulse }
import ./schedule { Schedule }
import ./signs { Sign }
import ./spans
import ./strays { Stray }
import ./trace { Correction, Trace, keeps_resets }
import ./units { Dose, Seconds }
import ./windows { Measure, Scale }

// Only this file can make one, so its claims hold for whatever the page shows. `last_digit` is the
// dose that the last digit of the balance is worth, and `slowest_rate` is none if the basal never
// ran.
pub type Analysis {
  pub readonly trace: Trace,
  pub readonly schedule: Schedule,
  pub readonly queue: Queue,
  pub readonly correction: Correction,
  pub readonly estimate: Estimate?,
  pub readonly pulses: List<Pulse>,
  pub readonly strays: List<Stray>,
  pub readonly episodes: List<Episode>,
  pub readonly deliveries: List<Delivery>,
  pub readonly drift: Drift,
  pub readonly lag: Seconds,
  pub readonly slowest_rate: Dose?,
  pub readonly timetable: Timetable,
  signs: List<Sign>,
  pub readonly limits: Limits,
  pub readonly last_digit: Dose,
}

// `timings` says which boluses came early. It takes the other passes to find those, and the drift.
pub fn survey(ground: Groundwork, drift: Drift, timings: [Timing]) -> Analysis {
  claim is_true(result, ground.recording, ground.settings)

  (recording, settings, last_digit) = (ground.recording, ground.settings, ground.last_digit)
  schedule = recording.schedule
  queue = Queue.of(
    recording.boluses,
    settings.bolus_speed,
    settings.settling,
    timings: timings,
    drift: drift,
  )
  estimate = evaporation.estimate(ground.balance, schedule, queue: queue)
  correction = Correction {
    evaporation: settings.evaporation else estimate?.rate else 0,
    strength: settings.strength,
  }

  trace = Trace(ground.balance, schedule, correction, queue: queue)
  timetable = ground.timetable(drift)
  search = timetable.search(trace, last_digit)
  in_stops = strays.find(trace, search, last_digit)
  shown = signs.of(search.pulses, in_stops, trace.points)
  Analysis {
    episodes: episodes.find(trace, shown),
    deliveries: deliveries.find(
      trace,
      spans.find(trace, queue),
      search.pulses,
      search.lag,
      last_digit,
    ),
    signs: shown,
    timetable,
    drift,
    trace,
    schedule,
    queue,
    correction,
    estimate,
    pulses: search.pulses,
    strays: in_stops,
    limits: ground.balance.limits,
    last_digit,
    lag: search.lag,
    slowest_rate: schedule.slowest_rate(Size(recording.weighings.duration())),
  }
}

pub spec fn is_true(found: Analysis, recording: Recording, settings: Settings) -> Bool {
  points = found.trace.points
  has_true_points(found, recording, settings)
    and has_true_pulses(found, recording, settings)
    and has_true_boluses(found)
    and strays.are_true(found.strays, found.pulses, points, found.last_digit)
    and signs.account_for(found.signs, found.pulses, found.strays, points)
    and episodes.account_for(found.episodes, found.signs, points)
    and keeps_resets(
      points, recording.weighings.readings, settings.largest_fall, settings.resets_by_hand,
    )
}

// Whether the points have this recording's doses and breaks, under these settings.
pub spec fn has_true_points(found: Analysis, recording: Recording, settings: Settings) -> Bool {
  (weighings, schedule) = (recording.weighings, recording.schedule)
  trace.follows(
    found.trace.points, weighings.readings, schedule, found.queue, found.correction, found.limits,
  )
    and found.schedule == schedule
    and found.queue.turns.map(turn => turn.bolus) == recording.boluses
    and found.queue.speed == settings.bolus_speed
    and found.queue.settling == settings.settling
    and found.queue.drift == found.drift
    and match found.slowest_rate {
      some(rate) => schedule.is_slowest(rate, weighings.duration())
      none => not schedule.runs_before(weighings.duration())
    }
    and are_set_by(found.limits, recording, settings)
    and found.correction.strength == settings.strength
    and found.estimate
      == evaporation.estimate(Balance.of(weighings, found.limits), schedule, queue: found.queue)
    and found.correction.evaporation == (settings.evaporation else found.estimate?.rate else 0)
}

// Whether the pulses are this recording's commands, each fairly judged in a slot of its own.
spec fn has_true_pulses(found: Analysis, recording: Recording, settings: Settings) -> Bool {
  end = Size.of(recording.weighings.duration()) else return false
  commanded = commands.list(recording.schedule, settings.pulsing, end)
  outside = commands.neighbors(recording.schedule, settings.pulsing, end)
  timetable = found.timetable
  commands.are_commanded(commanded, recording.schedule, settings.pulsing, end)
    and settings.strength.is_dose_of(
      found.last_digit,
      Balance.of(recording.weighings, found.limits).step,
    )
    and found.drift.moves(commanded, outside, timetable.commands, timetable.outside)
    and pulses.are_judged(
      found.pulses, timetable.commands, timetable.outside, timetable.stops, found.trace.points,
      found.last_digit, found.lag,
    )
    and timetable.stops.are_of(recording.schedule, found.drift)
    and pulses.are_unprimed(found.pulses, timetable.stops, found.trace.points)
    and pulses.are_apart(found.pulses, found.trace.points)
    and pulses.is_within_reach(found.lag, found.pulses)
}

// Whether each bolus is in one row, which is fairly measured over its span.
spec fn has_true_boluses(found: Analysis) -> Bool {
  all = spans.find(found.trace, found.queue)
  spans.are_true(all, found.trace, found.queue)
    and deliveries.are_true(
      found.deliveries, all, found.pulses, found.lag, found.trace, found.last_digit,
    )
}

// With no basal there's no floor under a percentage, so the page shows only units.
pub fn Analysis.measure(self, scale: Scale, is_basal_only: Bool = false) -> Measure {
  claim result.scale == scale and result.slowest_rate == (@slowest_rate else 0)
  claim result.is_basal_only == is_basal_only

  Measure { scale, slowest_rate: @slowest_rate else 0, is_basal_only }
}
