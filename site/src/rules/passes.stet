// Analyzes a recording, which takes more than one pass if its clocks drift or a bolus came early.
import ./analysis { Analysis, is_true, survey }
import ./boluses { Queue }
import ./commands
import ./drifts
import ./early
import ./groundwork { Groundwork }
import ./inputs { Recording, Settings }

// A week of pulses every five seconds is fewer than this, so more means that a setting is wrong.
pub const most_pulses = 200_000

// Each goes over the whole record again, and a third seldom finds anything.
const most_second_looks = 3

pub table Refusal | message: Str {
  too_short       | "The recording needs at least two readings."
  never_ran       | "The pump was never told to run while the balance was being read."
  too_many_pulses | "That would be over 200,000 pulses. Check the rates and the size of a pulse."
}

pub fn analyze(recording: Recording, settings: Settings) -> Analysis {
  // A recording is accepted unless there's one of these reasons, and the reason given is true.
  spec duration = recording.weighings.duration()
  spec is_short = recording.weighings.readings.size < 2
  spec ran = recording.schedule.runs_before(duration)
  spec has_bolus = not is_short
    and Queue.of(recording.boluses, settings.bolus_speed, settings.settling)
      .lasts_past(recording.weighings.readings[0].time)
  spec has_too_many =
    ran and commands.room_for(recording.schedule, settings.pulsing, duration) > 200_000
  claim succeeds == (not is_short and (ran or has_bolus) and not has_too_many)
  claim if fails :too_short { is_short }
  claim if fails :never_ran { not ran and not has_bolus }
  claim if fails :too_many_pulses { has_too_many }

  claim if succeeds { is_true(result, recording, settings) }

  (weighings, schedule) = (recording.weighings, recording.schedule)
  if weighings.readings.size < 2 { fail Refusal.too_short }
  end = Size(weighings.duration())
  queue = Queue.of(recording.boluses, settings.bolus_speed, settings.settling)
  slowest_rate = schedule.slowest_rate(end)
  if slowest_rate is none and not queue.lasts_past(weighings.readings[0].time) {
    fail Refusal.never_ran
  }

  if slowest_rate is not none and commands.most(schedule, settings.pulsing, end) > most_pulses {
    fail Refusal.too_many_pulses
  }

  ground = Groundwork.of(recording, settings)
  var found = drifts.best_survey(ground)

  // It takes the pulses and the boluses' figures to show which boluses came early. Measuring one
  // from earlier can uncover another, whose lack a pulse had made up for.
  for _ in 0..most_second_looks {
    invariant is_true(found, recording, settings)

    timings = early.timings(found, settings.pulsing)
    if timings == found.queue.turns.map(turn => turn.timing) { break }
    found = survey(ground, found.drift, timings)
  }

  found
}
