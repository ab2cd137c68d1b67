// Puts the steps together, from a recording and its settings to all that's known about it.
import ./breaks { Limits }
import ./commands { Pulsing }
import ./episodes { Episode }
import ./evaporation { Estimate }
import ./pulses { Pulse }
import ./schedule { Schedule }
import ./trace { Correction, Trace, keeps_resets }
import ./units { Dose, Micrograms, Seconds, Strength, milligram, minute }
import ./weighings { Weighings }
import ./windows { Measure, Scale }

// A week of pulses every five seconds is fewer than this, so more means that a setting is wrong.
pub const most_pulses = 200_000

pub data Recording { weighings: Weighings, schedule: Schedule }

pub data Settings {
  pulsing: Pulsing = :fixed_size(50_000),
  strength: Strength = :u100,
  // If this is none, evaporation is measured from the recording.
  evaporation: Micrograms? = none,
  largest_fall: Size = milligram,
  resets_by_hand: List<Seconds> = [],
}

pub data Analysis {
  trace: Trace,
  schedule: Schedule,
  correction: Correction,
  estimate: Estimate?,
  pulses: List<Pulse>,
  lag: Seconds,
  episodes: List<Episode>,
  slowest_rate: Dose,
}

pub table Refusal | message: Str {
  too_short       | "The recording needs at least two readings."
  never_ran       | "The pump was never told to run while the balance was being read."
  too_many_pulses | "That would be over 200,000 pulses. Check the rates and the size of a pulse."
}

pub fn analyze(recording: Recording, settings: Settings) -> Analysis {
  // The trace is broken at each reset that's marked, and each fall that's over the threshold.
  claim if succeeds {
    keeps_resets(
      result.trace.points, recording.weighings.readings, settings.largest_fall,
      settings.resets_by_hand,
    )
  }

  // The list of pulses is the list of commands.
  claim if succeeds { lists_commands(result.pulses, recording, settings.pulsing) }

  (weighings, schedule) = (recording.weighings, recording.schedule)
  if weighings.readings.size < 2 { fail Refusal.too_short }
  end = Size.of(weighings.duration()) else fail Refusal.too_short
  slowest_rate = schedule.slowest_rate(end) else fail Refusal.never_ran
  if commands.most(schedule, settings.pulsing, end) > most_pulses { fail Refusal.too_many_pulses }

  limits = Limits {
    largest_fall: settings.largest_fall,
    longest_gap: max(3 * weighings.usual_interval(), minute),
    by_hand: settings.resets_by_hand,
  }

  estimate = evaporation.estimate(weighings, schedule, limits)
  correction = Correction {
    evaporation: settings.evaporation else estimate?.rate else 0,
    strength: settings.strength,
  }

  trace = Trace(weighings, schedule, correction, limits)
  last_digit = settings.strength.dose_of(weighings.last_digit())
  search = pulses.find(trace, commands.list(schedule, settings.pulsing, end), last_digit)
  Analysis {
    episodes: episodes.find(trace, search.pulses),
    trace,
    schedule,
    correction,
    estimate,
    pulses: search.pulses,
    lag: search.lag,
    slowest_rate,
  }
}

spec fn lists_commands(pulses: [Pulse], recording: Recording, pulsing: Pulsing) -> Bool {
  end = Size.of(recording.weighings.duration()) else return false
  commanded = commands.list(recording.schedule, pulsing, end)
  pulses.size == commanded.size and every i, pulse in pulses {
    pulse.due == commanded[i].due and pulse.size == commanded[i].size
  }
}

pub fn Analysis.measure(self, scale: Scale) -> Measure {
  Measure { scale, slowest_rate: @slowest_rate }
}

pub data Totals { delivered: Dose, commanded: Dose }

// The error as a share, or none if nothing was commanded or the share is too large to mean
// anything.
pub fn Totals.error(self) -> Int? {
  share = F64(@delivered - @commanded) / F64(@commanded) * F64(windows.whole)
  share.round().to_int(low: -1 << 50, high: 1 << 50)
}

// The doses over the whole record, leaving out both of them across each break.
pub fn Analysis.totals(self) -> Totals {
  points = @trace.points
  var totals = Totals { delivered: 0, commanded: 0 }
  for i in 1..points.size {
    if points[i].break_before is not none { continue }
    totals.delivered += points[i].delivered - points[i - 1].delivered
    totals.commanded += points[i].commanded - points[i - 1].commanded
  }

  totals
}
