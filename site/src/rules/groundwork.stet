// What every pass over a recording shares, since no drift or bolus's timing changes it.
import ./balance { Balance }
import ./breaks { Limits }
import ./clocks { Drift }
import ./commands { Command, Neighbors, are_between, are_in_order }
import ./inputs { Recording, Settings }
import ./pulses { Search }
import ./stops { Stops }
import ./trace { Trace }
import ./units { Dose, Seconds, minute }

// `commands` and `outside` are by the pump's own clock. `interval` is the usual time between
// readings, and `last_digit` is the dose that the balance's step is worth.
pub type Groundwork {
  pub readonly recording: read Recording,
  pub readonly settings: read Settings,
  pub readonly balance: Balance,
  pub readonly interval: Seconds,
  pub readonly last_digit: Dose,
  commands: List<Command>,
  outside: Neighbors,
}
  claim @recording.weighings.readings.size > 1
  claim Balance.of(@recording.weighings, @balance.limits) returns _
    and @balance == Balance.of(@recording.weighings, @balance.limits)
  claim are_set_by(@balance.limits, @recording, @settings)
  claim @settings.strength.is_dose_of(@last_digit, @balance.step)
  claim Size.of(@recording.weighings.duration()) is some(end)
    and commands.list(@recording.schedule, @settings.pulsing, end) returns _
    and commands.neighbors(@recording.schedule, @settings.pulsing, end) returns _
    and @commands == commands.list(@recording.schedule, @settings.pulsing, end)
    and @outside == commands.neighbors(@recording.schedule, @settings.pulsing, end)
  claim are_in_order(@commands) and are_between(@commands, @outside)

pub fn Groundwork.of(recording: Recording, settings: Settings) -> Groundwork {
  require recording.weighings.readings.size > 1
  claim result.recording == recording and result.settings == settings

  (weighings, schedule) = (recording.weighings, recording.schedule)
  (end, interval) = (Size(weighings.duration()), weighings.usual_interval())
  balance = Balance.of(weighings, Limits {
    largest_fall: settings.largest_fall,
    longest_gap: max(3 * interval, minute),
    by_hand: settings.resets_by_hand,
  })

  Groundwork {
    recording,
    settings,
    interval,
    last_digit: settings.strength.dose_of(balance.step),
    balance,
    commands: commands.list(schedule, settings.pulsing, end),
    outside: commands.neighbors(schedule, settings.pulsing, end),
  }
}

pub spec fn are_set_by(limits: Limits, recording: Recording, settings: Settings) -> Bool {
  limits.largest_fall == settings.largest_fall
    and limits.by_hand == settings.resets_by_hand
    and limits.longest_gap == max(3 * recording.weighings.usual_interval(), 60)
}

// The pulses and the long stops, by the balance's clock.
pub type Timetable {
  pub readonly commands: List<Command>,
  pub readonly outside: Neighbors,
  pub readonly stops: Stops,
}
  claim are_in_order(@commands) and are_between(@commands, @outside)

pub fn Groundwork.timetable(self, drift: Drift) -> Timetable {
  (moved, outside) = drift.moved(@commands, @outside)
  Timetable { commands: moved, outside, stops: Stops.of(@recording.schedule, drift: drift) }
}

// Looks for each of its pulses in the trace.
pub fn Timetable.search(self, trace: Trace, last_digit: Dose) -> Search {
  require trace.points.size > 0

  pulses.find(trace, @commands, last_digit, outside: @outside, stops: @stops)
}
