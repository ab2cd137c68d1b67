// A pump can't flow steadily, so it turns a rate into pulses. This works out when each one is due.
import ./schedule { Schedule }
import ./units { Dose, Seconds }

// Some pumps give a fixed dose more or less often, and others a varying dose at a fixed interval.
pub type Pulsing = fixed_size(PulseSize) | fixed_interval(PulseInterval)
pub type PulseSize = Int where it > 0
pub type PulseInterval = Int where it > 0

pub data Command { due: Seconds, size: Dose }

// The pulses that are commanded from the start of the recording until `end`.
pub fn list(schedule: Schedule, pulsing: Pulsing, end: Size) -> List<Command> {
  match pulsing {
    :fixed_size(size) => of_size(schedule, size, end)
    :fixed_interval(interval) => at_interval(schedule, interval, end)
  }
}

// How many pulses `list` could give at most, which is quick to find.
pub fn most(schedule: Schedule, pulsing: Pulsing, end: Size) -> Int {
  match pulsing {
    :fixed_size(size) => schedule.commanded_by(end) / size
    :fixed_interval(interval) => end / interval
  }
}

fn of_size(schedule: Schedule, size: PulseSize, end: Size) -> List<Command> {
  // There's a pulse for each whole one that was commanded, due in the second that completes it.
  claim result.size == max(schedule.commanded_by(end) / size, 0)
  claim every i, command in result {
    command.size == size and is_reached_at(schedule, (i + 1) * size, command.due)
  }

  var commands = List<Command>()
  for i in 0..schedule.commanded_by(end) / size {
    commands.push(Command { due: time_of(schedule, (i + 1) * size, end), size })
  }

  commands
}

spec fn is_reached_at(schedule: Schedule, dose: Dose, time: Seconds) -> Bool {
  0 <= time <= Int.max_value()
    and schedule.commanded_by(time) >= dose
    and (time == 0 or schedule.commanded_by(time - 1) < dose)
}

// Searches by halves for the second in which the commanded dose reaches `dose`.
fn time_of(schedule: Schedule, dose: Dose, end: Size) -> Seconds {
  require schedule.commanded_by(end) >= dose
  claim is_reached_at(schedule, dose, result)

  var low = 0, high: Int = end
  while low < high {
    invariant 0 <= low <= high <= end and schedule.commanded_by(high) >= dose

    middle = (low + high) / 2
    if schedule.commanded_by(middle) >= dose { high = middle } else { low = middle + 1 }
  }

  high
}

fn at_interval(schedule: Schedule, interval: PulseInterval, end: Size) -> List<Command> {
  // The pulses add up to all that was commanded in the whole intervals.
  claim result.sum(command => command.size)
    == schedule.commanded_by(end / interval * interval) - schedule.commanded_by(0)

  var commands = List<Command>()
  for tick in 0..end / interval {
    due = (tick + 1) * interval
    size = schedule.commanded_by(due) - schedule.commanded_by(tick * interval)
    if size != 0 { commands.push(Command { due, size }) }
  }

  commands
}
