// A pump can't flow steadily, so it turns a rate into pulses. This works out when each one is due.
import ./schedule { Schedule, never_falls }
import ./units { Dose, Seconds }

// Some pumps give a fixed dose more or less often, and others a varying dose at a fixed interval.
pub type Pulsing = fixed_size(PulseSize) | fixed_interval(PulseInterval)
pub type PulseSize = Int where it > 0
pub type PulseInterval = Int where it > 0

pub data Command { due: Seconds, size: Dose }

// The pulses that are commanded from the start of the recording until `end`.
pub fn list(schedule: Schedule, pulsing: Pulsing, end: Size) -> List<Command> {
  claim are_commanded(result, schedule, pulsing, end)

  // No pulse is empty, or due outside the recording, and none comes before an earlier one.
  claim every command in result { command.size > 0 and 0 < command.due <= end }
  claim are_in_order(result)

  match pulsing {
    :fixed_size(size) => of_size(schedule, size, end)
    :fixed_interval(interval) => at_interval(schedule, interval, end)
  }
}

pub spec fn are_in_order(commands: [Command]) -> Bool {
  every later in 0..commands.size {
    every earlier in 0..later { commands[earlier].due <= commands[later].due }
  }
}

pub spec fn are_commanded(
  commands: [Command],
  schedule: Schedule,
  pulsing: Pulsing,
  end: Seconds,
) -> Bool {
  match pulsing {
    // There's a pulse for each whole one that was commanded, due in the second that completes it.
    :fixed_size(size) => commands.size == schedule.dose_by(end) / size
      and every i, command in commands {
        command.size == size and is_reached_at(schedule, (i + 1) * size, command.due)
      }
    // Each whole interval in which anything was commanded ends with one pulse of just that much.
    :fixed_interval(interval) => are_ticks(commands, schedule, interval, end / interval)
  }
}

spec fn is_reached_at(schedule: Schedule, dose: Dose, time: Seconds) -> Bool {
  schedule.dose_by(time - 1) < dose <= schedule.dose_by(time)
}

spec fn are_ticks(commands: [Command], schedule: Schedule, interval: Seconds, ticks: Int) -> Bool {
  if ticks <= 0 { return commands.is_empty() }
  size = schedule.dose_by(ticks * interval) - schedule.dose_by((ticks - 1) * interval)
  if size == 0 { return are_ticks(commands, schedule, interval, ticks - 1) }
  last = commands.last() else return false
  last.due == ticks * interval
    and last.size == size
    and are_ticks(commands[..commands.size - 1], schedule, interval, ticks - 1)
}

// How many pulses `list` could give at most, which is quick to find.
pub fn most(schedule: Schedule, pulsing: Pulsing, end: Size) -> Int {
  claim result == room_for(schedule, pulsing, end)

  match pulsing {
    :fixed_size(size) => schedule.commanded_by(end) / size
    :fixed_interval(interval) => end / interval
  }
}

// How many whole pulses were commanded, or how many whole intervals there were.
pub spec fn room_for(schedule: Schedule, pulsing: Pulsing, end: Seconds) -> Int {
  match pulsing {
    :fixed_size(size) => schedule.dose_by(end) / size
    :fixed_interval(interval) => end / interval
  }
}

fn of_size(schedule: Schedule, size: PulseSize, end: Size) -> List<Command> {
  claim are_commanded(result, schedule, :fixed_size(size), end)
  claim every command in result { 0 < command.due <= end }
  claim are_in_order(result)

  var commands = List<Command>()
  for i in 0..schedule.commanded_by(end) / size {
    due = time_of(schedule, (i + 1) * size, end)
    prove every earlier in commands { earlier.due <= due } by {
      if due < earlier.due { never_falls(schedule, due, earlier.due - 1) }
    }

    commands.push(Command { due, size })
  }

  commands
}

// Searches by halves for the second in which the commanded dose reaches `dose`.
fn time_of(schedule: Schedule, dose: Dose, end: Size) -> Seconds {
  require 0 < dose <= schedule.commanded_by(end)
  claim is_reached_at(schedule, dose, result) and 0 < result <= end

  var low = 0, high: Int = end
  while low < high {
    invariant 0 <= low <= high <= end and schedule.dose_by(low - 1) < dose <= schedule.dose_by(high)

    middle = (low + high) / 2
    if schedule.commanded_by(middle) >= dose { high = middle } else { low = middle + 1 }
  }

  high
}

fn at_interval(schedule: Schedule, interval: PulseInterval, end: Size) -> List<Command> {
  claim are_commanded(result, schedule, :fixed_interval(interval), end)
  claim every command in result { command.size > 0 and 0 < command.due <= end }
  claim are_in_order(result)

  // The pulses add up to all that was commanded in the whole intervals.
  claim result.sum(command => command.size) == schedule.dose_by(end / interval * interval)

  var commands = List<Command>()
  for tick in 0..end / interval {
    invariant every command in commands { command.size > 0 and 0 < command.due <= tick * interval }

    due = (tick + 1) * interval
    proof never_falls(schedule, tick * interval, due)
    size = schedule.commanded_by(due) - schedule.commanded_by(tick * interval)
    if size != 0 { commands.push(Command { due, size }) }
  }

  commands
}
