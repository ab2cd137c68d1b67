// A pump can't flow steadily, so it turns a rate into pulses. This works out when each one is due.
import ./schedule { Schedule, never_falls }
import ./units { Dose, Seconds }

// Some pumps give a fixed dose more or less often, and others a varying dose at a fixed interval.
pub type Pulsing = fixed_size(PulseSize) | fixed_interval(PulseInterval)
pub type PulseSize = Int where it > 0
pub type PulseInterval = Int where it > 0

// `slip` is how far a drift of the pump's clock has moved `due` from the time that was commanded.
pub data Command { due: Seconds, size: Dose, slip: Seconds = 0 }

// When the pulses just outside the recording are due, if the pump has any there. They aren't
// listed, but their drops may land within it.
pub data Neighbors { before: Seconds? = none, after: Seconds? = none }

// The pulses that are commanded from the start of the recording until `end`.
pub fn list(schedule: Schedule, pulsing: Pulsing, end: Size) -> List<Command> {
  claim are_commanded(result, schedule, pulsing, end)

  // No pulse is empty, or due outside the recording, and none comes before an earlier one.
  claim every command in result { command.size > 0 and 0 < command.due <= end }
  claim are_in_order(result)

  match pulsing {
    :fixed_size(size) => of_size(schedule, size, end)
    :fixed_interval(interval) => at_interval(schedule, interval, end)
  }
}

pub spec fn are_in_order(commands: [Command]) -> Bool {
  every later in 0..commands.size {
    every earlier in 0..later { commands[earlier].due <= commands[later].due }
  }
}

pub spec fn are_between(commands: [Command], outside: Neighbors) -> Bool {
  every command in commands {
    (outside.before else 0) <= 0 < command.due <= (outside.after else command.due)
  }
}

pub spec fn are_commanded(
  commands: [Command],
  schedule: Schedule,
  pulsing: Pulsing,
  end: Seconds,
) -> Bool {
  match pulsing {
    // There's a pulse for each whole one that was commanded, due in the second that completes it.
    :fixed_size(size) => commands.size == room_for(schedule, pulsing, end)
      and every i, command in commands {
        number = schedule.dose_by(0) / size + i + 1
        command.size == size and is_reached_at(schedule, number * size, command.due)
      }
    // Each whole interval in which anything was commanded ends with one pulse of just that much.
    :fixed_interval(interval) =>
      are_ticks(commands, schedule, interval, room_for(schedule, pulsing, end))
  }
}

spec fn is_reached_at(schedule: Schedule, dose: Dose, time: Seconds) -> Bool {
  schedule.dose_by(time - 1) < dose <= schedule.dose_by(time)
}

spec fn are_ticks(
  commands: [Command],
  schedule: Schedule,
  interval: PulseInterval,
  ticks: Int,
) -> Bool {
  if ticks <= 0 { return commands.is_empty() }
  due = tick_by(schedule, interval, 0) + ticks * interval
  size = schedule.dose_by(due) - schedule.dose_by(due - interval)
  if size == 0 { return are_ticks(commands, schedule, interval, ticks - 1) }
  last = commands.last() else return false
  last.due == due
    and last.size == size
    and are_ticks(commands[..commands.size - 1], schedule, interval, ticks - 1)
}

// The last time at or before `time` that's a whole number of intervals from the pump's start.
fn tick_by(schedule: Schedule, interval: PulseInterval, time: Seconds) -> Seconds {
  claim time - interval < result <= time and (result - schedule.start()) % interval == 0

  time - (time - schedule.start()).floor_mod(interval)
}

// How many pulses `list` could give at most, which is quick to find.
pub fn most(schedule: Schedule, pulsing: Pulsing, end: Size) -> Int {
  claim result == room_for(schedule, pulsing, end)

  match pulsing {
    :fixed_size(size) => schedule.commanded_by(end) / size - schedule.commanded_by(0) / size
    :fixed_interval(interval) => (end - tick_by(schedule, interval, 0)) / interval
  }
}

// How many pulses were completed during the recording, or how many intervals were.
pub spec fn room_for(schedule: Schedule, pulsing: Pulsing, end: Seconds) -> Int {
  match pulsing {
    :fixed_size(size) => schedule.dose_by(end) / size - schedule.dose_by(0) / size
    :fixed_interval(interval) => (end - tick_by(schedule, interval, 0)) / interval
  }
}

fn of_size(schedule: Schedule, size: PulseSize, end: Size) -> List<Command> {
  claim are_commanded(result, schedule, :fixed_size(size), end)
  claim every command in result { 0 < command.due <= end }
  claim are_in_order(result)

  proof never_falls(schedule, 0, end)
  given = schedule.commanded_by(0) / size
  var commands = List<Command>()
  for i in 0..schedule.commanded_by(end) / size - given {
    due = time_of(schedule, (given + i + 1) * size, 0, end)
    prove every earlier in commands { earlier.due <= due } by {
      if due < earlier.due { never_falls(schedule, due, earlier.due - 1) }
    }

    commands.push(Command { due, size })
  }

  commands
}

// Searches by halves for the second in which the commanded dose reaches `dose`.
fn time_of(schedule: Schedule, dose: Dose, from: Seconds, to: Seconds) -> Seconds {
  require from < to and schedule.commanded_by(from) < dose <= schedule.commanded_by(to)
  claim is_reached_at(schedule, dose, result) and from < result <= to

  var low = from + 1, high = to
  while low < high {
    invariant from < low <= high <= to
      and schedule.dose_by(low - 1) < dose <= schedule.dose_by(high)

    middle = low + (high - low) / 2
    if schedule.commanded_by(middle) >= dose { high = middle } else { low = middle + 1 }
  }

  high
}

fn at_interval(schedule: Schedule, interval: PulseInterval, end: Size) -> List<Command> {
  claim are_commanded(result, schedule, :fixed_interval(interval), end)
  claim every command in result { command.size > 0 and 0 < command.due <= end }
  claim are_in_order(result)

  // The pulses add up to all that was commanded in the whole intervals.
  spec from = tick_by(schedule, interval, 0)
  claim result.sum(command => command.size)
    == schedule.dose_by(from + (end - from) / interval * interval) - schedule.dose_by(from)

  origin = tick_by(schedule, interval, 0)
  var commands = List<Command>()
  for tick in 0..(end - origin) / interval {
    invariant commands.sum(command => command.size)
      == schedule.dose_by(origin + tick * interval) - schedule.dose_by(origin)

    began = origin + tick * interval
    due = began + interval
    proof never_falls(schedule, began, due)
    size = schedule.commanded_by(due) - schedule.commanded_by(began)
    if size != 0 { commands.push(Command { due, size }) }
  }

  commands
}

// A pump's start counts as a pulse, since one that's running as its log begins may just have given
// one. The last rate is taken to hold after `end`.
pub fn neighbors(schedule: Schedule, pulsing: Pulsing, end: Size) -> Neighbors {
  claim (result.before else 0) <= 0 and (result.after else end) >= end

  // A running pump has a neighbor at that end. One that starts later, or has finished, has none.
  claim if schedule.rate_in(0) > 0 { result.before is not none }
  claim if schedule.start() > 0 { result.before is none }
  claim if schedule.rate_in(end) > 0 { result.after is not none }
  claim if schedule.rate_in(end) == 0 and result.after is not none {
    pulsing is :fixed_interval(interval)
      and schedule.dose_by(tick_by(schedule, interval, end)) < schedule.dose_by(end)
  }

  Neighbors { before: last_before(schedule, pulsing), after: next_after(schedule, pulsing, end) }
}

fn last_before(schedule: Schedule, pulsing: Pulsing) -> Seconds? {
  start = schedule.start()
  if start > 0 { return none }
  match pulsing {
    :fixed_size(size) => {
      given = schedule.commanded_by(0) / size * size
      if given <= schedule.commanded_by(start) { start } else { time_of(schedule, given, start, 0) }
    }
    :fixed_interval(interval) => {
      tick = tick_by(schedule, interval, 0)
      had_dose = schedule.commanded_by(tick - interval) < schedule.commanded_by(tick)
      if had_dose or schedule.rate_at(0) > 0 { tick } else { none }
    }
  }
}

fn next_after(schedule: Schedule, pulsing: Pulsing, end: Size) -> Seconds? {
  match pulsing {
    :fixed_size(size) => schedule.forecast(end, (schedule.commanded_by(end) / size + 1) * size)
    :fixed_interval(interval) => {
      tick = tick_by(schedule, interval, end)
      has_dose = schedule.commanded_by(tick) < schedule.commanded_by(end)
      if has_dose or schedule.rate_at(end) > 0 { tick + interval } else { none }
    }
  }
}
