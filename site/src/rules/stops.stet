// The long stops, in which water that lands isn't the next pulse's.
import ./clocks { Drift, clock_slack }
import ./schedule { Schedule, earliest }
import ./units { Seconds, minute }

const shortest = 10 * minute

// The pump was stopped at `from`, and told to run at `to`, by the balance's clock.
pub data Stop { from: Seconds, to: Seconds }

// The stops of ten minutes or more that end with the pump running.
pub type Stops { pub readonly list: List<Stop> = [] }
  claim every stop in @list { stop.to - stop.from > 60 }
  claim every later in 0..@list.size {
    every earlier in 0..later { @list[earlier].to <= @list[later].from }
  }

pub fn Stops.new() -> Stops { Stops {} }

// The pump counts as stopped before its first rate, so the wait for that is always one of them.
pub fn Stops.of(schedule: Schedule, drift: Drift = Drift {}) -> Stops {
  claim result.are_of(schedule, drift)

  var list = List<Stop>()
  for i, change in schedule.changes {
    invariant every stop in list { is_true(stop, schedule, drift) }

    // The rate just before a change is that of the change before it.
    prove i < 2
      or schedule.rate_in(schedule.changes[i - 1].time - 1) == schedule.changes[i - 2].rate
    prove i < 1 or schedule.rate_in(change.time - 1) == schedule.changes[i - 1].rate
    if i > 0 and schedule.changes[i - 1].rate > 0 { continue }
    from = if i == 0 { earliest - shortest } else { schedule.changes[i - 1].time }
    if change.time - from >= shortest {
      list.push(Stop { from: drift.at(from), to: drift.at(change.time) })
    }
  }

  prove every time: Int {
    schedule.rate_in(time) == schedule.rate_in(time - 1)
      or any change in schedule.changes { change.time == time }
  }

  Stops { list }
}

// Whether each restart ends one of these stops, and each is ten minutes at rest that end in one.
pub spec fn Stops.are_of(self, schedule: Schedule, drift: Drift) -> Bool {
  (every time: Int {
    if schedule.restarts_at(time) {
      any stop in @list { stop.to == drift.on_balance(time) }
    }
  }) and every stop in @list { is_true(stop, schedule, drift) }
}

pub proof fn end_at_a_restart(stops: Stops, schedule: Schedule, drift: Drift, restart: Seconds) {
  require stops.are_of(schedule, drift) and schedule.restarts_at(restart)
  claim any stop in stops.list { stop.to == drift.on_balance(restart) }
}

spec fn is_true(stop: Stop, schedule: Schedule, drift: Drift) -> Bool {
  any change in schedule.changes {
    any from in earliest - 600..change.time {
      is_rest(from, change.time, schedule)
        and stop.from == drift.on_balance(from)
        and stop.to == drift.on_balance(change.time)
    }
  }
}

spec fn is_rest(from: Seconds, to: Seconds, schedule: Schedule) -> Bool {
  to - from >= 600
    and schedule.rate_in(to) > 0
    and every second in from..to { schedule.rate_in(second) == 0 }
}

// Water that lands before this time is no part of the pulse that's due at `due`. A pump with a
// fixed interval may have one last pulse due in the stop, which is treated as a restart.
pub fn Stops.cutoff(self, due: Seconds) -> Seconds? {
  claim every stop in @list {
    if stop.to <= due { result is some(time) and time >= stop.to - 60 }
  }

  claim if result is some(time) {
    any stop in @list { stop.from < time and time == min(stop.to, due) - 60 }
  }

  count = @list.partition_point(stop => stop.from + clock_slack < due)
  min((try @list[..count].last()).to, due) - clock_slack
}

// The stop that's under way at this time, or else the next one.
pub fn Stops.next(self, time: Seconds) -> Stop? {
  claim if result is some(stop) { @list.has(stop) and stop.to > time }

  @list.get(@list.partition_point(stop => stop.to <= time))
}

fn stops_in(rates: [(Seconds, Int)]) -> List<(Seconds, Seconds)> {
  Stops.of(Schedule.of(rates)).list.map(stop => (max(stop.from, 0), stop.to))
}

test stops_in {
  [(0, 0), (100, 1)]                        => [(0, 100)]
  [(100, 1), (200, 0), (800, 2), (1400, 1)] => [(0, 100), (200, 800)]
  [(100, 1), (200, 0), (799, 1)]            => [(0, 100)]
  [(100, 1), (200, 0), (500, 0), (800, 1)]  => [(0, 100), (200, 800)]
  [(100, 1), (200, 0)]                      => [(0, 100)]
}
