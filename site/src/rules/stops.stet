// The long stops, in which water that lands isn't the next pulse's.
import ./schedule { Schedule, earliest }
import ./units { Seconds, minute }

const shortest = 10 * minute

// Water that lands this shortly before the pump runs may be its own, since two clocks can differ.
const lead = minute

// The pump was stopped at `from`, and told to run at `to`.
pub data Stop { from: Seconds, to: Seconds }

// The stops of ten minutes or more that end with the pump running.
pub type Stops { pub readonly list: List<Stop> = [] }
  claim every stop in @list { stop.to - stop.from >= 600 }
  claim every later in 0..@list.size {
    every earlier in 0..later { @list[earlier].to <= @list[later].from }
  }

pub fn Stops.new() -> Stops { Stops {} }

// The pump counts as stopped before its first rate, so the wait for that is always one of them.
pub fn Stops.of(schedule: Schedule) -> Stops {
  claim result.are_of(schedule)

  var list = List<Stop>()
  for i, change in schedule.changes {
    // The rate just before a change is that of the change before it.
    prove i < 2
      or schedule.rate_in(schedule.changes[i - 1].time - 1) == schedule.changes[i - 2].rate
    prove i < 1 or schedule.rate_in(change.time - 1) == schedule.changes[i - 1].rate
    if i > 0 and schedule.changes[i - 1].rate > 0 { continue }
    from = if i == 0 { earliest - shortest } else { schedule.changes[i - 1].time }
    if change.time - from >= shortest { list.push(Stop { from, to: change.time }) }
  }

  prove every time: Int {
    schedule.rate_in(time) == schedule.rate_in(time - 1)
      or any change in schedule.changes { change.time == time }
  }

  Stops { list }
}

// Whether each restart ends one of these stops, and each is a time at rest that ends in a restart.
pub spec fn Stops.are_of(self, schedule: Schedule) -> Bool {
  (every time: Int {
    if schedule.restarts_at(time) {
      any stop in @list { stop.to == time }
    }
  })
    and every stop in @list {
      schedule.rate_in(stop.to) > 0
        and every second in stop.from..stop.to { schedule.rate_in(second) == 0 }
    }
}

// Water that lands before this time is no part of the pulse that's due at `due`. A pump with a
// fixed interval may have one last pulse due in the stop, which is treated as a restart.
pub fn Stops.cutoff(self, due: Seconds) -> Seconds? {
  claim every stop in @list {
    if stop.to <= due { result is some(time) and time >= stop.to - 60 }
  }

  claim if result is some(time) {
    any stop in @list { stop.from < time and time == min(stop.to, due) - 60 }
  }

  count = @list.partition_point(stop => stop.from + lead < due)
  min((try @list[..count].last()).to, due) - lead
}

// The stop that's under way at this time, or else the next one.
pub fn Stops.next(self, time: Seconds) -> Stop? {
  claim if result is some(stop) { @list.has(stop) and stop.to > time }

  @list.get(@list.partition_point(stop => stop.to <= time))
}

fn stops_in(rates: [(Seconds, Int)]) -> List<(Seconds, Seconds)> {
  Stops.of(Schedule.of(rates)).list.map(stop => (max(stop.from, 0), stop.to))
}

test stops_in {
  [(0, 0), (100, 1)]                        => [(0, 100)]
  [(100, 1), (200, 0), (800, 2), (1400, 1)] => [(0, 100), (200, 800)]
  [(100, 1), (200, 0), (799, 1)]            => [(0, 100)]
  [(100, 1), (200, 0), (500, 0), (800, 1)]  => [(0, 100), (200, 800)]
  [(100, 1), (200, 0)]                      => [(0, 100)]
}
