// What the pump was told to do.
import ./units { Dose, Seconds, hour }

// From `time` on, the pump is to run at `rate`. `earlier` adds up each earlier rate times the
// seconds that it lasted, and isn't divided by the hour, so that no rounding builds up.
pub data Change { time: Seconds, rate: Dose, earlier: Int }

// The commanded rates. The pump counts as stopped until the first of them.
pub type Schedule { pub readonly changes: List<Change> = [] }

pub fn Schedule.new() -> Schedule { Schedule {} }

// Makes a schedule from pairs of a time and a rate, which are in order of time. A rate that was set
// before the recording began takes effect at its start.
pub fn Schedule.of(rates: [(Seconds, Dose)]) -> Schedule {
  var schedule = Schedule()
  for (time, rate) in rates { schedule.set(max(time, 0), rate) }
  schedule
}

fn Schedule.set(edit self, time: Seconds, rate: Dose) {
  earlier = @rate_seconds_by(time)
  if @changes.last()?.time == some(time) { _ = @changes.pop() }
  if rate != @rate_at(time) { @changes.push(Change { time, rate, earlier }) }
}

fn Schedule.change_at(self, time: Seconds) -> Change {
  count = @changes.partition_point(change => change.time <= time)
  if count == 0 { Change { time: 0, rate: 0, earlier: 0 } } else { @changes[count - 1] }
}

fn Schedule.rate_seconds_by(self, time: Seconds) -> Int {
  change = @change_at(time)
  change.earlier + change.rate * (time - change.time)
}

pub fn Schedule.rate_at(self, time: Seconds) -> Dose { @change_at(time).rate }

// The whole dose that was commanded from the start until this time.
pub fn Schedule.commanded_by(self, time: Seconds) -> Dose { @rate_seconds_by(time) / hour }

// The slowest rate that the pump was told to run at before `end`, or none if it never ran.
pub fn Schedule.slowest_rate(self, end: Seconds) -> Dose? {
  @changes.filter(change => change.rate > 0 and change.time < end).map(change => change.rate).min()
}
