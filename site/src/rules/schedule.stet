// What the pump was told to do.
import ./units { Dose, Seconds, day, hour }

// The pump may start before the balance is first read, but it's followed back only this far.
pub const earliest: Seconds = -60 * day

// From `time` on, the pump is to run at `rate`. `earlier` adds up each earlier rate times the
// seconds that it lasted, and isn't divided by the hour, so that no rounding builds up.
pub data Change { time: Seconds, rate: Dose, earlier: Int }

// The commanded rates. The pump counts as stopped until the first of them.
pub type Schedule { pub readonly changes: List<Change> = [] }
  claim every change in @changes { change.time >= earliest and change.rate >= 0 }
  claim @changes.is_empty() or @changes[0].rate > 0
  claim every later in 0..@changes.size {
    every earlier in 0..later { @changes[earlier].time < @changes[later].time }
  }
  claim every i in 1..@changes.size { @changes[i - 1].rate != @changes[i].rate }
  claim every i, change in @changes {
    change.earlier == if i == 0 { 0 } else { carried_to(@changes[i - 1], change.time) }
  }

spec fn carried_to(change: Change, time: Seconds) -> Int {
  change.earlier + change.rate * (time - change.time)
}

// The rate during one second, which is the last one that was set by then.
pub spec fn Schedule.rate_in(self, second: Seconds) -> Dose {
  @changes.last_where(change => change.time <= second)?.rate else 0
}

// The rate in each second before `time`, added up.
pub spec fn Schedule.rates_before(self, time: Seconds) -> Int {
  decreases time - earliest

  if time <= earliest { 0 } else { @rates_before(time - 1) + @rate_in(time - 1) }
}

// The dose that those rates come to, rounded down.
pub spec fn Schedule.dose_by(self, time: Seconds) -> Dose { @rates_before(time) / 3600 }

pub fn Schedule.new() -> Schedule {
  claim result.changes.is_empty()

  Schedule {}
}

// Makes a schedule from pairs of a time and a rate, which are in order of time. Those from before
// the recording are kept, since they say when the pump's next pulse is due.
pub fn Schedule.of(rates: [(Seconds, Dose)]) -> Schedule {
  // Each rate holds until the next, and the pump is stopped before the first.
  claim every second: Int {
    second < earliest or result.rate_in(second) == last_set(rates, second)
  }

  var schedule = Schedule()
  for (time, rate) in rates { schedule.set(max(time, earliest), rate) }

  schedule
}

pub spec fn last_set(rates: [(Seconds, Dose)], second: Seconds) -> Dose {
  (time, rate) = rates.last() else return 0
  if time <= second { rate } else { last_set(rates[..rates.size - 1], second) }
}

fn Schedule.set(edit self, time: Seconds, rate: Dose) {
  require rate >= 0 and time >= (@changes.last()?.time else earliest)
  claim every second: Int {
    @rate_in(second) == if second >= time { rate } else { (old self).rate_in(second) }
  }

  earlier = @rate_seconds_by(time)
  if @changes.last()?.time == some(time) { _ = @changes.pop() }
  if rate != @rate_at(time) { @changes.push(Change { time, rate, earlier }) }
}

fn Schedule.change_at(self, time: Seconds) -> Change {
  count = @changes.partition_point(change => change.time <= time)
  if count == 0 { Change { time: 0, rate: 0, earlier: 0 } } else { @changes[count - 1] }
}

fn Schedule.rate_seconds_by(self, time: Seconds) -> Int {
  change = @change_at(time)
  change.earlier + change.rate * (time - change.time)
}

pub fn Schedule.rate_at(self, time: Seconds) -> Dose {
  claim result == @rate_in(time)

  @change_at(time).rate
}

// When the pump was first told to run, or 0 if it never was.
pub fn Schedule.start(self) -> Seconds {
  claim every second: Int { second >= result or @rate_in(second) == 0 }
  claim @rate_in(result) > 0 or (result == 0 and @changes.is_empty())

  @changes.first()?.time else 0
}

// The whole dose that was commanded from the pump's start until this time.
pub fn Schedule.commanded_by(self, time: Seconds) -> Dose {
  claim result == @dose_by(time)

  proof adds_up(self, time)
  @rate_seconds_by(time) / hour
}

// When the commanded dose would reach `dose`, if the rate at `time` held from then on.
pub fn Schedule.forecast(self, time: Seconds, dose: Dose) -> Seconds? {
  rate = @rate_at(time)
  if rate == 0 { return none }
  time + max(dose * hour - @rate_seconds_by(time), 0).ceil_div(rate)
}

// The slowest rate that the pump was told to run at from 0 until `end`, or none if it never ran.
pub fn Schedule.slowest_rate(self, end: Seconds) -> Dose? {
  claim (result is none) == not @runs_before(end)
  claim if result is some(slowest) { @is_slowest(slowest, end) }

  if end <= 0 { return none }
  opening = @change_at(0)
  prove every change in @changes {
    change.time < opening.time or @rate_in(max(change.time, 0)) == change.rate
  }

  @changes
    .filter(change => change.rate > 0 and opening.time <= change.time < end)
    .map(change => change.rate)
    .min()
}

pub spec fn Schedule.runs_before(self, end: Seconds) -> Bool {
  any second in 0..end { @rate_in(second) > 0 }
}

// Whether the pump is told to run at this time, after ten minutes or more at a stop.
pub spec fn Schedule.restarts_at(self, time: Seconds) -> Bool {
  @rate_in(time) > 0 and every second in time - 600..time { @rate_in(second) == 0 }
}

pub spec fn Schedule.is_slowest(self, rate: Dose, end: Seconds) -> Bool {
  rate > 0
    and (any second in 0..end { @rate_in(second) == rate })
    and every second in 0..end { @rate_in(second) == 0 or @rate_in(second) >= rate }
}

// The running total that a change keeps is the same as adding up second by second.
proof fn adds_up(schedule: Schedule, time: Seconds) {
  claim schedule.rates_before(time)
    == if schedule.changes.last_where(change => change.time <= time) is some(change) {
      carried_to(change, time)
    } else {
      0
    }

  decreases time - earliest

  if time > earliest { adds_up(schedule, time - 1) }
}

// While the pump is told to run at `rate` or faster, it's commanded at least that rate's dose.
pub proof fn keeps_up(schedule: Schedule, rate: Dose, from: Seconds, to: Seconds) {
  require 0 <= from <= to and rate >= 0
  require every second in from..to { schedule.rate_in(second) >= rate }
  claim schedule.rates_before(to) - schedule.rates_before(from) >= rate * (to - from)
  claim schedule.dose_by(to) - schedule.dose_by(from) >= rate * (to - from) / 3600

  if from < to { keeps_up(schedule, rate, from, to - 1) }
}

// The commanded dose never goes down, so the pump is never blamed for failing to suck water back.
pub proof fn never_falls(schedule: Schedule, from: Seconds, to: Seconds) {
  require from <= to
  claim 0 <= schedule.rates_before(from) <= schedule.rates_before(to)
  claim 0 <= schedule.dose_by(from) <= schedule.dose_by(to)
}
