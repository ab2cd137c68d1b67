// The record with evaporation taken out, as a delivered dose beside the commanded one.
import fields
import ./balance { Balance }
import ./boluses { Queue }
import ./breaks { Break, Limits, is_broken }
import ./schedule { Schedule }
import ./units { Dose, Micrograms, Seconds, Strength, hour }
import ./weighings { Reading }

// A run is a stretch with no break in it, and `run_start` is the index of its first point. The
// doses are running totals, so only a difference between two points of one run means anything.
// `is_in_span` says that the time since the point before is part of a bolus's span.
pub data Point {
  time: Seconds,
  weight: Micrograms,
  delivered: Dose,
  commanded: Dose,
  break_before: Break?,
  is_in_span: Bool,
  run_start: Int,
}

// How a weight becomes a dose. `evaporation` is the weight that's lost each hour.
pub data Correction { evaporation: Micrograms, strength: Strength }

pub fn Correction.delivered(self, reading: Reading) -> Dose {
  @strength.dose_of(reading.weight + @evaporation * reading.time / hour)
}

pub type Trace { pub readonly points: List<Point> }
  claim is_in_order(@points) and has_true_runs(@points)
  claim every point in @points { point.time >= 0 }

pub spec fn is_in_order(points: [Point]) -> Bool {
  every later in 0..points.size {
    every earlier in 0..later { points[earlier].time < points[later].time }
  }
}

pub spec fn is_unbroken(points: [Point], first: Int, last: Int) -> Bool {
  every i in first + 1..last + 1 { points[i].break_before is none }
}

pub spec fn has_true_runs(points: [Point]) -> Bool {
  every i, point in points {
    0 <= point.run_start <= i
      and is_unbroken(points, point.run_start, i)
      and (point.run_start == 0 or points[point.run_start].break_before is not none)
  }
}

// Whether the points are broken wherever a reset was marked, or the weight fell too far.
pub spec fn keeps_resets(
  points: [Point],
  readings: [Reading],
  largest_fall: Micrograms,
  by_hand: [Seconds],
) -> Bool {
  points.size == readings.size and every i in 1..readings.size {
    is_reset = readings[i].is_marked
      or by_hand.has(readings[i].time)
      or readings[i - 1].weight - readings[i].weight > largest_fall
    points[i].time == readings[i].time and (not is_reset or points[i].break_before is not none)
  }
}

// Whether there's one point for each reading, with that moment's two doses, and a break just where
// there's a reason for one.
pub spec fn follows(
  points: [Point],
  readings: [Reading],
  schedule: Schedule,
  queue: Queue,
  correction: Correction,
  limits: Limits,
) -> Bool {
  points.size == readings.size and every i, reading in readings {
    point = points[i]
    evaporated = correction.evaporation * reading.time / 3600
    point.time == reading.time
      and point.weight == reading.weight
      and correction.strength.is_dose_of(point.delivered, reading.weight + evaporated)
      and point.commanded == schedule.dose_by(reading.time) + queue.dose_by(reading.time)
      and (point.break_before is not none) == is_broken(readings, i, limits)
      and point.is_in_span
        == (i > 0 and any turn in queue.turns {
          turn.opens < reading.time and readings[i - 1].time < turn.settled
        })
  }
}

pub fn Trace.new(
  balance: Balance,
  schedule: Schedule,
  correction: Correction,
  queue: Queue = Queue(),
) -> Trace {
  spec limits = balance.limits
  claim follows(result.points, balance.weighings.readings, schedule, queue, correction, limits)

  // Each break keeps its reason.
  claim every i, point in result.points {
    point.break_before == breaks.find(balance.weighings, limits)[i]
  }

  claim keeps_resets(result.points, balance.weighings.readings, limits.largest_fall, limits.by_hand)

  readings = balance.weighings.readings
  var points = List<Point>(), run_start = 0
  for i, reading in readings {
    invariant has_true_runs(points)
    invariant run_start == (points.last()?.run_start else 0)

    break_before = balance.breaks[i]
    if break_before is not none { run_start = i }
    points.push(Point {
      time: reading.time,
      weight: reading.weight,
      delivered: correction.delivered(reading),
      commanded: schedule.commanded_by(reading.time) + queue.commanded_by(reading.time),
      break_before,
      is_in_span: i > 0 and queue.is_busy(readings[i - 1].time, reading.time, queue.settling),
      run_start,
    })
  }

  Trace { points }
}

// The index of the last point at or before this time, or of the first point if there's none.
pub fn Trace.index_at(self, time: Seconds) -> Int {
  claim is_index_at(result, @points, time)

  max(@points.partition_point(point => point.time <= time) - 1, 0)
}

pub spec fn is_index_at(index: Int, points: [Point], time: Seconds) -> Bool {
  (index == 0 or (0 < index < points.size and points[index].time <= time))
    and (index + 1 >= points.size or time < points[index + 1].time)
}

// The time of the first reading at or after this time, or the time itself if there's none.
pub fn Trace.read_by(self, time: Seconds) -> Seconds {
  claim result >= time and every point in @points { point.time < time or result <= point.time }
  claim (any point in @points { point.time == result })
    or (result == time and every point in @points { point.time < time })

  @points.get(@points.partition_point(point => point.time < time))?.time else time
}

// The time of the last reading at or before this time, or the time itself if there's none.
pub fn Trace.read_before(self, time: Seconds) -> Seconds {
  claim result <= time and every point in @points { point.time > time or point.time <= result }
  claim (any point in @points { point.time == result })
    or (result == time and every point in @points { point.time > time })

  @points[..@points.partition_point(point => point.time <= time)].last()?.time else time
}

// Whether any of the time between these two is in a break.
pub fn Trace.has_break(self, from: Seconds, to: Seconds) -> Bool {
  @points[@index_at(@read_by(to))].run_start > @index_at(from)
}

pub fn Trace.duration(self) -> Seconds { @points.last()?.time else 0 }

// A break, with the times of the readings on either side, and how the weight changed between them.
// The readings that a knock may have shaken are listed together.
pub data Interruption { kind: Break, from: Seconds, key to: Seconds, jump: Micrograms }
pub Interruption is fields.Fields

pub fn Trace.interruptions(self) -> List<Interruption> {
  claim lists(result, @points, @points.size)

  var found = List<Interruption>()
  for i in 1..@points.size {
    invariant lists(found, @points, i)
    invariant every it in found { it.from < it.to }

    (before, after) = (@points[i - 1], @points[i])
    kind = after.break_before else continue
    jump = after.weight - before.weight
    var next = Interruption { kind, from: before.time, to: after.time, jump }
    if kind == :shaken
        and found.last() is some(last)
        and last.kind == kind
        and last.to == next.from {
      next = Interruption { ..next, from: last.from, jump: last.jump + jump }
      _ = found.pop()
    }

    found.push(next)
  }

  found
}

// Whether each break before the point `end` is listed, with its own time unless it's a shake.
spec fn lists(all: [Interruption], points: [Point], end: Int) -> Bool {
  every i in 1..min(end, points.size) {
    if points[i].break_before is some(kind) {
      any found in all {
        found.kind == kind
          and found.from < points[i].time <= found.to
          and (kind == :shaken or found.to == points[i].time)
      }
    }
  }
}
