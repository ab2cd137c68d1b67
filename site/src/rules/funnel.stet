// The extremes at each length of window, which make the funnel.
import ./trace { Trace }
import ./units { Seconds, minute }
import ./windows { Extremes, Measure, Window }

pub type Minutes = Int where 2 <= it <= 1440, "Give a length from 2 to 1,440 minutes."

// These are round numbers that are about evenly spaced on a logarithmic axis.
pub const usual_lengths: List<Minutes> = [
  2, 3, 4, 5, 6, 7, 8, 10, 12, 15, 18, 21, 25, 30, 35, 40, 45, 52, 60, 75, 90, 105, 120, 150, 180,
  210, 240, 300, 360, 420, 480, 600, 720, 840, 1020, 1200, 1440,
]

pub table Side | label: Str {
  excess       | "Greatest excess"
  shortfall    | "Greatest shortfall"
}

// `extremes` is none if the record has no complete window this long, or all of them are left out.
pub data Rung { key minutes: Minutes, extremes: Extremes? }

pub fn Rung.length(self) -> Seconds { @minutes * minute }

pub fn Rung.window(self, side: Side) -> Window? {
  claim result == if side == :excess { @extremes?.excess } else { @extremes?.shortfall }

  found = try @extremes
  match side {
    :excess => found.excess
    :shortfall => found.shortfall
  }
}

pub fn rung(trace: Trace, minutes: Minutes, measure: Measure) -> Rung {
  claim result.minutes == minutes and is_true(result, trace, measure)

  Rung { minutes, extremes: windows.extremes(trace, minutes * minute, measure) }
}

pub fn usual_rungs(trace: Trace, measure: Measure) -> List<Rung> {
  claim every found in result { is_true(found, trace, measure) }

  // No length is left out, and they rise from two minutes to a day.
  claim result.size == usual_lengths.size
  claim every i, found in result { found.minutes == usual_lengths[i] }
  claim result.size == 37 and result[0].minutes == 2 and result[36].minutes == 1440
  claim are_rising(result)

  usual_lengths.map(minutes => rung(trace, minutes, measure))
}

// These rungs, and one for `minutes` in its place if there isn't one already.
pub fn with_length(rungs: [Rung], minutes: Minutes, trace: Trace, measure: Measure) -> List<Rung> {
  claim any found in result { found.minutes == minutes }
  claim every found in rungs { result.has(found) }
  claim every found in result {
    rungs.has(found) or (found.minutes == minutes and is_true(found, trace, measure))
  }

  claim if are_rising(rungs) { are_rising(result) }

  var all: List<Rung> = rungs
  at = rungs.find_where(it => it.minutes >= minutes) else rungs.size
  if rungs.get(at)?.minutes != some(minutes) { all.insert(at, rung(trace, minutes, measure)) }
  all
}

spec fn are_rising(rungs: [Rung]) -> Bool {
  every later in 0..rungs.size {
    every earlier in 0..later { rungs[earlier].minutes < rungs[later].minutes }
  }
}

// Whether both extremes are allowed windows of the rung's length, and no other is worse.
pub spec fn is_true(found: Rung, trace: Trace, measure: Measure) -> Bool {
  length = found.minutes * 60
  windows.bounds(found.extremes, trace.points, trace.points.size, length, measure)
    and match found.extremes {
      none => true
      some(both) => windows.is_true(both.excess, trace.points, length, measure)
        and windows.is_true(both.shortfall, trace.points, length, measure)
    }
}

// The shortest length from which no longer rung strays outside ±`tolerance`. The funnel needn't
// narrow steadily, so a rung that fits doesn't count if a longer one is outside again.
pub fn settles_at(rungs: [Rung], tolerance: Size) -> Minutes? {
  // A pump isn't passed at a length if it strays in that window or a longer one.
  claim if are_rising(rungs) and result is some(minutes) {
    (any found in rungs { found.minutes == minutes and found.extremes is not none })
      and every found in rungs { found.minutes < minutes or fits(found, tolerance) }
  }

  // Nor is it failed at a length if it doesn't.
  claim every i, found in rungs {
    if are_rising(rungs)
        and found.extremes is not none
        and rungs[i..].all(it => fits(it, tolerance)) {
      result is some(minutes) and minutes <= found.minutes
    }
  }

  var shortest: Minutes? = none
  for rung in reverse rungs {
    found = rung.extremes else continue
    if found.excess.error > tolerance or found.shortfall.error < -tolerance { break }
    shortest = rung.minutes
  }

  shortest
}

spec fn fits(found: Rung, tolerance: Int) -> Bool {
  both = found.extremes else return true
  -tolerance <= both.shortfall.error and both.excess.error <= tolerance
}
