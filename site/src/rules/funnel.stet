// The extremes at each length of window, which make the funnel.
import ./trace { Trace }
import ./units { Seconds, minute }
import ./windows { Extremes, Measure, Window }

pub type Minutes = Int where 2 <= it <= 1440, "Give a length from 2 to 1,440 minutes."

// These are round numbers that are about evenly spaced on a logarithmic axis.
pub const usual_lengths: List<Minutes> = [
  2, 3, 4, 5, 6, 7, 8, 10, 12, 15, 18, 21, 25, 30, 35, 40, 45, 52, 60, 75, 90, 105, 120, 150, 180,
  210, 240, 300, 360, 420, 480, 600, 720, 840, 1020, 1200, 1440,
]

pub table Side | label: Str {
  excess       | "Greatest excess"
  shortfall    | "Greatest shortfall"
}

// `extremes` is none if the record has no complete window this long.
pub data Rung { key minutes: Minutes, extremes: Extremes? }

pub fn Rung.length(self) -> Seconds { @minutes * minute }

pub fn Rung.window(self, side: Side) -> Window? {
  found = try @extremes
  match side {
    :excess => found.excess
    :shortfall => found.shortfall
  }
}

pub fn rung(trace: Trace, minutes: Minutes, measure: Measure) -> Rung {
  claim result.minutes == minutes and is_true(result, trace, measure)

  Rung { minutes, extremes: windows.extremes(trace, minutes * minute, measure) }
}

pub fn usual_rungs(trace: Trace, measure: Measure) -> List<Rung> {
  claim every found in result { is_true(found, trace, measure) }

  usual_lengths.map(minutes => rung(trace, minutes, measure))
}

// Whether both extremes are complete windows of the rung's length, and no other is worse.
spec fn is_true(found: Rung, trace: Trace, measure: Measure) -> Bool {
  length = found.minutes * 60
  windows.bounds(found.extremes, trace.points, trace.points.size, length, measure)
    and match found.extremes {
      none => true
      some(both) => windows.is_true(both.excess, trace.points, length, measure)
        and windows.is_true(both.shortfall, trace.points, length, measure)
    }
}

// The shortest length from which no longer rung strays outside ±`tolerance`. The funnel needn't
// narrow steadily, so a rung that fits doesn't count if a longer one is outside again.
pub fn settles_at(rungs: [Rung], tolerance: Size) -> Minutes? {
  var shortest: Minutes? = none
  for rung in reverse rungs {
    found = rung.extremes else continue
    if found.excess.error > tolerance or found.shortfall.error < -tolerance { break }
    shortest = rung.minutes
  }

  shortest
}
