// Slides a window along the record, to find its greatest excess and shortfall.
import ./trace { Point, Trace, is_unbroken }
import ./units { Dose, Seconds, hour }

pub table Scale | label: Str {
  percent       | "Percent"
  units         | "Units"
}

// How a window's error is measured. `slowest_rate` is the slowest that the pump was told to run.
// `is_basal_only` leaves out the windows that overlap a bolus's span.
pub data Measure { scale: Scale, slowest_rate: Dose, is_basal_only: Bool = false }

// A share is counted in millionths, so this is 100%.
pub const whole = 1_000_000

// The error from one point to another, which is a share or a dose, according to the scale.
pub fn Measure.error(self, from: Point, to: Point) -> Int {
  claim result == @true_error(from, to)

  spec delivered = to.delivered - from.delivered
  spec commanded = to.commanded - from.commanded
  claim if @scale == :units { result == delivered - commanded }

  // An excess is never shown as a shortfall, or the reverse.
  claim if delivered >= commanded { result >= 0 }
  claim if delivered <= commanded { result <= 0 }

  // If the pump was told to give at least its slowest rate, a share is of the commanded dose.
  claim if @scale == :percent and commanded >= max(@floor(from, to), 1) {
    result == (delivered - commanded) * whole / commanded
  }

  dose = to.commanded - from.commanded
  surplus = to.delivered - from.delivered - dose
  match @scale {
    :units => surplus
    // A share of nothing has no meaning, and a share of next to nothing would swamp the funnel.
    // This floor lets windows in which the pump was stopped be compared with all the others.
    :percent => surplus * whole / max(max(dose, @slowest_dose(from, to)), 1)
  }
}

// A share is in millionths, rounded toward zero. It's of the commanded dose, or of the floor if a
// stop made that the larger.
pub spec fn Measure.true_error(self, from: Point, to: Point) -> Int {
  (delivered, commanded) = (to.delivered - from.delivered, to.commanded - from.commanded)
  if @scale == :units { return delivered - commanded }
  base = if commanded >= @floor(from, to) { commanded } else { @floor(from, to) }
  (delivered - commanded) * 1_000_000 / max(base, 1)
}

pub spec fn Measure.floor(self, from: Point, to: Point) -> Dose {
  @slowest_rate * (to.time - from.time) / 3600
}

pub fn Measure.slowest_dose(self, from: Point, to: Point) -> Dose {
  claim result == @floor(from, to)

  @slowest_rate * (to.time - from.time) / hour
}

// A window is measured from the point `first` to the point `last`.
pub data Window { first: Int, last: Int, error: Int }

// `excess` has the highest error and `shortfall` the lowest, whatever their signs are.
pub data Extremes { excess: Window, shortfall: Window }

// A complete window begins at a reading, and the record goes on without a break for its whole
// length. It's measured up to its last reading, which has to be in its last tenth. If the readings
// are evenly spaced and the length is a multiple of their interval, that one is right at its end.
pub spec fn is_complete(points: [Point], first: Int, last: Int, length: Seconds) -> Bool {
  if not (0 <= first < last < points.size) { return false }
  span = points[last].time - points[first].time
  9 * length <= 10 * span
    and span <= length
    and is_unbroken(points, first, last)
    and (span == length
      or (last + 1 < points.size
        and points[last + 1].break_before is none
        and points[last + 1].time - points[first].time > length))
}

// Whether a window is complete, and isn't left out. It may touch a span at either end.
pub spec fn is_allowed(
  points: [Point],
  first: Int,
  last: Int,
  length: Seconds,
  measure: Measure,
) -> Bool {
  is_complete(points, first, last, length)
    and (not measure.is_basal_only or every i in first + 1..last + 1 { not points[i].is_in_span })
}

pub spec fn is_true(window: Window, points: [Point], length: Seconds, measure: Measure) -> Bool {
  is_allowed(points, window.first, window.last, length, measure)
    and window.error == measure.true_error(points[window.first], points[window.last])
}

// Whether no allowed window that begins before the point `end` is outside these extremes.
pub spec fn bounds(
  found: Extremes?,
  points: [Point],
  end: Int,
  length: Seconds,
  measure: Measure,
) -> Bool {
  every first in 0..end {
    every last in 0..points.size {
      if is_allowed(points, first, last, length, measure) {
        error = measure.true_error(points[first], points[last])
        found is some(extremes) and extremes.shortfall.error <= error <= extremes.excess.error
      }
    }
  }
}

// Returns none only if there's no allowed window. Of windows that tie, the earliest is chosen.
pub fn extremes(trace: Trace, length: Seconds, measure: Measure) -> Extremes? {
  require length > 0

  // Each extreme links to an allowed window, and is that window's own error.
  claim if result is some(found) {
    is_true(found.excess, trace.points, length, measure)
      and is_true(found.shortfall, trace.points, length, measure)
  }

  // No allowed window is worse.
  claim bounds(result, trace.points, trace.points.size, length, measure)

  // However "complete" is defined, no break lies within the time that a window covers.
  claim if result is some(found) {
    every window in [found.excess, found.shortfall] {
      start = trace.points[window.first].time
      every point in trace.points {
        if start < point.time <= start + length { point.break_before is none }
      }
    }
  }

  points = trace.points
  var found: Extremes? = none, last = 0, span_end = 0
  for first in 0..points.size {
    // No window that has been passed is worse than those that are kept.
    invariant bounds(found, points, first, length, measure)
    invariant last == 0
      or (first > 0 and last < points.size and points[last].time <= points[first - 1].time + length)

    end = points[first].time + length
    while last + 1 < points.size and points[last + 1].time <= end {
      invariant is_last_in_span(span_end, points, last)

      last += 1
      if points[last].is_in_span { span_end = last }
    }

    // The only complete window that can begin here is the one that ends at `last`.
    prove every other in 0..points.size {
      if is_complete(points, first, other, length) { other == last }
    }

    if not can_measure(points, first, last, length) { continue }
    if measure.is_basal_only and span_end > first { continue }
    window = Window { first, last, error: measure.error(points[first], points[last]) }
    found = widened(found, window)
  }

  found
}

// Whether `index` is the last point up to `last` that's in a span, or is 0 if there's none.
spec fn is_last_in_span(index: Int, points: [Point], last: Int) -> Bool {
  0 <= index <= last
    and (index == 0 or (index < points.size and points[index].is_in_span))
    and every i in index + 1..min(last + 1, points.size) { not points[i].is_in_span }
}

// `last` is the last point within `length` of `first`.
fn can_measure(points: [Point], first: Int, last: Int, length: Seconds) -> Bool {
  span = points[last].time - points[first].time
  reach = if span == length { last } else { last + 1 }
  9 * length <= 10 * span and reach < points.size and points[reach].run_start <= first
}

fn widened(found: Extremes?, window: Window) -> Extremes {
  so_far = found else return Extremes { excess: window, shortfall: window }
  Extremes {
    excess: if window.error > so_far.excess.error { window } else { so_far.excess },
    shortfall: if window.error < so_far.shortfall.error { window } else { so_far.shortfall },
  }
}
