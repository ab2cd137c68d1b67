// The part of the record that's in view.
import ../rules/episodes { Episode }
import ../rules/units { Seconds, minute }
import ./axis { Axis }

const narrowest = F64(2 * minute)

// A short window is shown with at least this much on each side, so that its neighbors can be seen.
const least_margin = 8 * minute

pub data TimeRange { from: F64, to: F64 }

pub fn TimeRange.whole(duration: Seconds) -> TimeRange {
  TimeRange { from: 0.0, to: F64(duration) }
}

pub fn TimeRange.width(self) -> F64 { @to - @from }
pub fn TimeRange.axis(self) -> Axis { Axis { start: @from, end: @to } }
pub fn TimeRange.first_second(self) -> Seconds { @from.floor().to_int_clamped() }
pub fn TimeRange.last_second(self) -> Seconds { @to.ceil().to_int_clamped() }

// The time that's this share of the way across.
pub fn TimeRange.time_at(self, share: F64) -> F64 { @from + share * @width() }

// The nearest range that's within the record, and not too narrow.
pub fn TimeRange.within(self, duration: Seconds) -> TimeRange {
  width = min(max(@width(), narrowest), F64(duration))
  from = (@time_at(0.5) - width / 2.0).clamp(0.0, F64(duration) - width)
  TimeRange { from, to: from + width }
}

// Magnifies by `scale` about the place that's `share` of the way across, which stays where it is.
pub fn TimeRange.zoomed(self, scale: F64, share: F64, duration: Seconds) -> TimeRange {
  width = min(max(@width() / max(scale, 1e-9), narrowest), F64(duration))
  from = @time_at(share) - share * width
  TimeRange { from, to: from + width }
}

pub fn TimeRange.shifted(self, seconds: F64) -> TimeRange {
  TimeRange { from: @from + seconds, to: @to + seconds }
}

// Shows a stretch with some room around it, and all of each episode that it touches. So a stall is
// shown with its catch-up, even if that came after the stretch.
pub fn TimeRange.around(from: Seconds, to: Seconds, all: [Episode]) -> TimeRange {
  touched = episodes.during(all, from, to)
  start = min(from, touched.first()?.start else from)
  end = max(to, touched.last()?.end else to)
  margin = max((end - start) / 8, least_margin)
  TimeRange { from: F64(start - margin), to: F64(end + margin) }
}

// A range on the way to `goal`. The width changes by equal ratios, which looks like a steady zoom.
pub fn TimeRange.toward(self, goal: TimeRange, progress: F64) -> TimeRange {
  width = @width() * (goal.width() / @width()).pow(progress)
  change = goal.width() - @width()
  moved = if change.abs() < 1.0 { progress } else { (width - @width()) / change }
  middle = @time_at(0.5) + (goal.time_at(0.5) - @time_at(0.5)) * moved
  TimeRange { from: middle - width / 2.0, to: middle + width / 2.0 }
}

expect TimeRange { from: -50.0, to: 250.0 }.within(1000) == TimeRange { from: 0.0, to: 300.0 }
expect TimeRange { from: 500.0, to: 502.0 }.within(1000) == TimeRange { from: 441.0, to: 561.0 }
expect TimeRange { from: 500.0, to: 9000.0 }.within(10) == TimeRange.whole(10)
expect TimeRange.whole(1600).toward(TimeRange.whole(100), 0.5) == TimeRange.whole(400)
expect TimeRange.whole(1000).zoomed(2.0, 0.8, 1000) == TimeRange { from: 400.0, to: 900.0 }
