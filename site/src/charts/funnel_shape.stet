// Where the parts of the funnel go. Every place is a percentage of the chart's width or height.
import ../rules/funnel { Minutes, Rung, Side }
import ../rules/units { minute, one_unit }
import ../rules/windows { Scale, whole }
import ../words
import ./axis { Axis, Tick }

pub const lengths = Axis { start: 1.7, end: 1700.0, curve: :logarithmic }

const one_percent = whole / 100
const labeled_percents = [0, 2, 5, 10, 20, 50, 100, 200, 500, 1000, 2000, 5000, 10_000, 100_000]

// Labels that are closer than this would overlap.
const label_height = 4.5

// A rung as it's drawn. Its column reaches from `left` to `right`, halfway to its neighbors.
pub data Column { key minutes: Minutes, x: F64, left: F64, right: F64, excess: Int, shortfall: Int }

pub table Column.error(self, side: Side) -> Int {
  _ | :excess    => @excess
  _ | :shortfall => @shortfall
}

// There's a column for each rung that has a complete window.
pub fn columns(rungs: [Rung]) -> List<Column> {
  var found = List<Column>()
  for i, rung in rungs {
    extremes = rung.extremes else continue
    x = lengths.at(rung.minutes)
    found.push(Column {
      minutes: rung.minutes,
      x,
      left: rungs.get(i - 1).map(it => (lengths.at(it.minutes) + x) / 2.0) else 0.0,
      right: rungs.get(i + 1).map(it => (lengths.at(it.minutes) + x) / 2.0) else 100.0,
      excess: extremes.excess.error,
      shortfall: extremes.shortfall.error,
    })
  }

  found
}

// A burst can be thousands of percent over two minutes and a fraction of one over a day, so the
// axis for percentages is compressed to show both.
pub fn errors(columns: [Column], scale: Scale) -> Axis {
  high = max(columns.map(it => it.excess).max() else 0, 0)
  low = min(columns.map(it => it.shortfall).min() else 0, 0)
  match scale {
    :units => axis.upright(low, high, one_unit / 100)
    :percent => Axis {
      start: 1.6 * F64(max(high, 10 * one_percent)),
      end: 1.6 * F64(min(low, -10 * one_percent)),
      curve: :compressed(F64(3 * one_percent)),
    }
  }
}

pub fn length_ticks() -> List<Tick> {
  lengths.ticks([2, 5, 15, 60, 180, 480, 1440], minutes => words.length(minutes * minute))
}

pub fn error_ticks(errors: Axis, scale: Scale) -> List<Tick> {
  if scale == :units {
    return errors.round_ticks(12, it => "{words.signed(words.brief(it, one_unit))} U")
  }

  var shown = List<Int>()
  for percent in labeled_percents {
    for share in [percent * one_percent, -percent * one_percent] {
      if shown.all(it => (errors.at(it) - errors.at(share)).abs() >= label_height) {
        shown.push(share)
      }
    }
  }

  errors.ticks(shown, share => "{words.signed(words.brief(share, one_percent))}%")
}

// One side's line, as the points of an SVG polyline.
pub fn edge(columns: [Column], side: Side, errors: Axis) -> Text {
  columns.map(it => "{it.x},{errors.at(it.error(side))}").join(" ")
}

// The outline of all that lies between the two sides.
pub fn body(columns: [Column], errors: Axis) -> Text {
  "{edge(columns, :excess, errors)} {edge(columns.reversed(), :shortfall, errors)}"
}
