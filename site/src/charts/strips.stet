// Draws each bolus's span as an upright strip. There can be thousands, so they share a path.
import ../rules/deliveries { Delivery }
import ../rules/pulses { Verdict }
import ./axis { Axis }

// Strips of one verdict that begin within this percentage of each other are drawn as one.
const spacing = 0.1

// The room that a label needs, as a percentage of the chart on a narrow screen.
const label_width = 45.0

// With more rows than this in view, none has a label.
const most_labels = 8

fn left(row: Delivery, across: Axis) -> F64 { max(across.at(row.span.from), 0.0) }
fn right(row: Delivery, across: Axis) -> F64 { min(across.at(row.span.to), 100.0) }
fn is_shown(row: Delivery, across: Axis) -> Bool { left(row, across) <= right(row, across) }

// The spans that have this verdict, as an SVG path.
pub fn path(rows: [Delivery], verdict: Verdict, across: Axis) -> Text {
  rows
    .filter(row => row.verdict() == verdict and is_shown(row, across))
    .chunks_by(row => (left(row, across) / spacing).floor().to_int_clamped())
    .map(group => {
      (from, to) = (left(group[0], across), right(group[group.size - 1], across))
      "M{from},0H{to}V100H{from}Z"
    })
    .join("")
}

// The rows that have room for a label, of which the missed ones have first choice.
pub fn labeled(rows: [Delivery], across: Axis) -> List<Delivery> {
  shown = rows.filter(row => is_shown(row, across))
  var chosen = List<Delivery>()
  if shown.size > most_labels { return chosen }
  for row in shown.sorted_by(it => it.verdict() != :missed) {
    if chosen.all(other => (middle(other, across) - middle(row, across)).abs() >= label_width) {
      chosen.push(row)
    }
  }

  chosen
}

// The middle of what's in view of a span.
pub fn middle(row: Delivery, across: Axis) -> F64 { (left(row, across) + right(row, across)) / 2.0 }
