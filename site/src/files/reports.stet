// Writes the results, and the recording itself, as CSV. Times are seconds from the first reading.
import csv
import ../findings
import ../rules/analysis { Analysis }
import ../rules/funnel { Rung, Side }
import ../rules/units { Dose, milligram, one_unit }
import ../rules/windows { Scale, whole }

fn in_units(dose: Dose) -> Text { (F64(dose) / F64(one_unit)).to_fixed(6) }
fn in_percent(share: Int) -> Text { (F64(share) * 100.0 / F64(whole)).to_fixed(4) }

fn written(header: [Text], rows: [List<Text>]) -> Text {
  var writer = csv.Writer.for_programs(',')
  writer.write_row(header)
  for row in rows { writer.write_row(row) }
  writer.take_text()
}

// A length that has no complete window has no rows.
pub fn of_funnel(found: Analysis, rungs: [Rung], scale: Scale) -> Text {
  var rows = List<List<Text>>()
  for rung in rungs {
    for side in Side.all {
      window = rung.window(side) else continue
      (from, to) = (found.trace.points[window.first], found.trace.points[window.last])
      error = if scale == :units { in_units(window.error) } else { in_percent(window.error) }
      rows.push([
        "{rung.minutes}", "{side.name}", error, "{from.time}", "{to.time}",
        in_units(to.commanded - from.commanded), in_units(to.delivered - from.delivered),
      ])
    }
  }

  written(
    ["window_min", "extreme", "error_{scale.name}", "from_s", "to_s", "commanded_u", "delivered_u"],
    rows,
  )
}

pub fn of_pulses(found: Analysis) -> Text {
  rows: List<List<Text>> = found.pulses.map(pulse => [
    "{pulse.commanded_at()}",
    "{pulse.verdict.name}",
    in_units(pulse.size),
    pulse.landed().map(dose => in_units(dose)) else "",
    findings.of_pulse(pulse),
  ])
  written(["due_s", "verdict", "commanded_u", "landed_u", "remark"], rows)
}

pub fn of_boluses(found: Analysis) -> Text {
  rows: List<List<Text>> = found.deliveries.map(row => [
    "{row.span.time}",
    "{row.span.count}",
    "{row.verdict().name}",
    in_units(row.span.dose),
    row.dose().map(dose => in_units(dose)) else "",
    row.surplus().map(dose => in_units(dose)) else "",
    row.error().map(share => in_percent(share)) else "",
    "{row.span.from}",
    "{row.span.to}",
    findings.of_bolus(row),
  ])
  written(
    [
      "logged_s", "boluses", "verdict", "commanded_u", "delivered_u", "error_u", "error_percent",
      "from_s", "to_s", "remark",
    ],
    rows,
  )
}

// The page can open this again. It has the resets that were marked, in the log or by hand.
pub fn of_recording(found: Analysis) -> Text {
  var rows = List<(Int, List<Text>)>()
  for change in found.schedule.changes {
    rows.push((change.time, ["{change.time}", "", in_units(change.rate), ""]))
  }

  for point in found.trace.points {
    event = if point.break_before is some(:marked | :by_hand) { "reset" } else { "" }
    rows.push(
      (
        point.time,
        ["{point.time}", (F64(point.weight) / F64(milligram)).to_fixed(3), "", "{event}"],
      )
    )
  }

  var header: List<Text> = ["time_s", "weight_mg", "rate_u_h", "event"]
  if not found.queue.turns.is_empty() {
    header.push("bolus_u")
    for edit row in rows { row.1.push("") }
  }

  for turn in found.queue.turns {
    rows.push((turn.bolus.time, ["{turn.bolus.time}", "", "", "", in_units(turn.bolus.dose)]))
  }

  rows.sort_by(((time, _)) => time)
  written(header, rows.map(((_, cells)) => cells))
}
