// Every bolus, with its verdict and its error.
import fields
import extra/data_table { column }
import ../findings
import ../rules/deliveries { Delivery }
import ../rules/pulses { Verdict }
import ../rules/units { Dose, Seconds }
import ../study
import ../summary { Figure }
import ../words
import ./jump { Jump }

data Row {
  time: Seconds,
  from: Seconds,
  to: Seconds,
  count: Int,
  verdict: Verdict,
  commanded: Dose,
  delivered: Dose?,
  surplus: Dose?,
  error: Int?,
  remark: Text,
}

Row is fields.Fields

fn Row.of(delivery: Delivery) -> Row {
  span = delivery.span
  Row {
    time: span.time,
    from: span.from,
    to: span.to,
    count: span.count,
    verdict: delivery.verdict(),
    commanded: span.dose,
    delivered: delivery.dose(),
    surplus: delivery.surplus(),
    error: delivery.error(),
    remark: findings.of_bolus(delivery),
  }
}

pub view BolusTable() {
  live columns = [
    column("time", "Logged"),
    column("count", "Boluses", numeric: true),
    column("verdict", "Verdict"),
    column("commanded", "Commanded", numeric: true),
    column("delivered", "Delivered", numeric: true),
    column("surplus", "Error, U", numeric: true),
    column("error", "Error, %", numeric: true),
    column("remark", "Remark"),
  ]
  live rows = study.found.deliveries.map(delivery => Row.of(delivery))
  live table = data_table.table(@rows, row => "{row.from}", @columns, default_sort: "time")

  <Totals/>
  <data_table.Table table={@table} label="Boluses" cards={false}>
    view cell(row, field) {
      match field {
        "time" => <Jump from={row.from} to={row.to} label={row.time}/>
        "verdict" => <span class="verdict {row.verdict.name}">{row.verdict.label}</span>
        "commanded" => "{words.dose(row.commanded)}"
        "delivered" => "{row.delivered.map(dose => words.dose(dose)) else "–"}"
        "surplus" => "{row.surplus.map(dose => words.error(dose, :units)) else "–"}"
        "error" => "{in_percent(row.error)}"
        else => "{@table.cell_text(row, field)}"
      }
    }
  </data_table.Table>
  <data_table.Footer table={@table}/>
}

fn in_percent(error: Int?) -> Text { error.map(share => words.error(share, :percent)) else "–" }

view Totals() {
  live spread = deliveries.spread(study.found.deliveries)

  <dl class="figures">
    for verdict in Verdict.all {
      count = deliveries.count(study.found.deliveries, verdict)
      <Figure
        label={verdict.label}
        figure={count.with_commas()}
        class.shortfall={verdict == :missed and count > 0}
      />
    }
    <Figure label="Mean error" figure={in_percent(@spread?.mean)}/>
    <Figure label="Lowest" figure={in_percent(@spread?.lowest)}/>
    <Figure label="Highest" figure={in_percent(@spread?.highest)}/>
  </dl>
}
