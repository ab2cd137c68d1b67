// Every commanded pulse, with its verdict.
import fields
import extra/data_table { FilterOption, column }
import ../findings
import ../rules/pulses { Pulse, Verdict }
import ../rules/units { Dose, Seconds }
import ../study
import ../words
import ./jump { Jump }

data Row {
  number: Int,
  due: Seconds,
  slip: Seconds,
  time: Seconds,
  verdict: Verdict,
  size: Dose,
  landed: Dose?,
  remark: Text,
}

Row is fields.Fields

fn Row.of(number: Int, pulse: Pulse) -> Row {
  Row {
    number,
    due: pulse.commanded_at(),
    slip: pulse.slip,
    time: pulse.time(),
    verdict: pulse.verdict,
    size: pulse.size,
    landed: pulse.landed(),
    remark: findings.of_pulse(pulse),
  }
}

pub view PulseTable() {
  live columns = [
    column("due", "Due"),
    column("number", "Pulse", numeric: true),
    column("verdict", "Verdict", filter: true, options: Verdict.all.map(it => FilterOption {
      value: it.name,
      label: it.label,
    })),
    column("size", "Commanded", numeric: true),
    column("landed", "Landed", numeric: true),
    column("remark", "Remark"),
  ]
  live rows = List.filled_by(study.found.pulses.size, i => Row.of(i + 1, study.found.pulses[i]))
  live table = data_table.table(@rows, row => "{row.number}", @columns, default_sort: "due")

  <div class="row">
    <data_table.Filter table={@table} field="verdict"/>
    <small class="muted">
      "A pulse is seen if at least half of it landed, nearer to its own time than to another's."
    </small>
  </div>
  <data_table.Table
    table={@table}
    label="Pulses"
    cards={false}
    empty="Less than one whole pulse was commanded."
  >
    view cell(row, field) {
      match field {
        "due" => <Jump
          from={row.due + row.slip}
          to={row.due + row.slip}
          pointed={row.time}
          label={row.due}
        />
        "verdict" => <span class="verdict {row.verdict.name}">{row.verdict.label}</span>
        "size" => "{words.fine_dose(row.size)}"
        "landed" => "{row.landed.map(dose => words.dose(dose)) else "–"}"
        else => "{@table.cell_text(row, field)}"
      }
    }
  </data_table.Table>
  <data_table.Footer table={@table}/>
}
