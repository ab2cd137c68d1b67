// Every place where the record is broken.
import extra/data_table { column }
import ../study
import ../words
import ./jump { Jump }

pub view BreakTable() {
  live columns = [
    column("from", "Last reading before"),
    column("to", "First reading after"),
    column("jump", "Weight changed by", numeric: true),
    column("kind", "Cause"),
    data_table.actions_column("Actions", width: 110),
  ]
  live table = data_table.table(study.breaks, row => "{row.to}", @columns, default_sort: "from")

  <data_table.Table
    table={@table}
    label="Resets and gaps"
    cards={false}
    empty="The record is unbroken."
  >
    view cell(row, field) {
      match field {
        "from" => <Jump from={row.from} to={row.to}/>
        "to" => "{words.exact_clock(row.to)}"
        "jump" => "{words.signed(words.weight(row.jump))}"
        "kind" => "{row.kind.reason}"
        else => if row.kind == :by_hand {
          <button
            class="small"
            aria-label="Unmark {words.exact_clock(row.to)}"
            on.click={study.mark_reset(row.to, false)}
          >
            "Unmark"
          </button>
        }
      }
    }
  </data_table.Table>
  <data_table.Footer table={@table}/>
}
