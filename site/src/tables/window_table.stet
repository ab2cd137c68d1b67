// The funnel's figures, with a link from each to its window.
import fields
import extra/data_table { column }
import ../rules/funnel { Minutes, Side }
import ../rules/units { Seconds, minute }
import ../rules/windows
import ../study { Choice }
import ../words

data Row {
  minutes: Minutes,
  shortfall: Int?,
  shortfall_start: Seconds?,
  excess: Int?,
  excess_start: Seconds?,
}

Row is fields.Fields

pub view WindowTable() {
  live columns = [
    column("minutes", "Window"),
    column("shortfall", Side.shortfall.label, numeric: true),
    column("shortfall_start", "Begins at", numeric: true),
    column("excess", Side.excess.label, numeric: true),
    column("excess_start", "Begins at", numeric: true),
  ]
  live rows = study.rungs.map(rung => Row {
    minutes: rung.minutes,
    shortfall: rung.window(:shortfall)?.error,
    shortfall_start: start_of(rung.window(:shortfall)),
    excess: rung.window(:excess)?.error,
    excess_start: start_of(rung.window(:excess)),
  })

  live table = data_table.table(
    @rows,
    row => "{row.minutes}",
    @columns,
    default_sort: "minutes",
    is_paged: false,
  )

  <data_table.Table table={@table} label="Windows" cards={false} class="window-table">
    view cell(row, field) {
      match field {
        "shortfall" => <Extreme
          point={Choice { minutes: row.minutes, side: :shortfall }}
          error={row.shortfall}
        />
        "excess" => <Extreme
          point={Choice { minutes: row.minutes, side: :excess }}
          error={row.excess}
        />
        "shortfall_start" => "{row.shortfall_start.map(time => words.exact_clock(time)) else "–"}"
        "excess_start" => "{row.excess_start.map(time => words.exact_clock(time)) else "–"}"
        else => "{words.length(row.minutes * minute)}"
      }
    }
  </data_table.Table>
}

fn start_of(window: windows.Window?) -> Seconds? {
  study.found.trace.points[(try window).first].time
}

view Extreme(point: Choice, error: Int?) {
  if error is some(found) {
    <button
      class="link"
      on.click={
        study.choose(point)
        Window.scroll_into_view("stretch")
      }
    >
      {words.error(found, study.scale)}
    </button>
  } else {
    <span class="muted">"No complete window"</span>
  }
}
