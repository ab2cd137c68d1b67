// Every stall and burst.
import fields
import extra/data_table { column }
import ../findings
import ../rules/episodes { Episode }
import ../rules/units { Dose, Seconds }
import ../study
import ../words
import ./jump { Jump }

data Row {
  start: Seconds,
  end: Seconds,
  stalled: Int,
  unresolved: Int,
  owed: Dose,
  delay: Seconds?,
  bursts: Int,
  largest: Dose?,
  largest_at: Seconds?,
  caught_up: Dose,
  net: Dose,
}

Row is fields.Fields

fn Row.of(episode: Episode) -> Row {
  largest = episode.bursts.max_by(burst => burst.surplus)
  Row {
    start: episode.start,
    end: episode.end,
    stalled: episode.stalled(),
    unresolved: episode.unresolved(),
    owed: episode.owed(),
    delay: episode.delay(),
    bursts: episode.bursts.size,
    largest: largest?.surplus,
    largest_at: largest?.time,
    caught_up: episode.caught_up(),
    net: episode.caught_up() - episode.owed(),
  }
}

pub view EpisodeTable() {
  live columns = [
    column("start", "Began"),
    column("stalled", "Pulses missed", numeric: true),
    column("owed", "Owed", numeric: true),
    column("delay", "First burst after", numeric: true),
    column("bursts", "Bursts", numeric: true),
    column("largest", "Largest", numeric: true),
    column("caught_up", "All bursts", numeric: true),
    column("net", "Net", numeric: true),
    data_table.actions_column("Actions", width: 150),
  ]
  live rows = study.found.episodes.map(episode => Row.of(episode))
  live table =
    data_table.table(@rows, row => "{row.start} {row.stalled}", @columns, default_sort: "start")

  <data_table.Table
    table={@table}
    label="Stalls and bursts"
    cards={false}
    empty="No missed pulses or bursts were found."
  >
    view cell(row, field) {
      match field {
        "start" => <Jump from={row.start} to={row.end}/>
        "stalled" => "{row.stalled.with_commas()}{findings.of_unresolved(row.unresolved)}"
        "owed" => "{words.dose(row.owed)}"
        "delay" => "{row.delay.map(time => words.length(time)) else "–"}"
        "largest" => "{row.largest.map(dose => words.dose(dose)) else "–"}"
        "caught_up" => "{words.dose(row.caught_up)}"
        "net" => "{words.error(row.net, :units)}"
        "actions" => if row.net > row.owed and row.largest_at is some(time) {
          <MarkButton time={time}/>
        }
        else => "{@table.cell_text(row, field)}"
      }
    }
  </data_table.Table>
  <data_table.Footer table={@table}/>
}

// A jump up can't be told from a burst, so only the person can say that it was the balance. This is
// offered where the bursts are far more than any stall could explain.
view MarkButton(time: Seconds) {
  <button
    class="small"
    aria-label="Mark as a reset at {words.exact_clock(time)}"
    on.click={study.mark_reset(time, true)}
  >
    "Mark as a reset"
  </button>
}
