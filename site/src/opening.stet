// The dialog that takes the person's own files.
import icons { Icon }
import uploads
import widgets/dialog
import ./draft { Draft, Rate }
import ./files/assembly { Rates }
import ./files/log { Problem }
import ./files/picks { Picks }
import ./rules/passes { Refusal }
import ./settings { SettingsFields }
import ./study

const largest_file = 100_000_000

pub var is_open = false
var picked = Picks()
var problems = List<Text>()

pub fn show() { @is_open = true }

fn close() {
  add_files.stop()
  (@is_open, @picked, @problems) = (false, Picks(), [])
}

pub action add_files(files: List<File>) {
  queue if running

  (@is_open, @problems) = (true, [])
  for file in files {
    await add_file(file) catch problem { @problems.push("{Files.name(file)}: {problem.message}") }
  }
}

fn add_file(file: File) {
  if Files.size(file) > largest_file { fail Problem { message: "It's over 100 MB." } }
  bytes = await Files.read_bytes(file) else fail Problem { message: "It couldn't be read." }
  @picked.add(Frozen.of(log.read(Files.name(file), bytes.utf8_lossy())))
}

fn analyze(typed: Draft, constant: Rate?) {
  source = @picked.weights else return
  settings = typed.settings() else return
  commanded: Rates = if @picked.rates is some(logged) {
    :logged(logged)
  } else if constant is some(rate) {
    :constant(rate.units)
  } else if @picked.boluses is not none {
    :constant(0)
  } else {
    return
  }

  study.open(
    source.name,
    assembly.assemble(source, commanded, boluses: @picked.boluses),
    settings,
    source.garbled_count(),
  ) catch e {
    @problems = [
      match e {
        Problem(problem) => problem.message
        Refusal(refusal) => "{refusal.message}"
      },
    ]
    return
  }

  close()
}

pub view OpenDialog() {
  // The next prototype is probably like the last, but a sample says nothing about it.
  var typed = if study.current.sample is none { Draft.of(study.current.settings) } else { Draft {} }
  var constant: Rate? = none

  <dialog.Dialog aria-label="Open a recording" on.close={close()}>
    <form on.submit={analyze(@typed, @constant)}>
      <h2>"Open a recording"</h2>
      if @picked.weights is none { <Format/> }
      <div class="chooser">
        <uploads.FileButton accept=".csv,.tsv,.txt" on.files={add_files(value)}>
          "Choose CSV files"
        </uploads.FileButton>
        <span class="muted" role="status">
          if add_files.running {
            "Reading…"
          } else {
            "or drop them here. They stay on this device."
          }
        </span>
      </div>
      for i, problem in @problems key i { <p class="alert danger" role="alert">{problem}</p> }
      if @picked.weights is some(source) {
        <Source
          kind="weights"
          name={source.name}
          count={source.weight_count().with_noun("weight", "weights")}
          on.remove={@picked.forget_weights()}
        />
      }
      if @picked.boluses is some(source) {
        <Source
          kind="boluses"
          name={source.name}
          count={source.bolus_count().with_noun("bolus", "boluses")}
          on.remove={@picked.forget_boluses()}
        />
      }
      if @picked.rates is some(source) {
        <Source
          kind="rates"
          name={source.name}
          count={source.rate_count().with_noun("rate", "rates")}
          on.remove={@picked.forget_rates()}
        />
      } else if @picked.weights is not none {
        <label>
          "Commanded rate (U/h)"
          <input
            aria-label="Commanded rate (U/h)"
            required={@picked.boluses is none}
            inputmode="decimal"
            value={edit @constant}
          />
          <small>
            "Give one rate for the whole recording, or add a file of rates."
            if @picked.boluses is not none { " Leave it blank if there were only boluses." }
          </small>
        </label>
      }
      <Skipped/>
      <Unused/>
      if @picked.weights is not none { <SettingsFields typed={edit @typed}/> }
      <footer>
        <button type="button" on.click={close()}>"Cancel"</button>
        <button class="primary" disabled={@picked.weights is none or add_files.running}>
          "Analyze"
        </button>
      </footer>
    </form>
  </dialog.Dialog>
}

view Skipped() {
  if @picked.weights is some(source) and source.first_garbled is some(first) {
    count = source.garbled_count()
    <p class="skipped alert warning" role="status">
      if count == 1 {
        "1 row of {source.name} is skipped, since its weight is garbled. It's"
      } else {
        "{count.with_commas()} rows of {source.name} are skipped, since their weights are garbled. "
        "The first is"
      }
      " at line {first.line}: " <span>"{first.quote}."</span>
    </p>
  }
}

view Unused() {
  live sentences = @picked.unused()

  if not @sentences.is_empty() {
    <div class="unused alert warning" role="status">
      <ul>
        for i, sentence in @sentences key i { <li>{sentence}</li> }
      </ul>
    </div>
  }
}

view Source(kind: Str, name: Str, count: Str, on.remove) {
  <div class="source">
    <Icon name={icons.file_check}/>
    <span><b>{count}</b>" from {name}"</span>
    <button
      type="button"
      class="ghost icon small end"
      aria-label="Remove the {kind}"
      on.click={on.remove()}
    >
      <Icon name={icons.x}/>
    </button>
  </div>
}

const example = """
  time_s,weight_mg,rate_u_h,event
  0,0.000,0.8,
  10,0.499,,
  20,0.001,,reset
  """

view Format() {
  <div class="format">
    <pre>{example}</pre>
    <ul>
      <li>
        "Time may also be "
        <code>"time_min"</code>", "
        <code>"time_h"</code>
        " or a "
        <code>"timestamp"</code>
        ", and weight "
        <code>"weight_g"</code>"."
      </li>
      <li>"A rate holds until the next, and the pump is stopped before the first."</li>
      <li>"Boluses go in a column named " <code>"bolus_u"</code> "."</li>
      <li>"Rates and boluses can be in other files that use the same clock."</li>
    </ul>
  </div>
}
