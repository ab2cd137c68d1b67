// The dialog that takes the person's own files.
import icons { Icon }
import uploads
import widgets/dialog
import ./draft { Draft, Rate }
import ./files/assembly { Rates }
import ./files/log { Log, Problem }
import ./rules/analysis { Refusal }
import ./settings { SettingsFields }
import ./study

const largest_file = 100_000_000

pub var is_open = false
var weights: Frozen<Log>? = none
var rates: Frozen<Log>? = none
var problems = List<Text>()

pub fn show() { @is_open = true }

fn close() {
  add_files.stop()
  (@is_open, @weights, @rates, @problems) = (false, none, none, [])
}

pub action add_files(files: List<File>) {
  queue if running

  (@is_open, @problems) = (true, [])
  for file in files {
    await add_file(file) catch problem { @problems.push("{Files.name(file)}: {problem.message}") }
  }
}

fn add_file(file: File) {
  if Files.size(file) > largest_file { fail Problem { message: "It's over 100 MB." } }
  bytes = await Files.read_bytes(file) else fail Problem { message: "It couldn't be read." }
  found = Frozen.of(log.read(Files.name(file), bytes.utf8_lossy()))
  if found.weight_count() > 0 {
    forget_weights()
    @weights = found
  }

  if found.rate_count() > 0 { @rates = found }
}

// Rates that came with the weights go with them, or they'd be applied to another recording.
fn forget_weights() {
  if @rates is some(source) and source.weight_count() > 0 { @rates = none }
  @weights = none
}

fn analyze(typed: Draft, constant: Rate?) {
  source = @weights else return
  settings = typed.settings() else return
  commanded: Rates = if @rates is some(logged) {
    :logged(logged)
  } else {
    :constant((constant else return).units)
  }

  study.open(source.name, assembly.assemble(source, commanded), settings) catch e {
    @problems = [
      match e {
        Problem(problem) => problem.message
        Refusal(refusal) => "{refusal.message}"
      },
    ]
    return
  }

  close()
}

pub view OpenDialog() {
  // The next prototype is probably like the last, but a sample says nothing about it.
  var typed = if study.current.sample is none { Draft.of(study.current.settings) } else { Draft {} }
  var constant: Rate? = none

  <dialog.Dialog aria-label="Open a recording" on.close={close()}>
    <form on.submit={analyze(@typed, @constant)}>
      <h2>"Open a recording"</h2>
      if @weights is none { <Format/> }
      <div class="chooser">
        <uploads.FileButton accept=".csv,.tsv,.txt" on.files={add_files(value)}>
          "Choose CSV files"
        </uploads.FileButton>
        <span class="muted" role="status">
          if add_files.running {
            "Reading…"
          } else {
            "or drop them here. They stay on this device."
          }
        </span>
      </div>
      for i, problem in @problems key i { <p class="alert danger" role="alert">{problem}</p> }
      if @weights is some(source) {
        <Source
          kind="weights"
          name={source.name}
          count={source.weight_count().with_noun("weight", "weights")}
          on.remove={forget_weights()}
        />
      }
      if @rates is some(source) {
        <Source
          kind="rates"
          name={source.name}
          count={source.rate_count().with_noun("rate", "rates")}
          on.remove={@rates = none}
        />
      } else if @weights is not none {
        <label>
          "Commanded rate (U/h)"
          <input
            aria-label="Commanded rate (U/h)"
            required
            inputmode="decimal"
            value={edit @constant}
          />
          <small>"Give one rate for the whole recording, or add a file of rates."</small>
        </label>
      }
      if @weights is not none { <SettingsFields typed={edit @typed}/> }
      <footer>
        <button type="button" on.click={close()}>"Cancel"</button>
        <button class="primary" disabled={@weights is none or add_files.running}>"Analyze"</button>
      </footer>
    </form>
  </dialog.Dialog>
}

view Source(kind: Str, name: Str, count: Str, on.remove) {
  <div class="source">
    <Icon name={icons.file_check}/>
    <span><b>{count}</b>" from {name}"</span>
    <button
      type="button"
      class="ghost icon small end"
      aria-label="Remove the {kind}"
      on.click={on.remove()}
    >
      <Icon name={icons.x}/>
    </button>
  </div>
}

const example = """
  time_s,weight_mg,rate_u_h,event
  0,0.000,0.8,
  10,0.499,,
  20,0.001,,reset
  """

view Format() {
  <div class="format">
    <pre>{example}</pre>
    <ul>
      <li>
        "Time may also be "
        <code>"time_min"</code>", "
        <code>"time_h"</code>
        " or a "
        <code>"timestamp"</code>
        ", and weight "
        <code>"weight_g"</code>"."
      </li>
      <li>"A rate holds until the next, and the pump is stopped before the first."</li>
      <li>"Rates can be in a second file that uses the same clock."</li>
    </ul>
  </div>
}
