// The form that says how the pump pulses and how the balance is to be read.
import widgets/dialog
import ./draft { Draft, PulseKind }
import ./rules/inputs { Settings }
import ./rules/units { Strength }
import ./study

pub view SettingsDialog(on.close) {
  var typed = Draft.of(study.current.settings)
  var problem = ""

  fn apply() {
    settings = @typed.settings() else return
    study.adjust(Settings {
      ..settings,
      resets_by_hand: study.current.settings.resets_by_hand,
    }) catch refusal {
      @problem = refusal.message
      return
    }

    on.close()
  }

  <dialog.Dialog aria-label="Settings" on.close={on.close()}>
    <form on.submit={apply()} on.input={@problem = ""}>
      <h2>"Settings"</h2>
      <SettingsFields typed={edit @typed}/>
      if not @problem.is_empty() { <p class="alert danger" role="alert">{@problem}</p> }
      <footer>
        <button type="button" on.click={on.close()}>"Cancel"</button>
        <button class="primary">"Apply"</button>
      </footer>
    </form>
  </dialog.Dialog>
}

pub view SettingsFields(edit typed: Draft) {
  <div class="fields">
    <label class="both">
      "The pump's pulses have"
      <select value={edit @typed.kind}>
        for kind in PulseKind.all { <option value={kind.name}>{kind.label}</option> }
      </select>
    </label>
    match @typed.kind {
      :fixed_size => <label>
        "Pulse size (U)" <input required inputmode="decimal" value={edit @typed.size}/>
      </label>
      :fixed_interval => <label>
        "Pulse interval (s)" <input required inputmode="numeric" value={edit @typed.interval}/>
      </label>
    }
    <label>
      "The water stands for"
      <select value={edit @typed.strength}>
        for strength in Strength.all { <option value={strength.name}>{strength.label}</option> }
      </select>
    </label>
    <label>
      "Evaporation (mg/h)"
      <input
        aria-label="Evaporation (mg/h)"
        inputmode="decimal"
        placeholder="Measure it"
        value={edit @typed.evaporation}
      />
      <small>"Leave it blank to measure it while the pump is stopped."</small>
    </label>
    <label>
      "Reset threshold (mg)"
      <input
        aria-label="Reset threshold (mg)"
        required
        inputmode="decimal"
        value={edit @typed.largest_fall}
      />
      <small>"A larger fall between two readings is a balance reset."</small>
    </label>
    <label>
      "Bolus speed (U/min)"
      <input
        aria-label="Bolus speed (U/min)"
        required
        inputmode="decimal"
        value={edit @typed.bolus_speed}
      />
      <small>"How fast the pump gives a bolus."</small>
    </label>
    <label>
      "Settling time (s)"
      <input
        aria-label="Settling time (s)"
        required
        inputmode="numeric"
        value={edit @typed.settling}
      />
      <small>"Water that lands this long after a bolus still counts for it."</small>
    </label>
  </div>
}
