// The chosen window's figures, above a close-up of its stretch of the record.
import icons { Icon }
import ./close_up { CloseUp }
import ./findings
import ./rules/pulses { Tally }
import ./rules/units { minute }
import ./study { Chosen }
import ./summary { Figure }
import ./viewport
import ./words

pub view StretchCard() {
  <section id="stretch" class="card stretch-card" aria-label="Stretch">
    <header>
      if study.chosen is some(window) {
        <hgroup aria-live="polite">
          <h2>"{study.choice.side.label} in {words.length(study.choice.minutes * minute)}"</h2>
          <p>
            "From {words.exact_clock(window.from.time)} to {words.exact_clock(window.to.time)} into the test"
          </p>
        </hgroup>
        <WindowFigures window={window}/>
      } else {
        <hgroup>
          <h2>"No complete window of {words.length(study.choice.minutes * minute)}"</h2>
          <p>
            "It needs an unbroken stretch that long, with a reading near its end."
            if study.is_basal_only and study.has_boluses {
              " Basal only leaves out any that overlaps a bolus's span."
            }
          </p>
        </hgroup>
      }
    </header>
    <CloseUp/>
    <footer>
      <div class="findings">
        if study.chosen is some(window) {
          for warning in warnings_for(window) { <p class="caveat">{warning}</p> }
        }
        <Episodes/>
      </div>
      <ZoomButtons/>
    </footer>
  </section>
}

fn tally_of(window: Chosen) -> Tally {
  pulses.tally(pulses.between(study.found.pulses, window.from.time, window.to.time))
}

fn warnings_for(window: Chosen) -> List<Text> {
  surplus = study.found.measure(:units).error(window.from, window.to)
  nearby = pulses.nearest(study.found.pulses, (window.from.time + window.to.time) / 2)
  floor = study.found.measure(:percent).slowest_dose(window.from, window.to)
  [
    findings.of_window(study.choice.side, surplus, tally_of(window).missed, nearby),
    findings.of_loss(window.to.delivered - window.from.delivered),
    findings.of_stop(window.to.commanded - window.from.commanded, floor),
  ].filter_map(warning => warning)
}

view WindowFigures(window: Chosen) {
  live delivered = window.to.delivered - window.from.delivered
  live commanded = window.to.commanded - window.from.commanded
  live tally = tally_of(window)

  <dl class="figures">
    <Figure
      label="Error"
      figure={words.error(window.error, study.scale)}
      class={if window.error < 0 { "shortfall" } else { "excess" }}
    >
      if not study.has_basal {
        "with no basal"
      } else if study.scale == :units {
        {words.error(study.found.measure(:percent).error(window.from, window.to), :percent)}
      } else {
        {words.error(@delivered - @commanded, :units)}
      }
    </Figure>
    <Figure label="Delivered" figure={words.dose(@delivered)}>"of {words.dose(@commanded)}"</Figure>
    <Figure label="Pulses" figure="{@tally.missed.with_commas()} missed">
      "{@tally.seen.with_commas()} seen, {@tally.too_small.with_commas()} too small"
    </Figure>
  </dl>
}

// The largest come first, since there's only room for a few.
view Episodes() {
  live shown = viewport.episodes_in_view.sorted_by(it => -max(it.owed(), it.caught_up()))

  <ul aria-label="Stalls and bursts in view">
    for i, episode in @shown.first_items(2) key i {
      <li><b>{words.clock(episode.start)}</b>" {findings.of_episode(episode)}"</li>
    }
    if @shown.is_empty() {
      <li class="muted">"No missed pulses or bursts were found in this stretch."</li>
    }
    if @shown.size > 2 {
      <li class="muted">
        "And {(@shown.size - 2).with_commas()} smaller, which are listed below."
      </li>
    }
  </ul>
}

view ZoomButtons() {
  <div class="zoom-buttons">
    <button
      class="icon small"
      aria-label="Zoom out"
      data-tip="Zoom out"
      data-tip-keys="-"
      on.click={viewport.zoom(0.5)}
    >
      <Icon name={icons.zoom_out}/>
    </button>
    <button
      class="icon small"
      aria-label="Zoom in"
      data-tip="Zoom in"
      data-tip-keys="+"
      on.click={viewport.zoom(2.0)}
    >
      <Icon name={icons.zoom_in}/>
    </button>
    <button
      class="icon small"
      aria-label="Back to the window"
      data-tip="Back to the window"
      on.click={viewport.glide_to(viewport.home)}
    >
      <Icon name={icons.locate_fixed}/>
    </button>
  </div>
}
