// The chosen window's figures, above a close-up of its stretch of the record.
import ./close_up { CloseUp }
import ./rules/pulses
import ./rules/units { minute }
import ./study { Chosen }
import ./summary { Figure }
import ./words

pub view StretchCard() {
  <section class="card stretch-card" aria-label="Stretch">
    <header>
      if study.chosen is some(window) {
        <hgroup aria-live="polite">
          <h2>"{study.choice.side.label} in {words.length(study.choice.minutes * minute)}"</h2>
          <p>"From {words.exact_clock(window.from.time)} to {words.exact_clock(window.to.time)}"</p>
        </hgroup>
        <WindowFigures window={window}/>
      } else {
        <hgroup>
          <h2>"No complete window of {words.length(study.choice.minutes * minute)}"</h2>
          <p>"It needs an unbroken stretch that long, with a reading near its end."</p>
        </hgroup>
      }
    </header>
    <CloseUp/>
  </section>
}

view WindowFigures(window: Chosen) {
  live delivered = window.to.delivered - window.from.delivered
  live commanded = window.to.commanded - window.from.commanded
  live tally = pulses.tally(pulses.due_in(study.found.pulses, window.from.time, window.to.time))
  live is_floored = @commanded < study.found.measure(:percent).slowest_dose(window.from, window.to)

  <dl class="figures">
    <Figure
      label="Error"
      figure={words.error(window.error, study.scale)}
      class={if window.error < 0 { "shortfall" } else { "excess" }}
    >
      if study.scale == :units {
        {words.error(study.found.measure(:percent).error(window.from, window.to), :percent)}
      } else {
        {words.error(@delivered - @commanded, :units)}
      }
      if @is_floored { ", on the slowest rate" }
    </Figure>
    <Figure label="Delivered" figure={words.dose(@delivered)}>"of {words.dose(@commanded)}"</Figure>
    <Figure label="Pulses" figure="{@tally.missed.with_commas()} missed">
      "{@tally.seen.with_commas()} seen, {@tally.too_small.with_commas()} too small"
    </Figure>
  </dl>
}
