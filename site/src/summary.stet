// The recording's name and its headline figures.
import ./findings
import ./rules/analysis { Analysis }
import ./rules/evaporation { Estimate }
import ./rules/overall
import ./rules/pulses
import ./rules/units { milligram }
import ./study
import ./words

pub view Summary() {
  live readings = study.found.trace.points.size.with_noun("reading", "readings")
  live skipped = study.current.skipped_rows

  // A typed rate takes the place of the measured one, and has no margin.
  live measured = if study.current.settings.evaporation is none {
    study.found.estimate
  } else {
    none
  }

  live roughness = if study.found.slowest_rate is some(rate) {
    @measured?.roughness(study.found.correction.strength, rate)
  } else {
    none
  }

  <section class="summary" aria-label="Summary">
    <hgroup>
      <h2>
        {study.current.title} if study.current.sample is not none {
          <span class="badge">"Simulated"</span>
        }
      </h2>
      <p>
        "A pump dripping onto a balance: {@readings}"
        if @skipped > 0 { " ({@skipped.with_noun("row", "rows")} skipped)" }
        " over {words.length(study.found.trace.duration())}"
      </p>
    </hgroup>
    <dl class="figures">
      <Overall/>
      <Verdicts/>
      <MissedBoluses/>
      <Figure
        label="Evaporation subtracted"
        figure={evaporation_figure(study.found, @measured)}
        class.unmeasured={
          study.found.estimate is none and study.current.settings.evaporation is none
        }
      >
        {evaporation_source(study.found, study.current.settings.evaporation is not none)}
      </Figure>
    </dl>
    if @roughness is some(share) {
      <p class="alert warning">{findings.of_roughness(share)}</p>
    }
    if study.found.drift.slowness != 0 {
      <p class="alert">{findings.of_drift(study.found.drift, study.duration)}</p>
    }
  </section>
}

pub view Figure(label: Str, figure: Str, children: view(), ...div) {
  <div ...>
    <dt>{label}</dt>
    <dd class="figure">{figure}</dd>
    <dd class="muted">children()</dd>
  </div>
}

view Overall() {
  live totals = overall.of(study.found)
  live error = @totals.error().map(share => words.error(share, :percent)) else "–"

  <Figure label="Overall error" figure={@error}>
    "{words.dose(@totals.delivered)} of {words.dose(@totals.commanded)}"
  </Figure>
}

view Verdicts() {
  live tally = pulses.tally(study.found.pulses)
  live stalls = study.found.episodes.count(episode => episode.stall is not none)

  <Figure label="Pulses seen" figure={@tally.seen.with_commas()}>
    "of {study.found.pulses.size.with_commas()} commanded"
  </Figure>
  <Figure label="Missed" figure={@tally.missed.with_commas()} class.shortfall={@tally.missed > 0}>
    "in {@stalls.with_noun("stall", "stalls")}"
  </Figure>
  <Figure label="Too small to resolve" figure={@tally.too_small.with_commas()}>
    if study.has_boluses { "for noise, breaks or boluses" } else { "for noise or breaks" }
  </Figure>
}

view MissedBoluses() {
  live missed = study.found.deliveries.filter(row => row.verdict() == :missed)

  if @missed.first() is some(first) {
    <Figure label="Boluses missed" figure={@missed.size.with_commas()} class="shortfall">
      if @missed.size > 1 { "first " }
      "{words.dose(first.span.dose)} at {words.exact_clock(first.span.time)}"
    </Figure>
  }
}

fn evaporation_figure(found: Analysis, measured: Estimate?) -> Text {
  rate = found.correction.evaporation
  estimate = measured else return "{words.weight(rate)}/h"
  "{words.decimal(rate, milligram, 3)} ± {words.weight(estimate.margin())}/h"
}

fn evaporation_source(found: Analysis, is_typed: Bool) -> Text {
  if is_typed { return "as given in Settings" }
  estimate = found.estimate else return "not measured: give it in Settings"
  "from {words.length(estimate.seconds)} at rest"
}
