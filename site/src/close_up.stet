// The dose and the error over the part of the record that's in view.
import ./bands { Band, BolusKeys, Boluses, Breaks }
import ./charts/axis { Axis, Tick }
import ./charts/curves
import ./charts/plot { Lines, Plot }
import ./charts/strips
import ./findings
import ./pulse_lane { PulseLane }
import ./rules/units { Dose, one_unit }
import ./study
import ./surface { Surface }
import ./viewport
import ./words

// One more point is taken at each end, so that the lines reach the edges.
live first = study.found.trace.index_at(viewport.visible.first_second())

live end =
  min(study.found.trace.index_at(viewport.visible.last_second()) + 2, study.found.trace.points.size)

// Doses are counted from the start of the chosen window, or from the left edge if that's out of
// view.
live origin = match study.chosen {
  some(window) if @first <= window.first < @end => window.first - @first
  else => 0
}

live across = viewport.visible.axis()
live times = @across.time_ticks(6)

pub view CloseUp() {
  <div class="close-up">
    <div class="bands">
      if study.chosen is some(window) {
        <Band
          class="window {study.choice.side.name}"
          across={@across}
          from={window.from.time}
          to={window.to.time}
        />
      }
      <Boluses across={@across}/>
      <Breaks across={@across}/>
    </div>
    <Doses/>
    <Errors/>
    <PulseLane across={@across} times={@times}/>
    <Surface/>
  </div>
}

fn dose_axis(values: [Dose]) -> Axis {
  axis.upright(values.min() else 0, values.max() else 0, one_unit / 50)
}

fn dose_ticks(up: Axis, count: Int) -> List<Tick> {
  up.round_ticks(count, dose => words.brief(dose, one_unit))
}

view Doses() {
  live delivered = curves.total(study.found.trace.points[@first..@end], @origin, it => it.delivered)
  live commanded = curves.total(study.found.trace.points[@first..@end], @origin, it => it.commanded)
  live up = dose_axis(@delivered.values() + @commanded.values())

  <Plot class="doses" across={@times} up={dose_ticks(@up, 6)} labels_across={false}>
    <Lines>
      <path class="commanded" d={@commanded.path(@across, @up)}/>
      <path class="delivered" d={@delivered.path(@across, @up)}/>
    </Lines>
    <p class="legend">
      <b>"Dose, U"</b>
      <span class="key delivered">"delivered"</span>
      <span class="key commanded">"commanded"</span>
    </p>

    // Each label is pulled back by its own share of the way across, which keeps it over its span
    // and on the chart.
    for row in strips.labeled(study.found.deliveries, @across) key row.span.from {
      x = strips.middle(row, @across)
      <span class="bolus-label {row.verdict().name}" style.left="{x}%" style.translate="{-x}% 0">
        {findings.of_bolus_briefly(row)}
      </span>
    }
  </Plot>
}

view Errors() {
  live error =
    curves.total(study.found.trace.points[@first..@end], @origin, it => it.delivered - it.commanded)
  live up = dose_axis(@error.values())
  live area = @error.area(@across, @up)

  <Plot class="errors" across={@times} up={dose_ticks(@up, 4)} labels_across={false}>
    <Lines>
      <clipPath id="above-zero"><rect width="100" height={@up.at(0)}/></clipPath>
      <clipPath id="below-zero"><rect y={@up.at(0)} width="100" height="100"/></clipPath>
      <path class="area excess" clip-path="url(#above-zero)" d={@area}/>
      <path class="area shortfall" clip-path="url(#below-zero)" d={@area}/>
      <path class="error" d={@error.path(@across, @up)}/>
    </Lines>
    <p class="legend"><b>"Error, U"</b><BolusKeys/></p>
  </Plot>
}
