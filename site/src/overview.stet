// The whole record as the balance logged it, with a frame that shows where the close-up is.
import ./bands { Band, BolusKeys, Boluses, Breaks, Stalls }
import ./charts/axis
import ./charts/curves
import ./charts/plot { Lines, Plot }
import ./charts/time_range { TimeRange }
import ./rules/units { milligram, one_unit }
import ./study
import ./viewport
import ./words

live across = TimeRange.whole(study.duration).axis()
live times = @across.time_ticks(6)

pub view Overview() {
  var is_dragging = false

  <section class="card" aria-label="Whole record">
    <header>
      <hgroup>
        <h2>"The whole record"</h2>
        <p>
          "Times are hours and minutes since the first reading. Drag here to move the close-up."
        </p>
      </hgroup>
    </header>
    <div class="overview">
      <div class="bands">
        <Boluses across={@across}/>
        <Breaks across={@across}/>
        <Band
          class="frame"
          across={@across}
          from={viewport.visible.first_second()}
          to={viewport.visible.last_second()}
        />
      </div>
      <Weights/>
      <Rates/>
      <div
        class="surface"
        on.pointerdown={
          @is_dragging = event.button == 0
          if @is_dragging { move_frame(event) }
        }
        on.pointermove={if @is_dragging { move_frame(event) }}
        on.pointerup={@is_dragging = false}
        on.pointercancel={@is_dragging = false}
      ></div>
    </div>
  </section>
}

fn move_frame(event: PointerEvent) {
  viewport.center_on(F64(study.duration) * event.x / event.width)
}

view Weights() {
  live line = curves.line(study.found.trace.points, point => point.weight)
  live up = axis.upright(@line.values().min() else 0, @line.values().max() else 0, milligram)

  <Plot
    class="weights"
    across={@times}
    up={@up.round_ticks(4, it => words.brief(it, milligram))}
    labels_across={false}
  >
    <Lines><path class="weight" d={@line.path(@across, @up)}/></Lines>
    <p class="legend"><b>"On the balance, mg"</b><BolusKeys/></p>
  </Plot>
}

view Rates() {
  live line = curves.rates(study.found.schedule, study.duration)
  live up = axis.upright(0, @line.values().max() else 0, one_unit / 100)

  <Plot class="rates" across={@times} up={@up.round_ticks(3, it => words.brief(it, one_unit))}>
    <Lines><path class="rate" d={@line.area(@across, @up)}/></Lines>
    <div class="baseline" style.top="{@up.at(0)}%">
      <Stalls across={@across} episodes={study.found.episodes}/>
    </div>
    <p class="legend"><b>"Commanded, U/h"</b><span class="key missed">"missed pulses"</span></p>
  </Plot>
}
