// The funnel, in which a click chooses a window.
import ./charts/axis { Axis }
import ./charts/funnel_shape { Column }
import ./charts/plot { Lines, Plot }
import ./rules/funnel { Minutes, Side }
import ./rules/units { minute }
import ./rules/windows { Scale, whole }
import ./study { Choice }
import ./words

type Tolerance = Decimal(1) where 0 < it <= 100, "Give a percentage from 0.1 to 100."

// On a screen this narrow, page.css puts the stretch below the funnel, where it's out of sight.
const is_stacked = "(max-width: 62rem)"

var tolerance: Tolerance = 5
live allowed_share = @tolerance.units * whole / 1000

pub view FunnelCard() {
  <section class="card funnel-card" aria-label="Funnel">
    <header>
      <hgroup>
        <h2>"Worst error at each window length"</h2>
        <p>"Click anywhere on it to see the stretch responsible."</p>
      </hgroup>
      if study.has_basal { <Scales/> }
    </header>
    <Funnel/>
    <footer>
      <AnyLength/>
      if study.has_boluses { <BasalOnly/> }
      if study.scale == :percent { <Target/> }
    </footer>
  </section>
}

view Scales() {
  <div class="segmented" role="group" aria-label="Scale">
    for scale in Scale.all {
      <button class="small" aria-pressed={scale == study.scale} on.click={study.set_scale(scale)}>
        {scale.label}
      </button>
    }
  </div>
}

view Funnel() {
  live columns = funnel_shape.columns(study.rungs)
  live errors = funnel_shape.errors(@columns, study.scale)

  <Plot
    class="funnel"
    role="group"
    tabindex="0"
    aria-label="Funnel. Left and right choose the length, up the excess, and down the shortfall."
    on.keydown.left.prevent={study.step(false)}
    on.keydown.right.prevent={study.step(true)}
    on.keydown.up.prevent={study.choose(Choice { ..study.choice, side: :excess })}
    on.keydown.down.prevent={study.choose(Choice { ..study.choice, side: :shortfall })}
    across={funnel_shape.length_ticks()}
    up={funnel_shape.error_ticks(@errors, study.scale)}
  >
    <Lines>
      if study.scale == :percent {
        for share in [@allowed_share, -@allowed_share] {
          <path class="tolerance" d="M0,{@errors.at(share)}H100"/>
        }
      }
      <polygon class="body" points={funnel_shape.body(@columns, @errors)}/>
      for side in Side.all {
        <polyline class="edge {side.name}" points={funnel_shape.edge(@columns, side, @errors)}/>
      }
    </Lines>
    <p class="legend">
      for side in Side.all { <span class="key {side.name}">{side.label}</span> }
    </p>
    for column in @columns {
      for side in Side.all { <Point column={column} side={side} errors={@errors}/> }
    }
  </Plot>
}

// Each column is two buttons, which meet midway between its points, so no click needs careful aim.
view Point(column: Column, side: Side, errors: Axis) {
  live point = Choice { minutes: column.minutes, side }
  live middle = (errors.at(column.excess) + errors.at(column.shortfall)) / 2.0
  live length = words.length(column.minutes * minute)
  live error = words.error(column.error(side), study.scale)

  <button
    class="plain point"
    tabindex="-1"
    aria-label="{side.label} in {@length}"
    aria-description={@error}
    aria-pressed={@point == study.choice}
    style.left="{column.left}%"
    style.width="{column.right - column.left}%"
    style.top="{if side == :excess { 0.0 } else { @middle }}%"
    style.height="{if side == :excess { @middle } else { 100.0 - @middle }}%"
    on.click={
      study.choose(@point)
      if Window.matches_media(is_stacked) { Window.scroll_into_view("stretch") }
    }
  ></button>
  <div
    class="dot {side.name}"
    class.upward={side == :excess or errors.at(column.error(side)) > 90.0}
    class.leftward={column.x > 72.0}
    style.left="{column.x}%"
    style.top="{errors.at(column.error(side))}%"
    aria-hidden="true"
  >
    <span><b>{@error}</b>" in {@length}"</span>
  </div>
}

view AnyLength() {
  var minutes: Minutes? = none

  <form
    on.submit={
      if @minutes is some(typed) { study.choose(Choice { ..study.choice, minutes: typed }) }
    }
  >
    "Any length"
    <input
      aria-label="Window length in minutes"
      required
      inputmode="numeric"
      placeholder="min"
      value={edit @minutes}
    />
    <button class="small">"Show"</button>
  </form>
}

view BasalOnly() {
  <label data-tip="Leave out every window that overlaps a bolus's span">
    <input
      type="checkbox"
      role="switch"
      checked={study.is_basal_only}
      on.change={study.set_basal_only(checked)}
    />
    "Basal only"
  </label>
}

view Target() {
  <p class="target">
    <span class="key">"Within ±"</span>
    <input aria-label="Tolerance in percent" inputmode="decimal" value={edit @tolerance}/>
    <output>
      match funnel.settles_at(study.rungs, @allowed_share) {
        some(minutes) => "% at each plotted length from {words.length(minutes * minute)} up"
        none if study.rungs.all(rung => rung.extremes is none) => "%: no window to judge"
        none => "%: never settles"
      }
    </output>
  </p>
}
