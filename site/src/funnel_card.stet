// The funnel, in which a click chooses a window.
import ./charts/axis { Axis }
import ./charts/funnel_shape { Column }
import ./charts/plot { Lines, Plot }
import ./rules/funnel { Side }
import ./rules/units { minute }
import ./rules/windows { Scale }
import ./study { Choice }
import ./words

pub view FunnelCard() {
  <section class="card funnel-card" aria-label="Funnel">
    <header>
      <hgroup>
        <h2>"Worst error at each window length"</h2>
        <p>"Click anywhere on it to see the stretch responsible."</p>
      </hgroup>
      <div class="segmented" role="group" aria-label="Scale">
        for scale in Scale.all {
          <button
            class="small"
            aria-pressed={scale == study.scale}
            on.click={study.set_scale(scale)}
          >
            {scale.label}
          </button>
        }
      </div>
    </header>
    <Funnel/>
  </section>
}

view Funnel() {
  live columns = funnel_shape.columns(study.rungs)
  live errors = funnel_shape.errors(@columns, study.scale)

  <Plot
    class="funnel"
    across={funnel_shape.length_ticks()}
    up={funnel_shape.error_ticks(@errors, study.scale)}
  >
    <Lines>
      <polygon class="body" points={funnel_shape.body(@columns, @errors)}/>
      for side in Side.all {
        <polyline class="edge {side.name}" points={funnel_shape.edge(@columns, side, @errors)}/>
      }
    </Lines>
    for column in @columns {
      for side in Side.all { <Target column={column} side={side} errors={@errors}/> }
    }
  </Plot>
}

// Each column is two buttons, which meet midway between its points, so no click needs careful aim.
view Target(column: Column, side: Side, errors: Axis) {
  live point = Choice { minutes: column.minutes, side }
  live middle = (errors.at(column.excess) + errors.at(column.shortfall)) / 2.0
  live length = words.length(column.minutes * minute)
  live error = words.error(column.error(side), study.scale)

  <button
    class="plain target"
    aria-label="{side.label} in {@length}"
    aria-description={@error}
    aria-pressed={@point == study.choice}
    style.left="{column.left}%"
    style.width="{column.right - column.left}%"
    style.top="{if side == :excess { 0.0 } else { @middle }}%"
    style.height="{if side == :excess { @middle } else { 100.0 - @middle }}%"
    on.click={study.choose(@point)}
  ></button>
  <div
    class="dot {side.name}"
    class.leftward={column.x > 60.0}
    style.left="{column.x}%"
    style.top="{errors.at(column.error(side))}%"
    aria-hidden="true"
  >
    <span><b>{@error}</b>" in {@length}"</span>
  </div>
}
