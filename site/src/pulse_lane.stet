// The pulses that are in view, with the size of each burst.
import ./bands { Stalls }
import ./charts/axis { Axis, Tick }
import ./charts/plot { Lines, Plot }
import ./charts/stems { Kind, Stem }
import ./rules/units { one_unit }
import ./study
import ./viewport
import ./words

// With more pulses than this in view, their heads would merge.
const most_heads = 160

live all_stems =
  (study.found.pulses.map(Stem.of) + study.found.strays.map(Stem.of_stray)).sorted_by(it => it.time)

pub view PulseLane(across: Axis, times: [Tick]) {
  live shown = @all_stems.filter(stem => across.has(stem.time))
  live tallest = @shown.map(stem => stem.height.abs()).max() else 0
  live lowest = min(@shown.map(stem => stem.height).min() else 0, 0)

  // There's room at the top for the labels.
  live up = axis.upright(@lowest, @tallest * 9 / 8, one_unit / 100)

  <Plot class="pulses" across={times} up={@up.round_ticks(4, dose => words.brief(dose, one_unit))}>
    <Lines>
      for kind in Kind.all {
        drawn = stems.visible(@shown, kind, across)
        <path class="stalks {kind.name}" d={stems.stalks(drawn, across, @up)}/>
        if @shown.size <= most_heads or kind == :burst {
          <path class="heads {kind.name}" d={stems.heads(drawn, across, @up)}/>
          if kind == :missed {
            <path class="hollows" d={stems.heads(drawn, across, @up)}/>
          }
        }
      }
    </Lines>
    <div class="baseline" style.top="{@up.at(0)}%">
      <Stalls across={across} episodes={viewport.episodes_in_view}/>
    </div>
    <p class="legend">
      <b>"Pulses, U"</b>
      <span class="key seen">"seen"</span>
      <span class="key missed">"missed"</span>
      <span class="key burst">"burst"</span>
      <span class="key too_small">"too small"</span>
    </p>
    for i, stem in stems.labeled(@shown, across, @up) key i {
      surplus = stem.surplus else continue
      <span
        class="size burst"
        style.left="{across.at(stem.time)}%"
        style.top="{@up.at(stem.height)}%"
      >
        "+{words.decimal(surplus, one_unit, 2)}"
      </span>
    }
  </Plot>
}
