// Stretches of time that are marked on a chart.
import ./charts/axis { Axis }
import ./charts/plot { Lines }
import ./charts/strips
import ./findings
import ./rules/episodes { Episode }
import ./rules/pulses { Verdict }
import ./rules/units { Seconds }
import ./study

// With more stalls or breaks than this in view, they show only in the lines and the pulses.
const most_bands = 200
const most_labels = 8

pub view Band(across: Axis, from: Seconds, to: Seconds, children: view(), ...div) {
  live left = max(across.at(from), 0.0)
  live right = min(across.at(to), 100.0)

  if @left <= @right {
    <div class="band" style.left="{@left}%" style.width="{@right - @left}%" ...>children()</div>
  }
}

pub view Stalls(across: Axis, episodes: [Episode]) {
  if episodes.size <= most_bands {
    for i, episode in episodes key i {
      stall = episode.stall else continue
      <Band class="stall shortfall" across={across} from={stall.from} to={stall.to}>
        <span>
          "{stall.count.with_commas()} missed"
          <small>{findings.of_unresolved(stall.unresolved)}</small>
        </span>
      </Band>
    }
  }
}

// The missed ones are painted last.
pub view Boluses(across: Axis) {
  if study.has_boluses {
    <Lines>
      for verdict in [Verdict.seen, :too_small, :missed] {
        <path
          class="bolus {verdict.name}"
          d={strips.path(study.found.deliveries, verdict, across)}
        />
      }
    </Lines>
  }
}

pub view BolusKeys() {
  if study.has_boluses {
    <span class="key bolus seen">"bolus"</span>
    <span class="key bolus missed">"missed bolus"</span>
  }
}

pub view Breaks(across: Axis) {
  live shown = study.breaks.filter(it => F64(it.to) >= across.start and F64(it.from) <= across.end)
  live named = @shown.count(it => it.kind != :shaken)

  if @shown.size <= most_bands {
    for found in @shown {
      <Band
        class="break"
        class.knock={found.kind == :knock}
        across={across}
        from={found.from}
        to={found.to}
      >
        if found.kind != :shaken and @named <= most_labels {
          <span>{found.kind.noun()}</span>
        }
      </Band>
    }
  }
}
