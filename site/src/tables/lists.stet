// The tabs under the charts.
import widgets/tabs
import ../study
import ./break_table { BreakTable }
import ./episode_table { EpisodeTable }
import ./pulse_table { PulseTable }
import ./window_table { WindowTable }

table Listing | label: Str {
  episodes    | "Stalls and bursts"
  pulses      | "Pulses"
  windows     | "Windows"
  breaks      | "Resets and gaps"
}

pub view Lists() {
  var listing = Listing.episodes

  <section class="card lists" aria-label="Lists">
    <tabs.Tabs
      id="lists"
      aria-label="Lists"
      items={Listing.all}
      selected={@listing}
      on.select={@listing = value}
    >
      view label(it) { {it.label} }
    </tabs.Tabs>

    // Another recording starts each table afresh, so that no old filter hides its rows.
    <tabs.Panel id="lists" key={study.recordings_opened}>
      match @listing {
        :episodes => <EpisodeTable/>
        :pulses => <PulseTable/>
        :windows => <WindowTable/>
        :breaks => <BreakTable/>
      }
    </tabs.Panel>
  </section>
}
