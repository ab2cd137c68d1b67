// The tabs under the charts.
import widgets/tabs
import ../study
import ./bolus_table { BolusTable }
import ./break_table { BreakTable }
import ./episode_table { EpisodeTable }
import ./pulse_table { PulseTable }
import ./window_table { WindowTable }

table Listing | label: Str {
  episodes    | "Stalls and bursts"
  pulses      | "Pulses"
  boluses     | "Boluses"
  windows     | "Windows"
  breaks      | "Resets and gaps"
}

pub view Lists() {
  var wanted = Listing.episodes
  live listings = Listing.all.filter(it => it != :boluses or study.has_boluses)
  live listing = if @listings.has(@wanted) { @wanted } else { Listing.episodes }

  <section class="card lists" aria-label="Lists">
    <tabs.Tabs
      id="lists"
      aria-label="Lists"
      items={@listings}
      selected={@listing}
      on.select={@wanted = value}
    >
      view label(it) { {it.label} }
    </tabs.Tabs>

    // Another recording starts each table afresh, so that no old filter hides its rows.
    <tabs.Panel id="lists" key={study.recordings_opened}>
      match @listing {
        :episodes => <EpisodeTable/>
        :pulses => <PulseTable/>
        :boluses => <BolusTable/>
        :windows => <WindowTable/>
        :breaks => <BreakTable/>
      }
    </tabs.Panel>
  </section>
}
