import ./funnel_card { FunnelCard }
import ./summary { Summary }
import ./top_bar { TopBar }

view Page() {
  <TopBar/>
  <main>
    <Summary/>
    <div class="charts"><FunnelCard/></div>
    <footer class="muted">
      "For water on a balance only. This page is not a medical device, and says nothing about dosing a person."
    </footer>
  </main>
}
