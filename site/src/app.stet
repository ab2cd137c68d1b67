import ./funnel_card { FunnelCard }
import ./study

view Page() {
  <main>
    <h1>{study.current.title}</h1>
    <div class="charts"><FunnelCard/></div>
  </main>
}
