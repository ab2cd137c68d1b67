import uploads
import widgets/tooltips
import ./funnel_card { FunnelCard }
import ./opening { OpenDialog }
import ./overview { Overview }
import ./stretch_card { StretchCard }
import ./summary { Summary }
import ./tables/lists { Lists }
import ./top_bar { TopBar }

view Page() {
  <uploads.DropZone class="page" on.files={opening.add_files(value)}>
    <TopBar/>
    <main>
      <Summary/>
      <div class="charts"><FunnelCard/><StretchCard/></div>
      <Overview/>
      <Lists/>
      <footer class="muted">
        "For water on a balance only. This page is not a medical device, and says nothing about dosing a person."
      </footer>
    </main>
    if opening.is_open { <OpenDialog/> }
    <tooltips.Tooltips/>
  </uploads.DropZone>
}
