// The page's name, and the ways to bring a recording in.
import icons { Icon }
import widgets/menus
import ./downloads { DownloadMenu }
import ./method { MethodSheet }
import ./opening
import ./samples/samples { Sample }
import ./settings { SettingsDialog }
import ./study

pub view TopBar() {
  var is_adjusting = false
  var is_explaining = false

  <header class="top-bar">
    <svg class="logo" viewBox="0 0 32 32" aria-hidden="true">
      <path class="excess" d="M 3 3 Q 7 13 29 13"/>
      <path class="shortfall" d="M 3 29 Q 7 19 29 19"/>
    </svg>
    <h1>"Pump Accuracy Window"</h1>
    <span class="badge warning">"Bench data only"</span>
    <div class="row end">
      <button class="ghost" on.click={@is_explaining = true}>
        <Icon name={icons.book_open}/>"How it works"
      </button>
      <SampleMenu/>
      <button class="ghost" on.click={@is_adjusting = true}>
        <Icon name={icons.sliders_horizontal}/>"Settings"
      </button>
      <DownloadMenu/>
      <button class="primary" aria-label="Open a recording" on.click={opening.show()}>
        <Icon name={icons.folder_open}/>
        <span>"Open"<span class="wide-only">" a recording"</span></span>
      </button>
    </div>
  </header>
  if @is_explaining { <MethodSheet on.close={@is_explaining = false}/> }
  if @is_adjusting { <SettingsDialog on.close={@is_adjusting = false}/> }
}

view SampleMenu() {
  <menus.Menu class="ghost" popup_class="samples">
    view label() { <Icon name={icons.flask_conical}/> "Samples" }
    for sample in Sample.all {
      <menus.RadioItem
        aria-label={sample.title}
        checked={study.current.sample == some(sample)}
        on.click={study.open_sample(sample)}
      >
        <span>{sample.title} <small class="muted">{sample.summary}</small></span>
      </menus.RadioItem>
    }
  </menus.Menu>
}
