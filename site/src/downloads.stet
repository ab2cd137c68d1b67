// The menu of files to take away.
import icons { Icon }
import widgets/menus
import ./files/reports
import ./study

pub view DownloadMenu() {
  <menus.Menu class="ghost">
    view label() { <Icon name={icons.download}/> "Download" }
    <menus.MenuItem
      on.click={save("funnel", reports.of_funnel(study.found, study.rungs, study.scale))}
    >
      "The funnel, as CSV"
    </menus.MenuItem>
    <menus.MenuItem on.click={save("pulses", reports.of_pulses(study.found))}>
      "Every pulse, as CSV"
    </menus.MenuItem>
    if study.has_boluses {
      <menus.MenuItem on.click={save("boluses", reports.of_boluses(study.found))}>
        "The boluses, as CSV"
      </menus.MenuItem>
    }
    <menus.MenuItem on.click={save("recording", reports.of_recording(study.found))}>
      "The recording, as CSV"
    </menus.MenuItem>
  </menus.Menu>
}

fn save(subject: Str, text: Str) {
  (stem, _) = study.current.title.cut_last('.')
  Files.download(Files.from_bytes("{stem} {subject}.csv", "text/csv", text.bytes))
}
