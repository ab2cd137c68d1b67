// The link in a table's row, which shows that row's part of the record in the close-up.
import ../charts/time_range { TimeRange }
import ../rules/units { Seconds }
import ../study
import ../viewport
import ../words

pub view Jump(from: Seconds, to: Seconds, pointed: Seconds? = none, label: Seconds? = none) {
  <button
    class="link row-link"
    on.click={
      viewport.point_at(pointed)
      viewport.glide_to(TimeRange.around(from, to, study.found.episodes).within(study.duration))
      Window.scroll_into_view("stretch")
    }
  >
    {words.exact_clock(label else from)}
  </button>
}
