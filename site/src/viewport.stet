// Which part of the record the close-up shows.
import ./charts/span { Span }
import ./rules/episodes { during }
import ./study

const glide_ms = 450.0

var wanted = Span.whole(study.duration)

pub live visible = @wanted.within(study.duration)

pub live episodes_in_view =
  during(study.found.episodes, @visible.first_second(), @visible.last_second())

// The span that shows the chosen window, or the whole record if it has no complete window.
pub live home = match study.chosen {
  some(it) => Span.around(it.from.time, it.to.time, study.found.episodes).within(study.duration)
  none => Span.whole(study.duration)
}

task follow_the_choice {
  restart on study.choices_made

  glide_to(@home)
}

pub action glide_to(goal: Span) {
  restart if running

  if not Window.matches_media("(prefers-reduced-motion: reduce)") {
    start = @visible
    began = await Window.next_frame()
    loop {
      progress = (await Window.next_frame() - began) / glide_ms
      if progress >= 1.0 { break }
      @wanted = start.toward(goal, progress * progress * (3.0 - 2.0 * progress))
    }
  }

  @wanted = goal
}
