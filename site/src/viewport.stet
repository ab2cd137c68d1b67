// Which part of the record the close-up shows.
import extra/gestures { Motion }
import ./charts/time_range { TimeRange }
import ./rules/episodes { during }
import ./rules/units { Seconds }
import ./study

const glide_ms = 450.0

var wanted = TimeRange.whole(study.duration)

// The time that the person is pointing at, whose nearest pulse is described.
pub var pointed: Seconds? = none

pub live visible = @wanted.within(study.duration)

pub live episodes_in_view =
  during(study.found.episodes, @visible.first_second(), @visible.last_second())

// The range that shows the chosen window, or the whole record if it has no complete window.
pub live home = match study.chosen {
  some(it) =>
    TimeRange.around(it.from.time, it.to.time, study.found.episodes).within(study.duration)
  none => TimeRange.whole(study.duration)
}

task follow_the_choice {
  restart on study.choices_made

  @pointed = none
  glide_to(@home)
}

pub action glide_to(goal: TimeRange) {
  restart if running

  if not Window.matches_media("(prefers-reduced-motion: reduce)") {
    start = @visible
    began = await Window.next_frame()
    loop {
      progress = (await Window.next_frame() - began) / glide_ms
      if progress >= 1.0 { break }
      @wanted = start.toward(goal, progress * progress * (3.0 - 2.0 * progress))
    }
  }

  @wanted = goal
}

pub fn point_at(time: Seconds?) { @pointed = time }

// The person's own move takes over from any glide.
fn move_to(range: TimeRange) {
  glide_to.stop()
  @wanted = range.within(study.duration)
}

// Follows a drag, a pinch or a key in a chart that's `width` pixels wide.
pub fn follow(motion: Motion, width: F64) {
  dragged = @visible.shifted(-motion.dx / width * @visible.width())
  move_to(dragged.zoomed(motion.scale, motion.x / width, study.duration))
}

pub fn zoom(scale: F64) { move_to(@visible.zoomed(scale, 0.5, study.duration)) }

pub fn center_on(time: F64) { move_to(@visible.shifted(time - @visible.time_at(0.5))) }
