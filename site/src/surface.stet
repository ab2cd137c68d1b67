// Lies over the close-up, to move it and to describe the pulse that's pointed at.
import extra/gestures
import ./charts/stems { Stem }
import ./findings
import ./rules/pulses { Pulse }
import ./study
import ./viewport
import ./words

// A key moves the view by a share of its width, so any width will do.
const nominal_width = 100.0

pub view Surface() {
  var pointers = gestures.Pointers.new()

  fn move(event: PointerEvent) {
    if @pointers.move(event) is some(motion) {
      viewport.point_at(none)
      viewport.follow(motion, event.width)
    } else if not event.touch {
      point(event)
    }
  }

  <div
    class="surface"
    role="group"
    tabindex="0"
    aria-label="Close-up. Drag or use the arrow keys to move it, and plus or minus to zoom."
    on.pointerdown={if event.button == 0 { @pointers.press(event) }}
    on.pointermove={move(event)}
    on.pointerup={if @pointers.lift(event) { point(event) }}
    on.pointercancel={@pointers.cancel(event)}
    on.pointerleave={if not event.touch { viewport.point_at(none) }}
    on.wheel={turn_wheel(event)}
    on.keydown={press(event)}
  >
    if viewport.pointed is some(time) and pulses.nearest(study.found.pulses, time) is some(pulse) {
      <Probe pulse={pulse}/>
    }
  </div>
}

fn point(event: PointerEvent) {
  viewport.point_at(viewport.visible.time_at(event.x / event.width).to_int_clamped())
}

// A plain turn of the wheel is left to scroll the page.
fn turn_wheel(event: PointerEvent) {
  if not event.ctrl and not event.meta and event.dx.abs() <= event.dy.abs() { return }
  event.prevent_default()
  viewport.follow(gestures.wheel(event), event.width)
}

fn press(event: KeyEvent) {
  if event.key is "ArrowUp" | "ArrowDown" { return }
  motion = gestures.key(event, nominal_width, nominal_width) else return
  event.prevent_default()
  viewport.follow(motion, nominal_width)
}

view Probe(pulse: Pulse) {
  live stem = Stem.of(pulse)
  live x = viewport.visible.axis().at(@stem.time)
  live remark = findings.of_pulse(pulse)

  if 0.0 <= @x <= 100.0 {
    <div class="probe {@stem.kind.name}" class.leftward={@x > 50.0} style.left="{@x}%">
      <p>
        <b>{pulse.verdict.label}</b>
        <span>
          "{words.fine_dose(pulse.size)} due at {words.exact_clock(pulse.commanded_at())}"
        </span>
        if pulse.landed() is some(dose) { <span>"{words.dose(dose)} landed"</span> }
        if not @remark.is_empty() { <span class="muted">{@remark}</span> }
      </p>
    </div>
  }
}
