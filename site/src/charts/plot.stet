// The frame of a chart. Lines are drawn in an SVG that stretches to fit, and words are laid over
// it, so that a chart suits any width without being measured and its text is never squeezed.
import ./axis { Tick }

pub view Plot(across: [Tick], up: [Tick], children: view(), labels_across: Bool = true, ...div) {
  <div class="plot" ...>
    for i, tick in up key i {
      <div class="rule-up" class.zero={tick.is_zero} style.top="{tick.at}%" aria-hidden="true">
        <span>{tick.label}</span>
      </div>
    }
    for i, tick in across key i {
      <div class="rule-across" style.left="{tick.at}%" aria-hidden="true">
        if labels_across { <span>{tick.label}</span> }
      </div>
    }
    children()
  </div>
}

// What's drawn in here is placed by percentages, from the top left corner.
pub view Lines(children: view()) {
  <svg class="lines" viewBox="0 0 100 100" preserveAspectRatio="none" aria-hidden="true">
    children()
  </svg>
}
