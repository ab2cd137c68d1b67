// Draws each pulse as a stem, which goes up by what landed, or down by what was missed.
import ../rules/pulses { Pulse }
import ../rules/strays { Stray }
import ../rules/units { Dose, Seconds }
import ./axis { Axis }

// Of the stems of one kind that are within this percentage of each other, only the longest is
// drawn.
const spacing = 0.1

// The room that a label needs, as percentages of the chart on a narrow screen.
const label_width = 12.0
const label_height = 14.0

// These are in the order that they're painted, so that trouble is on top.
pub type Kind = seen | too_small | burst | missed

pub data Stem { kind: Kind, time: Seconds, height: Dose, surplus: Dose? = none }

pub fn Stem.of(pulse: Pulse) -> Stem {
  time = pulse.time()
  if pulse.burst() is some(surplus) {
    return Stem { kind: :burst, time, height: pulse.slot.gain, surplus }
  }

  match pulse.verdict {
    :seen => Stem { kind: :seen, time, height: pulse.slot.gain }
    :missed => Stem { kind: :missed, time, height: -pulse.owed() }
    :too_small => Stem { kind: :too_small, time, height: pulse.size }
  }
}

pub fn Stem.of_stray(stray: Stray) -> Stem {
  Stem {
    kind: :burst,
    time: stray.slot.steepest,
    height: stray.slot.gain,
    surplus: stray.slot.gain,
  }
}

// The stems of one kind that fall on the axis.
pub fn visible(stems: [Stem], kind: Kind, across: Axis) -> List<Stem> {
  stems
    .filter(stem => stem.kind == kind and across.has(stem.time))
    .chunks_by(stem => (across.at(stem.time) / spacing).floor().to_int_clamped())
    .filter_map(group => group.max_by(stem => stem.height.abs()))
}

// The bursts that have room for a label, which goes to the right of the head.
pub fn labeled(stems: [Stem], across: Axis, up: Axis) -> List<Stem> {
  var chosen = List<Stem>()
  for stem in stems.filter(it => it.kind == :burst).sorted_by(it => -it.height) {
    is_crowded = chosen.any(other => {
      (across.at(other.time) - across.at(stem.time)).abs() < label_width
        and (up.at(other.height) - up.at(stem.height)).abs() < label_height
    })

    if not is_crowded { chosen.push(stem) }
  }

  chosen
}

pub fn stalks(stems: [Stem], across: Axis, up: Axis) -> Text {
  stems.map(stem => "M{across.at(stem.time)},{up.at(0)}V{up.at(stem.height)}").join("")
}

// A line of no length with round ends is a dot, which stays round however the chart is stretched.
pub fn heads(stems: [Stem], across: Axis, up: Axis) -> Text {
  stems.map(stem => "M{across.at(stem.time)},{up.at(stem.height)}h0").join("")
}
