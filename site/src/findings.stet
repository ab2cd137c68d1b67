// Says in words what was found.
import ./rules/clocks { Drift, billion }
import ./rules/deliveries { Delivery }
import ./rules/episodes { Episode, Stall }
import ./rules/funnel { Side }
import ./rules/pulses { Pulse, is_crowded }
import ./rules/units { Dose, Seconds, one_unit }
import ./words

pub fn of_episode(episode: Episode) -> Text {
  caught_up = words.dose(episode.caught_up())
  bursts = episode.bursts.size.with_noun("burst", "bursts")
  stall = episode.stall else return "{bursts} added {caught_up}, with no stall found to explain it."
  delay = episode.delay() else return "{of_stall(stall)} No burst gave it back."
  share = words.decimal(100 * episode.caught_up(), stall.owed, 0)
  "{of_stall(stall)} After {words.length(delay)}, {bursts} gave back {caught_up} ({share}%)."
}

fn of_stall(stall: Stall) -> Text {
  count = stall.count.with_noun("pulse", "pulses")
  "{count} missed{of_unresolved(stall.unresolved)}, owing {words.dose(stall.owed)}."
}

// What follows the count of a stall's pulses, if some of them were too small to resolve.
pub fn of_unresolved(count: Int) -> Text {
  if count == 0 { "" } else { " ({count.with_commas()} unresolved)" }
}

// A warning about how to read a window's error, if it needs one. `surplus` is that error as a dose,
// and `nearby` is the pulse that's closest to the window.
pub fn of_window(side: Side, surplus: Dose, missed: Int, nearby: Pulse?) -> Text? {
  if side == :excess and surplus < 0 {
    return "Every window this long fell short, and this one least."
  }

  if side == :shortfall and surplus > 0 {
    return "Every window this long ran over, and this one least."
  }

  // A drop lands a little after it's due, so the gap between two can be worth a little over one
  // pulse.
  if missed > 0 or 4 * surplus.abs() > 5 * (try nearby).size { return none }
  "This is about one pulse or less. Even a perfect pump shows that, as a window can end between pulses."
}

// Says so if a window delivered less than nothing, by enough to show.
pub fn of_loss(delivered: Dose) -> Text? {
  if delivered > -one_unit / 1000 { return none }
  "The balance lost weight in this window, so some of the shortfall is noise or evaporation."
}

// Says so if a window's percentage isn't of its own commanded dose, but of the larger `floor`.
pub fn of_stop(commanded: Dose, floor: Dose) -> Text? {
  if commanded >= floor { return none }
  "This takes in a stop, so its percentage is of the {words.dose(floor)} that the slowest rate gives."
}

// Warns of a measured evaporation whose margin is this share of the slowest rate.
pub fn of_roughness(share: Int) -> Text {
  percent = words.percent(share).replace(".0%", "%")
  "The evaporation may be out by {percent} of the slowest rate. Let the pump rest for longer, or type a rate in Settings."
}

// Says that the pump's clock was taken to drift, over a record that's this long.
pub fn of_drift(drift: Drift, duration: Seconds) -> Text {
  percent = words.decimal(drift.slowness.abs(), billion / 100, 3)
  (way, slip) =
    (if drift.slowness > 0 { "slow" } else { "fast" }, (drift.at(duration) - duration).abs())
  "The pump's clock seems {percent}% {way}, which is {words.length(slip)} by the end. The pulses and boluses were looked for with that in mind."
}

// Why a pulse couldn't be resolved, or what was unusual about it. This is empty for most.
pub fn of_pulse(pulse: Pulse) -> Text {
  if pulse.burst() is some(surplus) { return "Burst of {words.dose(surplus)} extra" }
  if pulse.verdict != :too_small { return "" }
  if pulse.is_hidden { return "During a bolus" }
  if pulse.size < pulse.resolution { return of_resolution(pulse.resolution) }
  if pulse.slot.is_whole and is_crowded(pulse.slot) { return "Too few readings between pulses" }
  if pulse.is_mixed {
    return "Too few readings to tell it from water in the stop before"
  }

  "Hidden by a break or an end of the record"
}

fn of_resolution(smallest: Dose) -> Text {
  "The balance could only resolve {words.fine_dose(smallest)}"
}

// Why a bolus couldn't be resolved. For one that was, this is empty unless it came early.
pub fn of_bolus(delivery: Delivery) -> Text {
  is_early = delivery.span.timing == :early
  match delivery.outcome {
    :measured(_) => if is_early { "Measured from a minute early" } else { "" }
    :broken(kind) if is_early => "It may have come early, and a {kind.noun()} cuts its span"
    :broken(kind) => "A {kind.noun()} cuts its span"
    :cut_short if is_early => "It may have come early, and an end of the record cuts its span"
    :cut_short => "An end of the record cuts its span"
    :unclear(_) => "The water just before it may be its own, or a burst"
    :faint(smallest) => of_resolution(smallest)
  }
}

// A bolus's label on a chart.
pub fn of_bolus_briefly(delivery: Delivery) -> Text {
  commanded = words.dose(delivery.span.dose)
  dose = delivery.dose() else return "{commanded}, unresolved"
  "{words.decimal(dose, one_unit, 3)} of {commanded}"
}
