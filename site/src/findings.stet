// Says in words what was found.
import ./rules/episodes { Episode, Stall }
import ./rules/pulses { Pulse, is_crowded }
import ./words

pub fn of_episode(episode: Episode) -> Text {
  caught_up = words.dose(episode.caught_up())
  stall = episode.stall else return "A burst of {caught_up}, with no stall to explain it."
  delay = episode.delay() else return "{of_stall(stall)} No burst gave it back."
  bursts = episode.bursts.size.with_noun("burst", "bursts")
  share = words.decimal(100 * episode.caught_up(), stall.owed, 0)
  "{of_stall(stall)} After {words.length(delay)}, {bursts} gave back {caught_up} ({share}%)."
}

fn of_stall(stall: Stall) -> Text {
  "{stall.missed.with_noun("pulse", "pulses")} missed, owing {words.dose(stall.owed)}."
}

// Why a pulse couldn't be resolved, or what was unusual about it. This is empty for most.
pub fn of_pulse(pulse: Pulse) -> Text {
  if pulse.burst() is some(surplus) { return "Burst of {words.dose(surplus)} extra" }
  if pulse.verdict != :too_small { return "" }
  if pulse.size < pulse.resolution {
    return "The balance could only resolve {words.fine_dose(pulse.resolution)}"
  }

  if pulse.slot.is_whole and is_crowded(pulse.slot) { return "Too few readings between pulses" }
  "Hidden by a break or an end of the record"
}
