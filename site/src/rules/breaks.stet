// Where the record is broken, so that weights on one side can't be compared with those on the
// other.
import ./units { Micrograms, Seconds }
import ./weighings { Reading }

// A gap counts too, since the balance may have been reset while nothing was being logged.
pub table Break | reason: Str {
  marked        | "The log marks a reset here."
  by_hand       | "You marked a reset here."
  fall          | "The weight fell by more than the reset threshold."
  zeroed        | "The weight jumped from below zero to zero."
  leap          | "The weight rose by over a gram, which is too much to be the pump."
  gap           | "Readings are missing, so a reset could have gone unseen."
}

// This is a third of a full reservoir. A rise like it is the beaker being put back or topped up.
const largest_rise: Micrograms = 1_000_000

// `by_hand` has the times of the readings that the person marked as following a reset.
pub data Limits { largest_fall: Micrograms, longest_gap: Seconds, by_hand: List<Seconds> = [] }
  where largest_fall >= 0

pub fn between(before: Reading, after: Reading, limits: Limits) -> Break? {
  claim (result is not none) == is_broken(before, after, limits)

  // A reset that's marked, or that shows as a fall, is never let through, and nor is a gap.
  claim if after.is_marked or limits.by_hand.has(after.time) { result is not none }
  claim if before.weight - after.weight > limits.largest_fall { result is not none }
  claim if after.time - before.time > limits.longest_gap { result is not none }

  // A burst from the pump isn't mistaken for a reset, unless it starts below zero or is over a
  // gram.
  claim if result is some(found)
      and 0 <= before.weight <= after.weight <= before.weight + 1_000_000 {
    found == :marked or found == :by_hand or found == :gap
  }

  if after.is_marked { return :marked }
  if limits.by_hand.has(after.time) { return :by_hand }
  if before.weight - after.weight > limits.largest_fall { return :fall }
  if is_zeroed(before, after, limits) { return :zeroed }
  if after.weight - before.weight > largest_rise { return :leap }
  if after.time - before.time > limits.longest_gap { return :gap }
  none
}

// These are the only reasons for a break, since each one costs the record some of its windows.
pub spec fn is_broken(before: Reading, after: Reading, limits: Limits) -> Bool {
  after.is_marked
    or limits.by_hand.has(after.time)
    or before.weight - after.weight > limits.largest_fall
    or (before.weight < -limits.largest_fall
      and -limits.largest_fall <= 10 * after.weight <= limits.largest_fall)
    or after.weight - before.weight > 1_000_000
    or after.time - before.time > limits.longest_gap
}

// Evaporation can take a reading below zero, and then a tare makes it jump up.
fn is_zeroed(before: Reading, after: Reading, limits: Limits) -> Bool {
  before.weight < 0
    and before.weight < -limits.largest_fall
    and after.weight.abs() * 10 <= limits.largest_fall
}
