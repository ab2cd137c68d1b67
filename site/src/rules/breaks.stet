// Where the record is broken, so that weights on one side can't be compared with those on the
// other.
import ./units { Micrograms, Seconds, minute }
import ./weighings { Reading, Weighings }

// A gap counts too, since the balance may have been reset while nothing was being logged.
pub table Break | reason: Str {
  marked        | "The log marks a reset here."
  by_hand       | "You marked a reset here."
  fall          | "The weight fell by more than the reset threshold."
  zeroed        | "The weight jumped from below zero to zero."
  leap          | "The weight rose by over a gram, which is too much to be the pump."
  gap           | "Readings are missing, so a reset could have gone unseen."
  knock         | "A knock: the weight rose just before or after a fall that nobody marked."
}

pub table Break.noun(self) -> Str {
  :gap   => "gap"
  :knock => "knock"
  else   => "reset"
}

// This is a third of a full reservoir. A rise like it is the beaker being put back or topped up.
const largest_rise: Micrograms = 1_000_000

// A knocked balance is taken to come back within this time, or by its next reading.
const longest_knock = minute

// `by_hand` has the times of the readings that the person marked as following a reset.
pub data Limits { largest_fall: Micrograms, longest_gap: Seconds, by_hand: List<Seconds> = [] }
  where largest_fall >= 0

// Why the record is broken just before reading `i`, if it is.
pub fn break_at(weighings: Weighings, i: Int, limits: Limits) -> Break? {
  require 0 <= i < weighings.readings.size
  claim (result is not none) == is_broken(weighings.readings, i, limits)

  if i == 0 { return none }
  (before, after) = (weighings.readings[i - 1], weighings.readings[i])
  if reset_or_gap(before, after, limits) is some(found) { return found }
  has_risen = after.weight - before.weight > limits.largest_fall
  if has_risen and has_fall_near(weighings, i, limits) { :knock } else { none }
}

// These are the only reasons for a break, since each one costs the record some of its windows.
pub spec fn is_broken(readings: [Reading], i: Int, limits: Limits) -> Bool {
  0 < i < readings.size
    and (is_reset_or_gap(readings[i - 1], readings[i], limits)
      or (readings[i].weight - readings[i - 1].weight > limits.largest_fall
        and is_near_a_fall(readings, i, limits)))
}

fn reset_or_gap(before: Reading, after: Reading, limits: Limits) -> Break? {
  claim (result is not none) == is_reset_or_gap(before, after, limits)

  // A reset that's marked, or that shows as a fall, is never let through, and nor is a gap.
  claim if after.is_marked or limits.by_hand.has(after.time) { result is not none }
  claim if before.weight - after.weight > limits.largest_fall { result is not none }
  claim if after.time - before.time > limits.longest_gap { result is not none }

  // A burst from the pump isn't mistaken for a reset, unless it starts below zero or is over a
  // gram.
  claim if result is some(found)
      and 0 <= before.weight <= after.weight <= before.weight + 1_000_000 {
    found == :marked or found == :by_hand or found == :gap
  }

  if after.is_marked { return :marked }
  if limits.by_hand.has(after.time) { return :by_hand }
  if before.weight - after.weight > limits.largest_fall { return :fall }
  if is_zeroed(before, after, limits) { return :zeroed }
  if after.weight - before.weight > largest_rise { return :leap }
  if after.time - before.time > limits.longest_gap { return :gap }
  none
}

spec fn is_reset_or_gap(before: Reading, after: Reading, limits: Limits) -> Bool {
  after.is_marked
    or limits.by_hand.has(after.time)
    or before.weight - after.weight > limits.largest_fall
    or (before.weight < -limits.largest_fall
      and -limits.largest_fall <= 10 * after.weight <= limits.largest_fall)
    or after.weight - before.weight > 1_000_000
    or after.time - before.time > limits.longest_gap
}

// Evaporation can take a reading below zero, and then a tare makes it jump up.
fn is_zeroed(before: Reading, after: Reading, limits: Limits) -> Bool {
  before.weight < 0
    and before.weight < -limits.largest_fall
    and after.weight.abs() * 10 <= limits.largest_fall
}

fn has_fall_near(weighings: Weighings, i: Int, limits: Limits) -> Bool {
  require 0 < i < weighings.readings.size
  claim result == is_near_a_fall(weighings.readings, i, limits)

  readings = weighings.readings
  for other in reverse 1..i {
    if other < i - 1 and readings[i].time - readings[other].time > longest_knock { break }
    if is_unmarked_fall(readings[other - 1], readings[other], limits) { return true }
  }

  for other in i..readings.size {
    if other > i + 1 and readings[other].time - readings[i].time > longest_knock { break }
    if is_unmarked_fall(readings[other - 1], readings[other], limits) { return true }
  }

  false
}

spec fn is_near_a_fall(readings: [Reading], i: Int, limits: Limits) -> Bool {
  any other in 1..readings.size {
    (-1 <= other - i <= 1 or -60 <= readings[other].time - readings[i].time <= 60)
      and is_unmarked_fall(readings[other - 1], readings[other], limits)
  }
}

fn is_unmarked_fall(before: Reading, after: Reading, limits: Limits) -> Bool {
  claim result == (reset_or_gap(before, after, limits) == some(:fall))

  before.weight - after.weight > limits.largest_fall
    and not after.is_marked
    and not limits.by_hand.has(after.time)
}
