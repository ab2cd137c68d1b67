// Where the record is broken, so that weights on one side can't be compared with those on the
// other.
import ./units { Micrograms, Seconds, minute }
import ./weighings { Reading, Weighings }

// A gap counts too, since the balance may have been reset while nothing was being logged.
pub table Break | reason: Str {
  marked        | "The log marks a reset here."
  by_hand       | "You marked a reset here."
  fall          | "The weight fell by more than the reset threshold."
  zeroed        | "The weight jumped from below zero to zero."
  leap          | "The weight rose by over a gram, which is too much to be the pump."
  gap           | "Readings are missing, so a reset could have gone unseen."
  knock         | "A knock: the weight rose just before or after a fall that nobody marked."
  shaken        | "The balance may have been moving, this close to a knock."
}

pub table Break.noun(self) -> Str {
  :gap              => "gap"
  :knock or :shaken => "knock"
  else              => "reset"
}

// This is a third of a full reservoir. A rise like it is the beaker being put back or topped up.
const largest_rise: Micrograms = 1_000_000

// A knocked balance is taken to come back within this time, or by its next reading.
const longest_knock = minute

// What's left of a knock after its large jumps is taken to die away within this time.
const longest_shake: Seconds = 10

// `by_hand` has the times of the readings that the person marked as following a reset.
pub data Limits { largest_fall: Micrograms, longest_gap: Seconds, by_hand: List<Seconds> = [] }
  where largest_fall >= 0

// For each reading, why the record is broken just before it, if it is.
pub fn find(weighings: Weighings, limits: Limits) -> List<Break?> {
  claim result.size == weighings.readings.size
  claim every i, found in result {
    (found is not none) == is_broken(weighings.readings, i, limits)
  }

  readings = weighings.readings
  var breaks = List.filled_by(readings.size, i => jump_at(weighings, i, limits))
  for knocked in 0..readings.size {
    invariant breaks.size == readings.size and every i, found in breaks {
      (found is not none)
        == (is_jump(readings, i, limits) or is_shaken(readings, i, knocked, limits))
    }

    if not is_beside_a_fall(readings, knocked, limits) { continue }
    (first, last) = around(weighings, knocked)
    if not rises(readings, first, last, limits) { continue }
    spec before = breaks
    for i in first + 1..last + 1 {
      invariant breaks.size == before.size and every other, found in breaks {
        (found is not none) == (before[other] is not none or first < other < i)
      }

      if breaks[i] is none { breaks[i] = :shaken }
    }
  }

  breaks
}

// These are the only reasons for a break, since each one costs the record some of its windows.
pub spec fn is_broken(readings: [Reading], i: Int, limits: Limits) -> Bool {
  is_jump(readings, i, limits) or is_shaken(readings, i, readings.size, limits)
}

// Whether a knock at one of the first `count` readings reaches reading `i` or the one before it.
spec fn is_shaken(readings: [Reading], i: Int, count: Int, limits: Limits) -> Bool {
  any knocked in 0..count {
    is_knocked(readings, knocked, limits) and is_around(readings, i, knocked)
  }
}

// Whether this reading is beside an unmarked fall, and the weight also rises by over the threshold
// around it, at once or by degrees.
spec fn is_knocked(readings: [Reading], knocked: Int, limits: Limits) -> Bool {
  0 <= knocked < readings.size
    and (falls_to(readings, knocked, limits) or falls_to(readings, knocked + 1, limits))
    and any high in 0..readings.size {
      any low in 0..high {
        is_around(readings, low + 1, knocked)
          and is_around(readings, high, knocked)
          and readings[high].weight - readings[low].weight > limits.largest_fall
      }
    }
}

// Whether reading `i`, or the one before it, is under 10 s from the reading `knocked`.
spec fn is_around(readings: [Reading], i: Int, knocked: Int) -> Bool {
  0 < i < readings.size
    and 0 <= knocked < readings.size
    and readings[knocked].time - 10 < readings[i].time
    and readings[i - 1].time < readings[knocked].time + 10
}

// A knock that shows as a rise and an unmarked fall, and is over in 10 s, is wholly cut out.
pub proof fn covers_a_knock(
  weighings: Weighings,
  limits: Limits,
  first: Int,
  last: Int,
  rise: Int,
  fall: Int,
  i: Int,
) {
  spec readings = weighings.readings

  require 0 < first <= last < readings.size - 1 and readings[last].time - readings[first].time < 10
  require first <= rise <= last + 1 and first <= fall <= last + 1 and first <= i <= last + 1
  require readings[rise].weight - readings[rise - 1].weight > limits.largest_fall
  require falls_to(readings, fall, limits)

  claim is_broken(readings, i, limits)

  // One of the readings beside the fall is the knock's, and reaches both the rise and `i`.
  prove is_knocked(readings, min(fall, last), limits)
}

// The nearest readings on either side that a knock at this one can't have reached, or the ends of
// the record.
fn around(weighings: Weighings, knocked: Int) -> (Int, Int) {
  require 0 <= knocked < weighings.readings.size
  claim 0 <= result.0 <= result.1 < weighings.readings.size
  claim every i in 0..weighings.readings.size {
    is_around(weighings.readings, i, knocked) == (result.0 < i <= result.1)
  }

  (readings, time) = (weighings.readings, weighings.readings[knocked].time)
  (from, to) = (time - longest_shake, time + longest_shake)
  before = readings.partition_point(it => it.time <= from)
  after = readings.partition_point(it => it.time < to)
  (max(before - 1, 0), min(after, readings.size - 1))
}

fn rises(readings: [Reading], first: Int, last: Int, limits: Limits) -> Bool {
  require 0 <= first <= last < readings.size
  claim result == any high in first..last + 1 {
    any low in first..high {
      readings[high].weight - readings[low].weight > limits.largest_fall
    }
  }

  var lowest = first
  for i in first + 1..last + 1 {
    invariant first <= lowest < i
      and every other in first..i { readings[lowest].weight <= readings[other].weight }

    if readings[i].weight - readings[lowest].weight > limits.largest_fall { return true }
    if readings[i].weight < readings[lowest].weight { lowest = i }
  }

  false
}

fn is_beside_a_fall(readings: [Reading], i: Int, limits: Limits) -> Bool {
  (i > 0 and is_unmarked_fall(readings[i - 1], readings[i], limits))
    or (i + 1 < readings.size and is_unmarked_fall(readings[i], readings[i + 1], limits))
}

// The break that the move from the reading before to reading `i` shows for itself, if any.
fn jump_at(weighings: Weighings, i: Int, limits: Limits) -> Break? {
  require 0 <= i < weighings.readings.size
  claim (result is not none) == is_jump(weighings.readings, i, limits)

  if i == 0 { return none }
  (before, after) = (weighings.readings[i - 1], weighings.readings[i])
  if reset_or_gap(before, after, limits) is some(found) { return found }
  has_risen = after.weight - before.weight > limits.largest_fall
  if has_risen and has_fall_near(weighings, i, limits) { :knock } else { none }
}

pub spec fn is_jump(readings: [Reading], i: Int, limits: Limits) -> Bool {
  0 < i < readings.size
    and (is_reset_or_gap(readings[i - 1], readings[i], limits)
      or (readings[i].weight - readings[i - 1].weight > limits.largest_fall
        and is_near_a_fall(readings, i, limits)))
}

fn reset_or_gap(before: Reading, after: Reading, limits: Limits) -> Break? {
  claim (result is not none) == is_reset_or_gap(before, after, limits)

  // A reset that's marked, or that shows as a fall, is never let through, and nor is a gap.
  claim if after.is_marked or limits.by_hand.has(after.time) { result is not none }
  claim if before.weight - after.weight > limits.largest_fall { result is not none }
  claim if after.time - before.time > limits.longest_gap { result is not none }

  // A burst from the pump isn't mistaken for a reset, unless it starts below zero or is over a
  // gram.
  claim if result is some(found)
      and 0 <= before.weight <= after.weight <= before.weight + 1_000_000 {
    found == :marked or found == :by_hand or found == :gap
  }

  if after.is_marked { return :marked }
  if limits.by_hand.has(after.time) { return :by_hand }
  if before.weight - after.weight > limits.largest_fall { return :fall }
  if is_zeroed(before, after, limits) { return :zeroed }
  if after.weight - before.weight > largest_rise { return :leap }
  if after.time - before.time > limits.longest_gap { return :gap }
  none
}

spec fn is_reset_or_gap(before: Reading, after: Reading, limits: Limits) -> Bool {
  after.is_marked
    or limits.by_hand.has(after.time)
    or before.weight - after.weight > limits.largest_fall
    or (before.weight < -limits.largest_fall
      and -limits.largest_fall <= 10 * after.weight <= limits.largest_fall)
    or after.weight - before.weight > 1_000_000
    or after.time - before.time > limits.longest_gap
}

// Evaporation can take a reading below zero, and then a tare makes it jump up.
fn is_zeroed(before: Reading, after: Reading, limits: Limits) -> Bool {
  before.weight < 0
    and before.weight < -limits.largest_fall
    and after.weight.abs() * 10 <= limits.largest_fall
}

fn has_fall_near(weighings: Weighings, i: Int, limits: Limits) -> Bool {
  require 0 < i < weighings.readings.size
  claim result == is_near_a_fall(weighings.readings, i, limits)

  readings = weighings.readings
  for other in reverse 1..i {
    if other < i - 1 and readings[i].time - readings[other].time > longest_knock { break }
    if is_unmarked_fall(readings[other - 1], readings[other], limits) { return true }
  }

  for other in i..readings.size {
    if other > i + 1 and readings[other].time - readings[i].time > longest_knock { break }
    if is_unmarked_fall(readings[other - 1], readings[other], limits) { return true }
  }

  false
}

spec fn is_near_a_fall(readings: [Reading], i: Int, limits: Limits) -> Bool {
  any other in 1..readings.size {
    (-1 <= other - i <= 1 or -60 <= readings[other].time - readings[i].time <= 60)
      and falls_to(readings, other, limits)
  }
}

// Whether the weight falls by over the threshold just before reading `i`, with no mark.
spec fn falls_to(readings: [Reading], i: Int, limits: Limits) -> Bool {
  0 < i < readings.size
    and readings[i - 1].weight - readings[i].weight > limits.largest_fall
    and not readings[i].is_marked
    and not limits.by_hand.has(readings[i].time)
}

fn is_unmarked_fall(before: Reading, after: Reading, limits: Limits) -> Bool {
  claim result == (reset_or_gap(before, after, limits) == some(:fall))

  before.weight - after.weight > limits.largest_fall
    and not after.is_marked
    and not limits.by_hand.has(after.time)
}
