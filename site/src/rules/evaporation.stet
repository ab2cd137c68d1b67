// Measures evaporation from the stretches in which the pump was stopped.
import ./balance { Balance }
import ./boluses { Queue }
import ./breaks { Limits, is_broken }
import ./median
import ./schedule { Schedule }
import ./shifts
import ./units { Dose, Micrograms, Seconds, Strength, hour, milligram, minute }
import ./weighings { Reading, Weighings }
import ./windows { whole }

// The line goes on dripping for a while after the pump stops.
const settling_time = 5 * minute

// A shorter stretch says more about noise than about evaporation.
const shortest_stretch = 10 * minute

// No open beaker dries this fast, so a steeper slope is a spill or a fault in the balance.
pub const fastest: Micrograms = 100 * milligram

// `rate` is the weight that's lost each hour, and `seconds` is how much of the record showed it.
// `longest` is the length of the longest quiet stretch, and `step` is the balance's.
pub data Estimate { rate: Micrograms, seconds: Seconds, longest: Seconds, step: Micrograms }

// How far out the rate may be, which is one step over the longest stretch. It's never shown as
// exact, since the rate itself is rounded.
pub fn Estimate.margin(self) -> Micrograms { max((@step * hour + @longest / 2) / @longest, 1) }

// The share of the slowest rate that the margin is worth, if that's over 1%.
pub fn Estimate.roughness(self, strength: Strength, slowest_rate: Dose) -> Int? {
  (doubt, slowest) = (strength.dose_of(@step * hour), slowest_rate * @longest)
  if 100 * doubt > slowest { doubt * whole / slowest } else { none }
}

// Fits one slope to all the quiet stretches by least squares, or returns none if there are none.
pub fn estimate(balance: Balance, schedule: Schedule, queue: Queue = Queue()) -> Estimate? {
  // A stopped pump that leaks mustn't have its leak subtracted as "negative evaporation".
  claim if result is some(found) { found.rate >= 0 }

  claim if result is some(found) {
    found.step == balance.step and 600 <= found.longest <= found.seconds
  }

  weighings = balance.weighings
  stretches = quiet_stretches(balance, schedule, queue)
  if stretches.is_empty() { return none }
  var covariance = 0.0, variance = 0.0, seconds = 0, longest = 0
  for (first, last) in stretches {
    readings = weighings.readings[first..last + 1]
    middle = F64(readings.sum(reading => reading.time)) / F64(readings.size)
    for reading in readings {
      offset = F64(reading.time) - middle
      covariance += offset * F64(reading.weight - readings[0].weight)
      variance += offset * offset
    }

    length = weighings.readings[last].time - weighings.readings[first].time
    seconds += length
    longest = max(longest, length)
  }

  rate = (-covariance / variance * F64(hour)).round().to_int_clamped()
  if rate > fastest { return none }
  Estimate { rate: max(rate, 0), seconds, longest, step: balance.step }
}

// The first and last index of each stretch with no pumping, no break, no jump and no shift.
fn quiet_stretches(balance: Balance, schedule: Schedule, queue: Queue) -> List<(Int, Int)> {
  // Neither a reset nor the pump's own water is ever taken for evaporation.
  claim every stretch in result {
    (first, last) = stretch
    all = balance.weighings.readings
    0 <= first < last < all.size
      and all[last].time - all[first].time >= 600
      and every i in first + 1..last + 1 { is_at_rest(all, i, schedule, queue, balance.limits) }
  }

  (readings, step) = (balance.weighings.readings, balance.step)
  is_idle = List.filled_by(readings.size, i => {
    i > 0
      and balance.breaks[i] is none
      and is_stopped(schedule, readings[i - 1], readings[i])
      and not queue.is_busy(
        readings[i - 1].time,
        readings[i].time,
        max(queue.settling, settling_time),
      )
  })

  jump = smallest_jump(balance.weighings, is_idle, step)
  is_quiet = List.filled_by(readings.size, i => {
    is_idle[i] and (readings[i].weight - readings[i - 1].weight).abs() < jump
  })

  var is_shift = List.filled(readings.size, false)
  for (first, last) in long_runs(readings, is_quiet) {
    for i in shifts.find(readings[first..last + 1], step) { is_shift[first + i] = true }
  }

  long_runs(readings, List.filled_by(readings.size, i => is_quiet[i] and not is_shift[i]))
}

// The first and last index of each run that's long enough, in which all but the first are quiet.
fn long_runs(readings: [Reading], is_quiet: [Bool]) -> List<(Int, Int)> {
  require is_quiet.size == readings.size
  claim every run in result {
    (first, last) = run
    0 <= first < last < readings.size
      and readings[last].time - readings[first].time >= 600
      and every i in first + 1..last + 1 { is_quiet[i] }
  }

  var runs = List<(Int, Int)>(), first = 0
  for i in 1..=readings.size {
    invariant 0 <= first < i
      and every other in first + 1..i { other < readings.size and is_quiet[other] }

    if i < readings.size and is_quiet[i] { continue }
    if readings[i - 1].time - readings[first].time >= shortest_stretch { runs.push((first, i - 1)) }
    first = i
  }

  runs
}

// Whether there's no break just before this reading, and nothing was commanded from five minutes
// before the one that it follows, and no bolus was still settling.
spec fn is_at_rest(
  readings: [Reading],
  i: Int,
  schedule: Schedule,
  queue: Queue,
  limits: Limits,
) -> Bool {
  not is_broken(readings, i, limits)
    and schedule.dose_by(readings[i - 1].time - 300) == schedule.dose_by(readings[i].time)
    and every turn in queue.turns {
      readings[i].time <= turn.opens
        or readings[i - 1].time >= turn.closes + max(queue.settling, 300)
    }
}

fn is_stopped(schedule: Schedule, from: Reading, to: Reading) -> Bool {
  schedule.commanded_by(from.time - settling_time) == schedule.commanded_by(to.time)
}

// A move of this much is a stray drop or a small tare, and not noise or evaporation, judging by how
// the idle balance usually moves.
fn smallest_jump(weighings: Weighings, is_idle: [Bool], step: Micrograms) -> Micrograms {
  var moves = List<Micrograms>()
  for i, reading in weighings.readings {
    if is_idle[i] {
      moves.push((reading.weight - weighings.readings[i - 1].weight).abs())
    }
  }

  max(8 * median.of(moves), 3 * step)
}
