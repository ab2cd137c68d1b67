// The smallest step that the balance shows, which is what its last digit is worth.
import ./breaks { Limits, is_broken }
import ./units { Micrograms }
import ./weighings { Reading, Weighings }

// A balance counts in ones, twos or fives of some digit.
const steps: List<Micrograms> = [
  100_000, 50_000, 20_000, 10_000, 5000, 2000, 1000, 500, 200, 100, 50, 20, 10, 5, 2, 1,
]

// It's judged by how the weight moves, since the balance's zero needn't be a round number and may
// change at each reset. If the weight never moves, there's only its own digits to go by.
pub fn of(weighings: Weighings, limits: Limits) -> Micrograms {
  // It's the largest step that fits the log, so the balance is never taken to be finer than it is.
  claim steps.has(result) and fits(result, weighings.readings, limits)
  claim every step in steps { step <= result or not fits(step, weighings.readings, limits) }

  readings = weighings.readings
  moves = List.filled_by(readings.size, i => move_before(readings, i, limits))
  amounts = if moves.any(move => move != 0) { moves } else { readings.map(it => it.weight) }
  steps.first_where(step => amounts.all(amount => amount % step == 0)) else 1
}

spec fn fits(step: Micrograms, readings: [Reading], limits: Limits) -> Bool {
  if every i in 0..readings.size { move_before(readings, i, limits) == 0 } {
    every reading in readings { reading.weight % step == 0 }
  } else {
    every i in 0..readings.size { move_before(readings, i, limits) % step == 0 }
  }
}

fn move_before(readings: [Reading], i: Int, limits: Limits) -> Micrograms {
  claim result
    == if i == 0 or is_broken(readings[i - 1], readings[i], limits) {
      0
    } else {
      readings[i].weight - readings[i - 1].weight
    }

  if i == 0 or breaks.between(readings[i - 1], readings[i], limits) is not none { return 0 }
  readings[i].weight - readings[i - 1].weight
}
