// The smallest step that the balance shows, which is what its last digit is worth.
import ./breaks { Limits, is_broken }
import ./units { Micrograms }
import ./weighings { Weighings }

// A balance counts in ones, twos or fives of some digit.
const steps: List<Micrograms> = [
  100_000, 50_000, 20_000, 10_000, 5000, 2000, 1000, 500, 200, 100, 50, 20, 10, 5, 2, 1,
]

// It's judged by how the weight moves, since the balance's zero needn't be a round number and may
// change at each reset. If the weight never moves, there's only its own digits to go by.
pub fn of(weighings: Weighings, limits: Limits) -> Micrograms {
  // It's the largest step that fits the log, so the balance is never taken to be finer than it is.
  claim steps.has(result) and fits(result, weighings, limits)
  claim every step in steps { step <= result or not fits(step, weighings, limits) }

  readings = weighings.readings
  broken = breaks.find(weighings, limits)
  moves = List.filled_by(readings.size, i => {
    if i == 0 or broken[i] is not none { 0 } else { readings[i].weight - readings[i - 1].weight }
  })

  amounts = if moves.any(move => move != 0) { moves } else { readings.map(it => it.weight) }
  steps.first_where(step => amounts.all(amount => amount % step == 0)) else 1
}

spec fn fits(step: Micrograms, weighings: Weighings, limits: Limits) -> Bool {
  readings = weighings.readings
  if every i in 0..readings.size { move_before(weighings, i, limits) == 0 } {
    every reading in readings { reading.weight % step == 0 }
  } else {
    every i in 0..readings.size { move_before(weighings, i, limits) % step == 0 }
  }
}

spec fn move_before(weighings: Weighings, i: Int, limits: Limits) -> Micrograms {
  readings = weighings.readings
  if not (0 < i < readings.size) or is_broken(readings, i, limits) { return 0 }
  readings[i].weight - readings[i - 1].weight
}
