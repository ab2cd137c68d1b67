// What the readings show by themselves, whatever the pump was told.
import ./breaks { Break, Limits, is_broken }
import ./units { Micrograms }
import ./weighings { Weighings }

// A balance counts in ones, twos or fives of some digit.
const steps: List<Micrograms> = [
  100_000, 50_000, 20_000, 10_000, 5000, 2000, 1000, 500, 200, 100, 50, 20, 10, 5, 2, 1,
]

// For each reading, `breaks` says why the record is broken just before it, if it is. `step` is the
// smallest move that the balance shows, which is what its last digit is worth.
pub type Balance {
  pub readonly weighings: read Weighings,
  pub readonly limits: Limits,
  pub readonly breaks: List<Break?>,
  pub readonly step: Micrograms,
}
  claim breaks.find(@weighings, @limits) returns _ and @breaks == breaks.find(@weighings, @limits)
  claim are_found(@breaks, @weighings, @limits)
  // It's the largest step that fits the log, so the balance is never taken to be finer than it is.
  claim is_largest_step(@step, @weighings, @limits)

pub fn Balance.of(weighings: Weighings, take limits: Limits) -> Balance {
  from weighings
  claim result.weighings == weighings and result.limits == limits

  broken = breaks.find(weighings, limits)
  Balance { weighings, step: step_of(weighings, limits, broken), limits, breaks: broken }
}

// It's judged by how the weight moves, since the balance's zero needn't be a round number and may
// change at each reset. If the weight never moves, there's only its own digits to go by.
fn step_of(weighings: Weighings, limits: Limits, broken: [Break?]) -> Micrograms {
  proved require are_found(broken, weighings, limits)
  claim is_largest_step(result, weighings, limits)

  readings = weighings.readings
  moves = List.filled_by(readings.size, i => {
    if i == 0 or broken[i] is not none { 0 } else { readings[i].weight - readings[i - 1].weight }
  })

  amounts = if moves.any(move => move != 0) { moves } else { readings.map(it => it.weight) }
  steps.first_where(step => amounts.all(amount => amount % step == 0)) else 1
}

spec fn are_found(broken: [Break?], weighings: Weighings, limits: Limits) -> Bool {
  broken.size == weighings.readings.size and every i, found in broken {
    (found is not none) == is_broken(weighings.readings, i, limits)
  }
}

pub spec fn is_largest_step(found: Micrograms, weighings: Weighings, limits: Limits) -> Bool {
  steps.has(found)
    and fits(found, weighings, limits)
    and every step in steps { step <= found or not fits(step, weighings, limits) }
}

spec fn fits(step: Micrograms, weighings: Weighings, limits: Limits) -> Bool {
  readings = weighings.readings
  if every i in 0..readings.size { move_before(weighings, i, limits) == 0 } {
    every reading in readings { reading.weight % step == 0 }
  } else {
    every i in 0..readings.size { move_before(weighings, i, limits) % step == 0 }
  }
}

spec fn move_before(weighings: Weighings, i: Int, limits: Limits) -> Micrograms {
  readings = weighings.readings
  if not (0 < i < readings.size) or is_broken(readings, i, limits) { return 0 }
  readings[i].weight - readings[i - 1].weight
}
