import ./units { one_unit }

fn queued(boluses: [(Seconds, Dose)], speed: Speed = usual_speed) -> Queue {
  Queue.of(boluses.map(((time, dose)) => Bolus { time, dose }), speed, usual_settling)
}

test "a bolus is commanded evenly from its logged time" {
  queue = queued([(100, 2 * one_unit)])
  expect [0, 100, 101, 140, 180, 999].map(time => queue.commanded_by(time))
    == [0, 0, 25_000, one_unit, 2 * one_unit, 2 * one_unit]
}

test "a bolus waits for one that's running, and no longer" {
  queue = queued([(100, one_unit), (110, one_unit), (110, one_unit), (300, one_unit)])
  expect queue.turns.map(turn => (turn.from, turn.to))
    == [(100, 140), (140, 180), (180, 220), (300, 340)]
  expect queue.commanded_by(120) == one_unit / 2
}

test "no rounding builds up along a queue" {
  // Each of these takes 85.7 seconds, and seven take ten minutes.
  queue = queued(List.filled(7, (0, one_unit)), speed: 700_000)
  expect (queue.turns[1].from, queue.turns[1].to, queue.turns[6].to) == (85, 172, 600)
  expect queue.commanded_by(300) == 3_500_000
}

type Presses = List<(u8, u16)> where it.size <= 8

test "a queue agrees with a pump that works off what it owes, a second at a time" (
  presses: Presses,
  pace: u8,
) {
  var boluses = List<(Seconds, Dose)>(), time = -100
  for (wait, size) in presses {
    time += wait % 40
    boluses.push((time, 1000 + 30 * Int(size)))
  }

  each_second = 2000 + 300 * Int(pace)
  queue = queued(boluses, speed: 60 * each_second)
  var owed = 0, given = 0
  for second in -100..500 {
    expect queue.commanded_by(second) == given
    owed += boluses.sum(((logged, dose)) => if logged == second { dose } else { 0 })
    given += min(owed, each_second)
    owed -= min(owed, each_second)
  }
}
