import ./units { hour, one_unit }

const rates: List<(Seconds, Dose)> = [(0, one_unit), (450, 0), (hour, 2 * one_unit)]

test "part of a pulse is carried over a stop" {
  commands = list(Schedule.of(rates), :fixed_size(50_000), hour + 140)
  expect commands.map(command => command.due) == [180, 360, hour + 45, hour + 135]
}

test "a pump with a fixed interval gives what has built up, and nothing while it's stopped" {
  expect list(Schedule.of(rates), :fixed_interval(360), hour + 700) == [
    Command { due: 360, size: 100_000 },
    Command { due: 720, size: 25_000 },
    Command { due: hour + 360, size: 200_000 },
  ]
}

test "a pump that never runs has no pulses" (pulsing: Pulsing, end: u8) {
  expect list(Schedule(), pulsing, end).is_empty()
}

fn neighbors_of(changes: [(Seconds, Dose)], pulsing: Pulsing) -> (Seconds?, Seconds?) {
  found = neighbors(Schedule.of(changes), pulsing, 1000)
  (found.before, found.after)
}

test neighbors_of {
  [(0, one_unit)], :fixed_size(50_000)                        => (some(0), some(1080))
  [(-400, one_unit), (990, 0)], :fixed_size(50_000)           => (some(-40), none)
  [(10, one_unit), (910, 2 * one_unit)], :fixed_size(500_000) => (none, some(1360))
  [(-400, one_unit), (990, 0)], :fixed_interval(300)          => (some(-100), some(1100))
  [(-1000, one_unit), (-500, 0)], :fixed_interval(300)        => (none, none)
}
