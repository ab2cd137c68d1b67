import ./boluses { Bolus }
import ./helpers { dripped, pulse_weight, weighed }
import ./overall
import ./schedule { Schedule }
import ./units { Dose, Seconds, one_unit }

fn recorded(weights: [Int], rates: [(Seconds, Dose)] = [(0, one_unit)]) -> Recording {
  Recording { weighings: weighed(weights), schedule: Schedule.of(rates) }
}

test "a recording that can't say anything is refused" {
  expect analyze(recorded([0]), Settings {}) fails Refusal.too_short
  expect analyze(recorded([0, 0], [(10, one_unit)]), Settings {}) fails Refusal.never_ran
  expect analyze(recorded(List.filled(100, 0)), Settings {
    pulsing: :fixed_size(1),
  }) fails Refusal.too_many_pulses
}

test "a typed evaporation takes the place of the measured one" {
  recording = recorded(List.filled_by(100, i => -i), [(900, one_unit)])
  expect analyze(recording, Settings {}).correction.evaporation == 360
  expect analyze(recording, Settings { evaporation: 0 }).correction.evaporation == 0
}

test "a reset that's marked by hand takes a false burst away" {
  recording = recorded(dripped([pulse_weight, 20 * pulse_weight, pulse_weight]))
  expect analyze(recording, Settings {}).episodes.size == 1
  expect analyze(recording, Settings { resets_by_hand: [360] }).episodes.is_empty()
}

test "a bolus adds to the commanded dose, but not to the slowest rate or the pulses" {
  plain = recorded(List.filled(100, 0))
  found =
    analyze(Recording { ..plain, boluses: [Bolus { time: 100, dose: one_unit }] }, Settings {})
  expect overall.of(found).commanded == 275_000 + one_unit
  expect found.measure(:percent).slowest_rate == one_unit
  expect found.pulses.map(pulse => pulse.due) == [180, 360, 540, 720, 900]
}

test "a recording needs no rate if it has a bolus, whatever the pulses are set to" {
  resting = Recording { weighings: weighed([0, 0], interval: 300_000), schedule: Schedule() }
  settings = Settings { pulsing: :fixed_interval(1) }
  found =
    analyze(Recording { ..resting, boluses: [Bolus { time: -159, dose: one_unit }] }, settings)
  expect found.pulses.is_empty() and found.deliveries.size == 1 and found.slowest_rate is none

  // This one had settled by the first reading.
  expect analyze(
    Recording { ..resting, boluses: [Bolus { time: -160, dose: one_unit }] },
    settings,
  ) fails Refusal.never_ran
}
