import ../samples/bench { Bench, flawless, settings_for }
import ./helpers { analyzed, nudged, usual_limits, weighed }
import ./pulses { Tally, tally }
import ./units { hour }

fn step_in(weights: [Micrograms]) -> Micrograms { Balance.of(weighed(weights), usual_limits).step }

test step_in {
  [0, 300, 1200]         => 100
  [0, 300, 299]          => 1
  [70, 470, 670]         => 200
  [5000, 5500, 33, 1033] => 500
  [12_340, 12_340]       => 20
  [0, 0]                 => 100_000
}

test "pulses of 0.5 mg are too small for a 1 mg balance, even if its zero isn't a round number" {
  bench = Bench { ..flawless(), last_digit: 1000 }
  found = analyzed(nudged(bench.record(), 370, 0), settings: settings_for(bench))
  expect tally(found.pulses) == Tally { seen: 0, missed: 0, too_small: 40 }
}

test "pulses of 0.35 mg are too small for a balance that counts in steps of 0.5 mg" {
  bench = Bench { ..flawless(), last_digit: 500, pulsing: :fixed_size(35_000) }
  expect tally(analyzed(bench.record(), settings: settings_for(bench)).pulses)
    == Tally { seen: 0, missed: 0, too_small: 57 }
}

const tried_steps: List<Micrograms> = [10, 20, 50, 100, 200, 500, 1000, 2000, 5000, 20_000, 50_000]

test "no balance's steps, zero or tare make a pulse look missed or doubled" (
  tenths: u8,
  zero: i16,
  tare: u16,
) {
  // A pulse weighs from half a step to eight steps, and there's one every three minutes.
  step = each(tried_steps)
  size = step * 10 * (5 + tenths % 76)
  bench = Bench {
    ..flawless(),
    rates: [(hour, 20 * size), (3 * hour, 0)],
    pulsing: :fixed_size(size),
    last_digit: step,
  }

  recording = nudged(nudged(bench.record(), zero, 0), -200_000 - tare - 8 * step, 2 * hour)
  found = analyzed(recording, settings: settings_for(bench))
  expect tally(found.pulses).missed == 0

  // The bench's 4 µg of noise can fake a burst by itself, unless that's well under a step.
  expect step < 50 or found.episodes.is_empty()
}

test "a balance hides no pulse that's well clear of its steps" (zero: u16) {
  // The weights start above zero, since a jump to zero from below counts as a reset.
  step = each(tried_steps.filter(it => it >= 100))
  bench = Bench {
    ..flawless(),
    rates: [(hour, 20 * 730 * step), (3 * hour, 0)],
    pulsing: :fixed_size(730 * step),
    last_digit: step,
  }

  found = analyzed(nudged(bench.record(), zero, 0), settings: settings_for(bench))
  expect tally(found.pulses).seen == 40
}
