// A pump with nothing wrong is never blamed, however it was weighed.
import ../rules/analysis { Analysis, Recording, Settings, analyze }
import ../rules/pulses { Tally, tally }
import ../rules/units { Micrograms, Seconds, hour, one_unit }
import ../rules/weighings { Reading, Weighings }
import ./bench { Bench }

// It rests for an hour, and then gives 1 U/h for two.
fn flawless() -> Bench {
  Bench {
    seed: 1,
    duration: 4 * hour,
    rates: [(hour, one_unit), (3 * hour, 0)],
    evaporation: 0,
    scatter: 0.0,
    wobble: 0.0,
  }
}

// Every weight from `time` on is out by `offset`, as it is after a tare.
fn shifted(recording: Recording, time: Seconds, offset: Micrograms) -> Recording {
  var weighings = Weighings()
  for reading in recording.weighings.readings {
    weighings.add(Reading {
      ..reading,
      weight: reading.weight + if reading.time >= time { offset } else { 0 },
    })
  }

  Recording { ..recording, weighings }
}

fn analyzed(bench: Bench, recording: Recording) -> Analysis {
  analyze(recording, Settings { pulsing: bench.pulsing }) catch e { panic("{e.message}") }
}

test "pulses of 0.5 mg are too small for a 1 mg balance, even if its zero isn't a round number" {
  bench = Bench { ..flawless(), last_digit: 1000 }
  found = analyzed(bench, shifted(bench.record(), 0, 370))
  expect tally(found.pulses) == Tally { seen: 0, missed: 0, too_small: 40 }
}

test "pulses of 0.35 mg are too small for a balance that counts in steps of 0.5 mg" {
  bench = Bench { ..flawless(), last_digit: 500, pulsing: :fixed_size(35_000) }
  expect tally(analyzed(bench, bench.record()).pulses)
    == Tally { seen: 0, missed: 0, too_small: 57 }
}
