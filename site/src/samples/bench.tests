// Helpers for the tests that use a simulated bench.
import ../rules/inputs { Settings }
import ../rules/units { one_unit }

// A pump with nothing wrong, which rests for an hour, and then gives 1 U/h for two.
pub fn flawless() -> Bench {
  Bench {
    seed: 1,
    duration: 4 * hour,
    rates: [(hour, one_unit), (3 * hour, 0)],
    evaporation: 0,
    scatter: 0.0,
    wobble: 0.0,
  }
}

// The reset threshold is kept above the flicker of the balance's last digit.
pub fn settings_for(bench: Bench) -> Settings {
  Settings { pulsing: bench.pulsing, largest_fall: max(bench.last_digit, 1000) }
}
