import ./helpers { usual_limits, weighed }

fn step_of(weights: [Micrograms]) -> Micrograms { of(weighed(weights), usual_limits) }

test step_of {
  [0, 300, 1200]         => 100
  [0, 300, 299]          => 1
  [70, 470, 670]         => 200
  [5000, 5500, 33, 1033] => 500
  [12_340, 12_340]       => 20
  [0, 0]                 => 100_000
}
