import ./helpers { usual_limits, weighed }

fn step_in(weights: [Micrograms]) -> Micrograms { Balance.of(weighed(weights), usual_limits).step }

test step_in {
  [0, 300, 1200]         => 100
  [0, 300, 299]          => 1
  [70, 470, 670]         => 200
  [5000, 5500, 33, 1033] => 500
  [12_340, 12_340]       => 20
  [0, 0]                 => 100_000
}
