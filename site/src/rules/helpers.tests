// Small recordings for the tests of the rules.
import ./breaks { Limits }
import ./schedule { Schedule }
import ./trace { Correction, Trace }
import ./units { Dose, Micrograms, Seconds }
import ./weighings { Reading, Weighings }

pub const usual_limits = Limits { largest_fall: 1000, longest_gap: 60 }

// The first reading is at time 0, and the others follow at this interval.
pub fn weighed(weights: [Micrograms], interval: Seconds = 10) -> Weighings {
  var weighings = Weighings()
  for i, weight in weights { weighings.add(Reading { time: i * interval, weight }) }
  weighings
}

pub fn traced(weighings: Weighings, rates: [(Seconds, Dose)], evaporation: Int = 0) -> Trace {
  Trace(weighings, Schedule.of(rates), Correction { evaporation, strength: :u100 }, usual_limits)
}
