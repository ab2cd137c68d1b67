// What an analysis starts from.
import ./boluses { Bolus, Settling, Speed }
import ./commands { Pulsing }
import ./schedule { Schedule }
import ./units { Micrograms, Seconds, Strength, milligram }
import ./weighings { Weighings }

// `schedule` has the basal rates, and `boluses` are those that were logged by the last reading.
pub data Recording { weighings: Weighings, schedule: Schedule, boluses: List<Bolus> = [] }

pub data Settings {
  pulsing: Pulsing = :fixed_size(50_000),
  strength: Strength = :u100,
  // If this is none, evaporation is measured from the recording.
  evaporation: Micrograms? = none,
  largest_fall: Size = milligram,
  bolus_speed: Speed = boluses.usual_speed,
  settling: Settling = boluses.usual_settling,
  resets_by_hand: List<Seconds> = [],
}
