// The settings as they're typed, in the units that people use.
import ./rules/boluses { Settling }
import ./rules/commands { Pulsing }
import ./rules/inputs { Settings }
import ./rules/units { Strength }

// A rate has six places and evaporation three, so their `units` are the ones that the rules count
// in.
pub type PulseUnits = Decimal(4) where 0.0001 <= it <= 5, "Give a size from 0.0001 to 5 U."
pub type Rate = Decimal(6) where 0.001 <= it <= 100, "Give a rate from 0.001 to 100 U/h."
pub type Evaporation = Decimal(3) where 0 <= it <= 100, "Give a rate from 0 to 100 mg/h."
pub type Fall = Decimal(2) where 0.01 <= it <= 10_000, "Give a weight from 0.01 to 10,000 mg."
pub type Interval = Int where 1 <= it <= 7200, "Give a time from 1 to 7,200 seconds."
pub type BolusSpeed = Decimal(3) where 0.1 <= it <= 60, "Give a speed from 0.1 to 60 U/min."

const dose_per_size_unit = 100
const dose_per_speed_unit = 1000
const micrograms_per_fall_unit = 10

pub table PulseKind | label: Str {
  fixed_size        | "A fixed size, more or less often"
  fixed_interval    | "A varying size, at a fixed interval"
}

pub data Draft {
  kind: PulseKind = :fixed_size,
  size: PulseUnits? = 0.05,
  interval: Interval? = 300,
  strength: Strength = :u100,
  evaporation: Evaporation? = none,
  largest_fall: Fall? = 1,
  bolus_speed: BolusSpeed? = 1.5,
  settling: Settling? = boluses.usual_settling,
}

// Returns none while a field that's needed is blank.
pub fn Draft.settings(self) -> Settings? {
  pulsing: Pulsing = match @kind {
    :fixed_size => :fixed_size((try @size).units * dose_per_size_unit)
    :fixed_interval => :fixed_interval(try @interval)
  }

  Settings {
    pulsing,
    strength: @strength,
    evaporation: @evaporation?.units,
    largest_fall: (try @largest_fall).units * micrograms_per_fall_unit,
    bolus_speed: (try @bolus_speed).units * dose_per_speed_unit,
    settling: try @settling,
  }
}

pub fn Draft.of(settings: Settings) -> Draft {
  common = Draft {
    strength: settings.strength,
    evaporation: settings.evaporation.map(rate => Evaporation.units(rate)),
    largest_fall: Fall.units(settings.largest_fall / micrograms_per_fall_unit),
    bolus_speed: BolusSpeed.units(settings.bolus_speed / dose_per_speed_unit),
    settling: settings.settling,
  }

  match settings.pulsing {
    :fixed_size(size) => Draft { ..common, size: PulseUnits.units(size / dose_per_size_unit) }
    :fixed_interval(interval) => Draft { ..common, kind: :fixed_interval, interval }
  }
}

expect Draft {}.settings() == some(Settings {})

test "settings come back from a draft as they went in" (draft: Draft) {
  settings = draft.settings() else return
  expect Draft.of(settings).settings() == some(settings)
}
