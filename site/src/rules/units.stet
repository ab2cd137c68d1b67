// Everything is counted in whole numbers of a small unit, so that sums and comparisons are exact.

// A time is counted in seconds from the first reading.
pub type Seconds = Int

// A weight is counted in micrograms.
pub type Micrograms = Int

// A dose is counted in millionths of a unit of insulin, and a rate is a dose for each hour.
pub type Dose = Int

pub const minute = 60
pub const hour = 60 * minute
pub const day = 24 * hour
pub const milligram = 1000
pub const one_unit = 1_000_000

// This is for water at 20 °C.
const micrograms_per_milliliter = 998_200

// The water stands in for insulin of one of these strengths.
pub table Strength | label: Str | units_per_milliliter: Int {
  u100             | "U-100"    | 100
  u200             | "U-200"    | 200
  u500             | "U-500"    | 500
}

// The dose that has the same volume as this weight of water.
pub fn Strength.dose_of(self, weight: Micrograms) -> Dose {
  claim @is_dose_of(result, weight)

  (weight * @units_per_milliliter * one_unit).floor_div(micrograms_per_milliliter)
}

// A milliliter weighs 998.2 mg and holds 100, 200 or 500 units. The dose is rounded down.
pub spec fn Strength.is_dose_of(self, dose: Dose, weight: Micrograms) -> Bool {
  units = match self {
    :u100 => 100
    :u200 => 200
    :u500 => 500
  }

  dose * 998_200 <= weight * units * 1_000_000 < (dose + 1) * 998_200
}

pub fn Strength.weight_of(self, dose: Dose) -> Micrograms {
  dose * micrograms_per_milliliter / (@units_per_milliliter * one_unit)
}

expect Strength.u100.dose_of(9982) == one_unit
expect Strength.u500.dose_of(9982) == 5 * one_unit
expect Strength.u200.weight_of(one_unit) == 4991
