// A simulated pump and balance, which make the samples and give tests a known truth. It keeps its
// own count of the pulses, and shares no arithmetic with the rules that it's used to check.
import math { tau }
import random { Rng }
import ../rules/boluses { Bolus }
import ../rules/commands { Pulsing }
import ../rules/inputs { Recording }
import ../rules/schedule { Schedule }
import ../rules/units { Dose, Micrograms, Seconds, hour }
import ../rules/weighings { Reading, Weighings }

const micrograms_per_dose = 0.009982

// The lead screw turns once in this many pulses, and isn't quite true.
const pulses_per_turn = 40.0

// A bolus comes at 1.5 U/min.
const bolus_dose_per_second = 25_000.0

// Each pulse after a jam lets out this share of what's still held back.
const release_share = 0.6

pub type Mishap =
  // Nothing comes out, and afterward the share `held` of it does.
  | stall(from: Seconds, to: Seconds, held: F64)
  | tare(time: Seconds, is_marked: Bool)
  | draft(from: Seconds, to: Seconds, noise: F64)
  | outage(from: Seconds, to: Seconds)

// A bolus, of which this share comes out.
pub data Meal { time: Seconds, dose: Dose, share: F64 = 1.0 }

// Noise is in micrograms. `gain`, `scatter` and `wobble` are shares of a pulse.
pub data Bench {
  seed: Int,
  duration: Seconds,
  rates: List<(Seconds, Dose)>,
  pulsing: Pulsing = :fixed_size(50_000),
  interval: Seconds = 10,
  last_digit: Micrograms = 1,
  noise: F64 = 4.0,
  evaporation: Micrograms = 120,
  lag: Seconds = 14,
  gain: F64 = 1.0,
  scatter: F64 = 0.04,
  wobble: F64 = 0.05,
  mishaps: List<Mishap> = [],
  meals: List<Meal> = [],
}

// What really left the pump for one commanded pulse.
pub data Drip { due: Seconds, size: Dose, dose: F64 }

pub fn Bench.drips(self) -> List<Drip> {
  var rng = random.stream(@seed, 0), drips = List<Drip>(), held = 0.0
  for i, (due, size) in @commands() {
    wobble = @wobble * (tau * F64(i) / pulses_per_turn).sin()
    stroke = F64(size) * (@gain + wobble + @scatter * rng.normal())
    if @stall_at(due) is some(share) {
      held += stroke * share
      drips.push(Drip { due, size, dose: 0.0 })
    } else {
      released = if held > 2.0 * F64(size) { held * release_share } else { held }
      held -= released
      drips.push(Drip { due, size, dose: stroke + released })
    }
  }

  drips
}

fn Bench.commands(self) -> List<(Seconds, Dose)> {
  var commands = List<(Seconds, Dose)>(), built_up = 0, rate = 0, next_rate = 0
  for second in 0..@duration {
    if @rates.get(next_rate) is some((time, changed)) and time == second {
      rate = changed
      next_rate += 1
    }

    built_up += rate
    size = match @pulsing {
      :fixed_size(fixed) => if built_up >= fixed * hour { fixed } else { 0 }
      :fixed_interval(interval) => if (second + 1) % interval == 0 { built_up / hour } else { 0 }
    }

    if size > 0 { commands.push((second + 1, size)) }
    built_up -= size * hour
  }

  commands
}

fn Bench.stall_at(self, time: Seconds) -> F64? {
  for mishap in @mishaps {
    if mishap is :stall(from, to, held) and from <= time < to { return held }
  }

  none
}

// The dose that the boluses have put out by this time, one after another.
fn Bench.bolused(self, time: Seconds) -> F64 {
  var total = 0.0, free_at = 0.0
  for meal in @meals {
    start = max(F64(meal.time), free_at)
    free_at = start + F64(meal.dose) / bolus_dose_per_second
    total += (F64(time).clamp(start, free_at) - start) * bolus_dose_per_second * meal.share
  }

  total
}

pub fn Bench.record(self) -> Recording {
  drips = @drips()
  var rng = random.stream(@seed, 1), weighings = Weighings()
  var landed = 0, water = 0.0, shown = 0.0, zero = 0.0
  for step in 0..=@duration / @interval {
    time = step * @interval
    while drips.get(landed) is some(drip) and drip.due + @lag <= time {
      water += drip.dose * micrograms_per_dose
      landed += 1
    }

    // The balance's filter takes a reading or two to follow a drop.
    shown += 0.85 * (water + @bolused(time - @lag) * micrograms_per_dose - shown)
    load = shown - F64(@evaporation * time) / F64(hour)
    var is_marked = false
    for mishap in @mishaps {
      if mishap is :tare(at, marked) and at == time { (zero, is_marked) = (load, marked) }
    }

    weight = @displayed(load - zero + @noise_at(time) * rng.normal())
    if not @is_out(time) { weighings.add(Reading { time, weight, is_marked }) }
  }

  boluses = @meals.map(meal => Bolus { time: meal.time, dose: meal.dose })
  Recording { weighings, schedule: Schedule.of(@rates), boluses }
}

fn Bench.displayed(self, weight: F64) -> Micrograms {
  (weight / F64(@last_digit)).round().to_int_clamped() * @last_digit
}

fn Bench.noise_at(self, time: Seconds) -> F64 {
  for mishap in @mishaps {
    if mishap is :draft(from, to, noise) and from <= time < to { return noise }
  }

  @noise
}

fn Bench.is_out(self, time: Seconds) -> Bool {
  @mishaps.any(mishap => mishap is :outage(from, to) and from <= time < to)
}
