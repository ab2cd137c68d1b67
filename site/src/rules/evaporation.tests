import random
import ../samples/bench { Bench, flawless, settings_for }
import ./boluses { Bolus }
import ./helpers { analyzed, nudged, usual_limits, weighed }
import ./units { one_unit }

fn estimated(weights: [Int], rates: [(Seconds, Int)]) -> Estimate? {
  estimate(Balance.of(weighed(weights), usual_limits), Schedule.of(rates))
}

test "only the time before the pump starts, and after it has settled, is used" {
  // The balance loses 3 µg a reading, and gains 20 while the pump runs or the line drips.
  weights = List.filled_by(541, i => -3 * i + 20 * (i - 180).clamp(0, 200))
  expect estimated(weights, [(1800, one_unit), (3600, 0)])
    == some(Estimate { rate: 1080, seconds: 3300, longest: 1800, step: 1 })
}

test "a stray drop or a reset doesn't tilt the slope" {
  jump = each(500, -500, -5000)
  weights = List.filled_by(181, i => -3 * i + if i > 90 { jump } else { 0 })
  expect estimated(weights, [])
    == some(Estimate { rate: 1080, seconds: 1790, longest: 900, step: 1 })
}

test "there's no estimate without ten quiet minutes" {
  expect estimated(List.filled_by(60, i => -i), []) is none
  expect estimated(List.filled_by(61, i => -i), [])?.rate == some(360)
  expect estimated(List.filled_by(500, i => -i), [(0, one_unit)]) is none
  expect estimated([], []) is none
}

test "a slow leak isn't taken for evaporation" {
  expect estimated(List.filled_by(100, i => i), [])?.rate == some(0)
}

test "a spill isn't taken for evaporation" {
  expect estimated(List.filled_by(100, i => -900 * i), []) is none
}

fn margin_of(step: Int, longest: Seconds) -> Int {
  Estimate { rate: 0, seconds: 2 * longest, longest, step }.margin()
}

test margin_of {
  100, 900  => 400
  100, 3300 => 109
  100, 3250 => 111
  1, 86_400 => 1
}

// A step of 0.1 mg in an hour is 0.010018 U/h of U-100.
fn roughness_of(strength: Strength, slowest_rate: Dose) -> Int? {
  Estimate { rate: 0, seconds: 7200, longest: 3600, step: 100 }.roughness(strength, slowest_rate)
}

test roughness_of {
  :u100, 1_001_804 => none
  :u100, 1_001_803 => some(10_000)
  :u100, 100_000   => some(100_180)
  :u500, 2_000_000 => some(25_045)
}

test "evaporation isn't measured in a bolus's span, or in the five minutes after it" {
  // The bolus is from 1,205 to 1,245 s. Its water creeps out too slowly to be a jump.
  (settling, resumes) = each((120, 1550), (600, 1850))
  weights = List.filled_by(361, i => -3 * i + 10 * (i - 120).clamp(0, resumes / 10 - 120))
  queue = Queue.of([Bolus { time: 1205, dose: one_unit }], 1_500_000, settling)
  expect estimate(Balance.of(weighed(weights), usual_limits), Schedule(), queue: queue)
    == some(Estimate {
      rate: 1080,
      seconds: 1200 + 3600 - resumes,
      longest: 3600 - resumes,
      step: 1,
    })
}

// A drop lands at `time`, and takes `length` to show.
data Drop { time: Seconds, length: Seconds, weight: Micrograms }

// A rest on a balance that's read at this interval, to this step, with this much noise.
data Rest {
  seed: Int,
  length: Seconds,
  rate: Micrograms,
  interval: Seconds,
  step: Micrograms,
  noise: Micrograms,
}

fn Rest.estimated(self, drops: [Drop]) -> Estimate? {
  var rng = random.new(@seed), weights = List<Micrograms>()
  for time in 0..@length + 1 by @interval {
    water = drops.sum(it => it.weight * (time - it.time).clamp(0, it.length) / it.length)
    weight = F64(water - @rate * time / hour) + F64(@noise) * rng.normal()
    weights.push((weight / F64(@step)).round().to_int_clamped() * @step)
  }

  estimate(Balance.of(weighed(weights, interval: @interval), usual_limits), Schedule())
}

type Drops = List<(u16, u8, u16)> where 1 <= it.size <= 3

test "no drop that shows within a minute moves the evaporation, however the balance shows it" (
  seed: u16,
  drawn: Drops,
  rate: u16,
  noise: u8,
) {
  rest = Rest {
    seed,
    length: 2 * hour,
    rate: 400 + rate % 2000,
    interval: each(1, 10),
    step: each(1, 10, 100),
    noise: noise % 71,
  }

  drops = drawn.map(((time, length, weight)) => {
    Drop { time: time % 7200, length: 1 + length % 60, weight: 499 + weight % 2000 }
  })

  // Three drops can leave four half hours, in which this much noise or rounding is worth 0.1 mg/h.
  found = rest.estimated(drops) else panic("most of the rest is quiet")
  expect (found.rate - rest.rate).abs() <= 10 + rest.noise + rest.step
}

test "a rest with no drop is measured whole, however noisy it is" {
  rest = Rest {
    seed: 1,
    length: hour,
    rate: each(0, 400, 9000),
    interval: each(2, 10, 60),
    step: each(1, 10),
    noise: each(0, 70),
  }

  expect rest.estimated([])?.seconds == some(hour)
}

test "a rest is measured whole though the balance wanders, or the evaporation doubles" {
  wandering = List.filled_by(3601, i => (80.0 * (F64(i) / 40.0).sin()).to_int_clamped() - i / 9)
  doubling = List.filled_by(3601, i => -(i + max(i - 3000, 0)) / 9)
  weighings = weighed(each(wandering, doubling), interval: 1)
  expect estimate(Balance.of(weighings, usual_limits), Schedule())?.seconds == some(hour)
}

test "a slow drop is found on a coarse balance whose last digit flickers" {
  rest = Rest { seed: 25_660, length: 2 * hour, rate: 400, interval: 10, step: 100, noise: 44 }
  found = rest.estimated([Drop { time: 3599, length: 49, weight: 499 }]) else panic("it's quiet")
  expect 360 <= found.rate <= 440
}

// A jump of under 0.06 mg can't be told from this bench's noise.
type Jump = Int where 60 <= it <= 3000

test "no jump while the pump rests changes its evaporation" (jump: Jump, time: u16, rate: u8) {
  bench = Bench { ..flawless(), evaporation: 4 * Int(rate) }
  recording = nudged(bench.record(), each(jump, -jump), time % (4 * hour))
  found = analyzed(recording, settings: settings_for(bench))
  expect (found.correction.evaporation - bench.evaporation).abs() <= 5
}
