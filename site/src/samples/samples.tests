// The simulated bench knows what really happened, so these check the whole analysis against it.
import ../rules/analysis { Analysis }
import ../rules/helpers { analyzed }
import ../rules/pulses { tally }
import ./bench { settings_for }

fn check_verdicts(bench: Bench, found: Analysis) {
  drips = bench.drips()
  expect found.pulses.map(it => (it.due, it.size)) == drips.map(it => (it.due, it.size))
  for i, pulse in found.pulses {
    if pulse.verdict == :missed { expect drips[i].dose == 0.0 }
    if pulse.verdict == :seen { expect drips[i].dose > 0.0 }
  }
}

test "no verdict on a sample is wrong, and its evaporation is found" {
  bench = bench_for(each(Sample.all))
  found = analyzed(bench.record(), settings: settings_for(bench))
  check_verdicts(bench, found)
  expect (found.correction.evaporation - bench.evaporation).abs() <= 3
}

test "the sticky pump's stalls, resets and gap are all found" {
  bench = bench_for(:sticky)
  found = analyzed(bench.record(), settings: settings_for(bench))
  expect tally(found.pulses).missed == bench.drips().count(drip => drip.dose == 0.0)
  expect found.episodes.map(episode => episode.bursts.is_empty())
    == [false, false, false, true, false, false]
  expect found.trace.points.filter_map(point => point.break_before.map(kind => (point.time, kind)))
    == [(at(26, 30), :marked), (at(56, 15), :fall), (at(62, 58), :gap)]
}

test "every pulse of the steady pump is seen" {
  bench = bench_for(:steady)
  found = analyzed(bench.record(), settings: settings_for(bench))
  expect found.pulses.size == 920 and tally(found.pulses).seen == 920
  expect found.episodes.is_empty()
}

test "the sample's boluses are measured to within 0.005 U, and its only bursts repay its stall" {
  bench = bench_for(:meals)
  found = analyzed(bench.record(), settings: settings_for(bench))
  given: List<Dose?> = [
    3_960_000, 6_060_000, 480_000, 6_960_000, 0, 2_880_000, none, 106_000, 7_462_500,
  ]
  expect found.deliveries.map(row => row.dose() is none) == given.map(dose => dose is none)
  for i, row in found.deliveries {
    if row.dose() is some(dose) and given[i] is some(truth) { expect (dose - truth).abs() <= 5000 }
  }

  expect found.episodes.map(episode => episode.stalled()) == [3]
}

test "no verdict is wrong, whatever the noise and the lag" (
  seed: u16,
  noise: u8,
  lag: u8,
  start: u8,
) {
  bench = stalling(seed, F64(noise) / 2.0, lag % 70, at(1, Int(start % 60)))
  check_verdicts(bench, analyzed(bench.record(), settings: settings_for(bench)))
}

test "a pulse isn't called missed for a high reading at one end of its slot and a low one at the other" {
  bench = stalling(10_001, 51.5, 61, at(1))
  found = analyzed(bench.record(), settings: settings_for(bench))
  check_verdicts(bench, found)
  expect found.pulses.first_where(pulse => pulse.due == 7020)?.verdict == some(:too_small)
}

test "a pulse isn't called seen for noise on the two sides of a reset" {
  bench = stalling(120, 43.0, 1, at(1, 51))
  check_verdicts(bench, analyzed(bench.record(), settings: settings_for(bench)))
}

fn stalling(seed: Int, noise: F64, lag: Seconds, from: Seconds) -> Bench {
  Bench {
    seed,
    duration: at(3),
    rates: [(at(0, 30), 1_000_000)],
    noise,
    lag,
    mishaps: [:stall(from, from + 600, 0.7), :tare(at(2), true)],
  }
}
