// The balance's log begins or ends while the pump is running.
import ../files/assembly { Rates, assemble }
import ../files/log
import ../rules/analysis { Analysis }
import ../rules/commands { Pulsing }
import ../rules/helpers { analyzed }
import ../rules/pulses { Tally, tally }
import ../rules/units { Dose, Seconds, hour, one_unit }
import ./bench { Bench, flawless, settings_for }

// The balance is logged only from `from` to `to`.
fn excerpt(bench: Bench, from: Seconds, to: Seconds, rates: Rates) -> Analysis {
  readings = bench.record().weighings.readings.filter(reading => from <= reading.time <= to)
  lines = readings.map(reading => "{reading.time},{reading.weight}\n")
  weights = log.read("weights.csv", "time_s,weight_ug\n{lines.join("")}")
  analyzed(assemble(weights, rates), settings: settings_for(bench))
}

fn pump_log(bench: Bench) -> Rates {
  lines = bench.rates.map(((time, rate)) => "{time},{F64(rate) / 1e6}\n")
  :logged(Frozen.of(log.read("rates.csv", "time_s,rate_u_h\n{lines.join("")}")))
}

test "no pulse is missed because the balance's log began two minutes after the pump's" {
  rates = [(0, one_unit / 2), (9000, 2 * one_unit), (9900, one_unit / 2)]
  bench = Bench { ..flawless(), rates }
  expect tally(excerpt(bench, 120, 4 * hour, pump_log(bench)).pulses).missed == 0
}

test "no pulse is missed because the balance's log began partway through one of the pump's intervals" {
  bench = Bench { ..flawless(), pulsing: :fixed_interval(300) }
  expect tally(excerpt(bench, 120, 4 * hour, pump_log(bench)).pulses)
    == Tally { seen: 24, missed: 0, too_small: 0 }
}

type Changes = List<(u8, u8)> where it.size <= 6

test "the pulses listed are the pump's own, whenever the balance's log begins" (
  changes: Changes,
  idle_intervals: u8,
  tens: u8,
) {
  pulsings: List<Pulsing> = [:fixed_size(50_000), :fixed_interval(300)]
  var time = Int(idle_intervals % 8) * 300, rates: List<(Seconds, Dose)> = []
  rates.push((time, 700_000))
  for (wait, rate) in changes {
    time += 1 + 3 * Int(wait)
    rates.push((time, Int(rate % 32) * 125_000))
  }

  bench = Bench { ..flawless(), rates: rates + [(2 * hour, one_unit)], pulsing: each(pulsings) }
  from = 10 * Int(tens)
  found = excerpt(bench, from, 3 * hour, pump_log(bench))
  expect found.pulses.map(it => (from + it.due, it.size))
    == bench.drips().filter(it => from < it.due <= 3 * hour).map(it => (it.due, it.size))
}

test "a recording that begins or ends while the pump runs has no burst there" {
  bench = flawless()
  from = hour + each(180, 240)
  expect excerpt(bench, from, from + 3590, :constant(one_unit)).episodes.is_empty()
}

test "the drop before a recording's first pulse doesn't stand in for it" {
  bench = Bench { ..flawless(), mishaps: [:stall(hour + 360, hour + 361, 0.0)] }
  found = excerpt(bench, hour + 180, 2 * hour, pump_log(bench))
  expect (found.pulses[0].due, found.pulses[0].verdict) == (180, :missed)
}

test "each pulse in any excerpt is credited with its own drop and no other" (
  start: u8,
  length: u8,
  lag: u8,
) {
  pulsings: List<Pulsing> = [:fixed_size(50_000), :fixed_interval(300)]
  bench = Bench { ..flawless(), pulsing: each(pulsings), lag: lag % 70 }
  from = hour + 10 * Int(start)
  rates = [pump_log(bench), :constant(one_unit)]
  found = excerpt(bench, from, from + 1200 + 10 * Int(length), rates[each(0, 1)])
  expect found.episodes.is_empty()

  // An end of the record may hide the drop of an outer pulse, but not of any other.
  expect found.pulses[1..found.pulses.size - 1].all(pulse => pulse.verdict == :seen)
}
