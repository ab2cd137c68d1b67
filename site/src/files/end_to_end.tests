// From the text of two files to the funnel and the pulses, through the steps that aren't proved
// too.
import random
import ../findings
import ../rules/analysis { Analysis }
import ../rules/commands { Pulsing }
import ../rules/deliveries
import ../rules/funnel { Minutes }
import ../rules/inputs { Settings }
import ../rules/overall
import ../rules/passes { Refusal, analyze }
import ../rules/units { Strength }
import ../rules/windows { Scale }
import ./assembly
import ./log
import ./reports

fn opened(weights: Str, rates: Str, settings: Settings) -> Analysis {
  logged = Frozen.of(log.read("rates.csv", rates))
  analyze(assembly.assemble(log.read("weights.csv", weights), :logged(logged)), settings)
}

// What really happened by the time of one reading. `is_cut_off` says that the balance was reset, or
// went unread for too long, since the one before.
data Truth { time: Int, micrograms: Int, rate_seconds: Int, is_cut_off: Bool }

data Run { weights: Text, rates: Text, truth: List<Truth>, slowest: Int }

// About half an hour of uneven readings, on a clock that starts at 5,000 s. The marked resets don't
// move the weight, so only their marks can give them away. The water loses 1 µg a second.
fn random_run(seed: Int) -> Run {
  var rng = random.new(seed), time = 0, weight = 0, rate = 2_000_000, rate_seconds = 0
  var run = Run {
    weights: "Time (s);Event;Mass (µg)\n5000;;0\n",
    rates: "time_ms,rate_u_h,tare\n4000000,2,0\n",
    truth: [Truth { time, micrograms: 0, rate_seconds, is_cut_off: false }],
    slowest: rate,
  }

  for _ in 0..200 {
    if time > 0 and rng.below(25) == 0 {
      rate = [0, 500_000, 1_250_000, 4_000_000][rng.below(4)]
      run.rates.add("{(5000 + time) * 1000},{F64(rate) / 1e6},no\n")
      if rate > 0 { run.slowest = min(run.slowest, rate) }
    }

    var wait = 6 + rng.below(7), note = ""
    mishap = rng.below(200)
    match mishap {
      0 => note = "Tared"
      1 => run.weights.add("{5002 + time};RESET;\n")
      2 => run.weights.add("{5000 + time},3;zero;{weight + 77}\n")
      3 => run.rates.add("{(5003 + time) * 1000},,1\n")
      4 => weight -= 2000
      5 => wait = 61
      else => {}
    }

    time += wait
    rate_seconds += wait * rate
    weight += rng.below(120) - wait
    run.weights.add("{5000 + time};{note};{weight}\n")
    run.truth.push(Truth { time, micrograms: weight + time, rate_seconds, is_cut_off: mishap <= 5 })
  }

  run
}

// The error of each complete window, by the time that it begins, in units or as a share.
fn every_error(run: Run, length: Int, scale: Scale) -> Map<Int, F64> {
  var errors = Map<Int, F64>()
  for from in run.truth {
    end = from.time + length
    reached = run.truth.first_where(it => it.time >= end) else continue
    to = run.truth.last_where(it => it.time <= end) else continue
    if run.truth.any(it => it.is_cut_off and from.time < it.time <= reached.time) { continue }
    if (end - to.time) * 10 > length { continue }
    commanded = F64(to.rate_seconds - from.rate_seconds) / 3600e6
    surplus = F64(to.micrograms - from.micrograms) / 9982.0 - commanded
    floor = F64(run.slowest * (to.time - from.time)) / 3600e6
    errors[from.time] = if scale == :units { surplus } else { surplus / max(commanded, floor) }
  }

  errors
}

test "the funnel from two files agrees with trying every window on what happened" (seed: u32) {
  run = random_run(seed)
  found = opened(run.weights, run.rates, Settings { evaporation: 3600 })
  expect found.trace.interruptions().map(it => it.to)
    == run.truth.filter(it => it.is_cut_off).map(it => it.time)

  // The pump gave 11 pulses, and a ninth of the next, in the 1,000 s before the first weight.
  expect found.pulses.size == (run.truth[200].rate_seconds + 2_000_000_000) / (3600 * 50_000) - 11

  lengths: List<Minutes> = [2, 5, 13]
  for scale in Scale.all {
    for minutes in lengths {
      errors = every_error(run, minutes * 60, scale)
      extremes = funnel.rung(found.trace, minutes, found.measure(scale)).extremes
      expect (extremes is none) == errors.is_empty()
      both = extremes else continue

      // Each of four doses is rounded to 0.000001 U, and a share is of at least 0.015 U.
      slack = if scale == :units {
        2e-6
      } else {
        2e-6 / 0.015 * (2.0 + F64(both.excess.error).abs() / 1e6)
      }

      for window in [both.excess, both.shortfall] {
        own = errors.get(found.trace.points[window.first].time) else panic("it's complete")
        expect own.is_near(F64(window.error) / 1e6, slack)
      }

      (low, high) = (F64(both.shortfall.error) / 1e6, F64(both.excess.error) / 1e6)
      expect errors.all((_, error) => low - slack <= error <= high + slack)
    }
  }
}

// The proofs say nothing about an overflow, so these are the ends of what files and forms allow.
table Wait    | seconds: Int {
  none_at_all | 0
  second      | 1
  minute      | 60
  day         | 86_400
  month       | 29 * 86_400
}

table Load | grams: Str {
  empty    | "0"
  trace    | "0.000001"
  gram     | "1"
  heaviest | "1000"
  lightest | "-1000"
}

table Flow | rate: Str {
  same     | ""
  stopped  | "0"
  slowest  | "0.001"
  fastest  | "100"
}

type Lines = List<(Wait, Load, Flow)> where it.size <= 12

test "nothing within the limits overflows" (lines: Lines, strength: Strength, is_drying: Bool) {
  pulsings: List<Pulsing> = [:fixed_size(100), :fixed_size(5_000_000), :fixed_interval(7200)]
  var text = "time_s,weight_g,rate_u_h\n0,0,0.001\n", time = 0
  for (wait, load, flow) in lines {
    for step in [wait.seconds, 60, 60, 60] {
      time = min(time + step, 60 * 86_400)
      text.add("{time},{load.grams},{flow.rate}\n")
    }
  }

  for pulsing in pulsings {
    settings = Settings {
      pulsing,
      strength,
      evaporation: if is_drying { 100_000 } else { none },
      largest_fall: 10_000_000,
    }

    found = opened(text, text, settings) catch e {
      expect e is Refusal(_)
      continue
    }

    _ = overall.of(found).error()
    _ = found.estimate?.roughness(strength, found.measure(:percent).slowest_rate)
    for scale in Scale.all {
      _ = reports.of_funnel(found, funnel.usual_rungs(found.trace, found.measure(scale)), scale)
    }

    for episode in found.episodes { _ = findings.of_episode(episode) }
  }
}

table Shot | units: Str {
  no_bolus | ""
  smallest | "0.001"
  largest  | "50"
}

type BolusLines = List<(Wait, Load, Flow, Shot)> where it.size <= 12

test "nothing within the limits overflows in a recording with boluses" (
  lines: BolusLines,
  strength: Strength,
  is_fast: Bool,
  is_slow_to_settle: Bool,
) {
  var text = "time_s,weight_g,rate_u_h,bolus_u\n-1e12,,,50\n-5184000,,,50\n0,0,,0.001\n1,0\n"
  var time = 1
  for (wait, load, flow, shot) in lines {
    for step in [wait.seconds, 60, 60, 60] {
      time = min(time + step, 60 * 86_400)
      text.add("{time},{load.grams},{flow.rate},{shot.units}\n")
    }
  }

  found = analyze(assembly.recording_in(text), Settings {
    pulsing: :fixed_interval(7200),
    strength,
    evaporation: 100_000,
    largest_fall: 10_000_000,
    bolus_speed: if is_fast { 60_000_000 } else { 100_000 },
    settling: if is_slow_to_settle { 1800 } else { 10 },
  })

  _ = (overall.of(found).error(), deliveries.spread(found.deliveries), reports.of_boluses(found))
  for scale in Scale.all {
    _ = reports.of_funnel(found, funnel.usual_rungs(found.trace, found.measure(scale)), scale)
  }
}
