// Water that lands during a long stop is its own burst, and never a later pulse.
import ../rules/analysis { Analysis, Recording, Settings, analyze }
import ../rules/commands { Pulsing }
import ../rules/pulses { Verdict }
import ../rules/schedule { Schedule }
import ../rules/units { Seconds, hour, one_unit }
import ../rules/weighings { Reading, Weighings }
import ./bench { Bench }

// The pump gives 1 U/h, apart from a stop. A stop from 0 is the wait before it starts.
fn stopping(from: Seconds, to: Seconds, interval: Seconds = 10) -> Bench {
  Bench {
    seed: 1,
    duration: to + hour,
    rates: if from == 0 { [(to, one_unit)] } else { [(0, one_unit), (from, 0), (to, one_unit)] },
    interval,
  }
}

// Each of the bench's pulses lands on time, unless it's due at `skipped`, and so does one more drop
// at each of the times in `extra`. There's no noise.
fn analyzed(bench: Bench, extra: [Seconds], skipped: Seconds? = none) -> Analysis {
  drips = bench.drips().filter(it => some(it.due) != skipped)
  var weighings = Weighings()
  for time in 0..bench.duration + 1 by bench.interval {
    dose = drips.sum(it => if it.due + bench.lag <= time { it.size } else { 0 })
      + 50_000 * extra.count(it => it <= time)
    weighings.add(Reading { time, weight: dose * 9982 / one_unit })
  }

  recording = Recording { weighings, schedule: Schedule.of(bench.rates) }
  analyze(recording, Settings { pulsing: bench.pulsing, evaporation: 0 }) catch e {
    panic("{e.message}")
  }
}

fn first_due_after(bench: Bench, time: Seconds) -> Seconds {
  bench.drips().first_where(it => it.due > time)?.due else panic("the pump runs again")
}

fn verdict_at(found: Analysis, due: Seconds) -> Verdict? {
  found.pulses.first_where(it => it.due == due)?.verdict
}

fn burst_times(found: Analysis) -> List<Seconds> {
  found.episodes.flat_map(it => it.bursts).map(it => it.time)
}

const pulsings: List<Pulsing> = [:fixed_size(50_000), :fixed_interval(300)]

test "no drop in a long stop makes the next pulse seen, however seldom the balance is read" (
  start: u16,
  length: u16,
  early: u16,
  interval: u8,
) {
  from = each(0, 900 + Int(start % 900))

  // The bench counts its intervals from 0, and the page from the pump's start.
  to = if from == 0 { 600 + 300 * Int(length % 10) } else { from + 600 + length % 3000 }
  bench = Bench { ..stopping(from, to, interval: 2 + interval), pulsing: each(pulsings) }
  due = first_due_after(bench, to)
  found = analyzed(bench, [to - 61 - early % (to - from - 61)], skipped: due)
  expect verdict_at(found, due) != some(:seen)
  if bench.interval <= 20 { expect verdict_at(found, due) == some(:missed) }
}

test "a drop in a long stop is a burst at its own time, and every pulse keeps its own" (
  start: u16,
  length: u16,
  early: u16,
  interval: u8,
) {
  from = each(0, 900 + Int(start % 900))
  to = from + 600 + length % 3000
  bench = stopping(from, to, interval: 2 + interval % 20)
  time = to - 61 - early % (to - from - 161)
  found = analyzed(bench, [time])
  expect burst_times(found) == [time.ceil_div(bench.interval) * bench.interval]
  expect found.pulses.all(it => it.slot.gain < 51_000 and it.verdict != :missed)
}

test "a flawless pump's own drops aren't taken for water in the stop" (
  start: u16,
  length: u16,
  interval: u8,
  lag: u8,
) {
  from = each(0, 900 + Int(start % 900))
  to = from + 600 + length % 3000
  bench = Bench { ..stopping(from, to, interval: 2 + interval), lag: lag % 60 }
  found = analyzed(bench, [])
  expect burst_times(found).all(time => found.pulses.any(it => it.time() == time))

  // With fewer readings, a pulse beside the stop can get its neighbor's drop, as README.md says.
  if bench.interval <= 30 { expect found.episodes.is_empty() }
}
