// Water that lands during a long stop is its own burst, and never a later pulse.
import ../rules/analysis { Analysis }
import ../rules/commands { Pulsing }
import ../rules/helpers { analyzed, dropped, drops, gapped, logged }
import ../rules/inputs { Settings }
import ../rules/pulses { Verdict }
import ../rules/units { Seconds, hour, one_unit }
import ./bench { Bench }

// The pump gives 1 U/h, apart from a stop. A stop from 0 is the wait before it starts.
fn stopping(from: Seconds, to: Seconds, interval: Seconds = 10) -> Bench {
  Bench {
    seed: 1,
    duration: to + hour,
    rates: if from == 0 { [(to, one_unit)] } else { [(0, one_unit), (from, 0), (to, one_unit)] },
    interval,
  }
}

// Each of the bench's pulses lands on time, unless it's due at `skipped`, and so does one more drop
// at each of the times in `extra`. There's no noise.
fn with_drops(bench: Bench, extra: [Seconds], skipped: Seconds? = none) -> Analysis {
  drips = bench.drips().filter(it => some(it.due) != skipped)
  recording = logged(bench.rates, bench.duration, time => {
    dose = drips.sum(it => if it.due + bench.lag <= time { it.size } else { 0 })
      + 50_000 * extra.count(it => it <= time)
    dose * 9982 / one_unit
  }, interval: bench.interval)

  analyzed(recording, settings: Settings { pulsing: bench.pulsing, evaporation: 0 })
}

fn first_due_after(bench: Bench, time: Seconds) -> Seconds {
  bench.drips().first_where(it => it.due > time)?.due else panic("the pump runs again")
}

fn verdict_at(found: Analysis, due: Seconds) -> Verdict? {
  found.pulses.first_where(it => it.due == due)?.verdict
}

fn burst_times(found: Analysis) -> List<Seconds> {
  found.episodes.flat_map(it => it.bursts).map(it => it.time)
}

const pulsings: List<Pulsing> = [:fixed_size(50_000), :fixed_interval(300)]

test "no drop in a long stop makes the next pulse seen, however seldom the balance is read" (
  start: u16,
  length: u16,
  early: u16,
  interval: u8,
) {
  from = each(0, 900 + Int(start % 900))

  // The bench counts its intervals from 0, and the page from the pump's start.
  to = if from == 0 { 600 + 300 * Int(length % 10) } else { from + 600 + length % 3000 }
  bench = Bench { ..stopping(from, to, interval: 2 + interval), pulsing: each(pulsings) }
  due = first_due_after(bench, to)
  found = with_drops(bench, [to - 61 - early % (to - from - 61)], skipped: due)
  expect verdict_at(found, due) != some(:seen)

  // A restart just before an interval ends gives a first pulse that no balance could resolve.
  is_large = bench.drips().any(it => it.due == due and it.size >= 1000)
  if bench.interval <= 20 and is_large { expect verdict_at(found, due) == some(:missed) }
}

test "a drop in a long stop is a burst at its own time, and every pulse keeps its own" (
  start: u16,
  length: u16,
  early: u16,
  interval: u8,
) {
  from = each(0, 900 + Int(start % 900))
  to = from + 600 + length % 3000
  bench = stopping(from, to, interval: 2 + interval % 20)
  time = to - 61 - early % (to - from - 161)
  found = with_drops(bench, [time])
  expect burst_times(found) == [time.ceil_div(bench.interval) * bench.interval]
  expect found.pulses.all(it => it.slot.gain < 51_000 and it.verdict != :missed)
}

test "a flawless pump's own drops aren't taken for water in the stop" (
  start: u16,
  length: u16,
  interval: u8,
  lag: u8,
) {
  from = each(0, 900 + Int(start % 900))
  to = from + 600 + length % 3000
  bench = Bench { ..stopping(from, to, interval: 2 + interval), lag: lag % 60 }
  found = with_drops(bench, [])
  expect burst_times(found).all(time => found.pulses.any(it => it.time() == time))

  // With fewer readings, a pulse beside the stop can get its neighbor's drop, as README.md says.
  if bench.interval <= 30 { expect found.episodes.is_empty() }
}

test "drops at different times in a stop are listed apart, and apart from a pulse's burst" {
  found = with_drops(stopping(1800, 5400), [1800, 2400, 3000, 3010, 5340, 5580])
  expect found.episodes.map(it => (it.start, (it.caught_up() + 500) / 1000))
    == [(1800, 50), (2400, 50), (3000, 100), (5340, 50), (5580, 50)]
}

test "the pump's minute and the stop's ten are exact" {
  // The first pulse after the stop is skipped.
  expect verdict_at(with_drops(stopping(1800, 2400), [2339], skipped: 2580), 2580) == some(:missed)
  expect verdict_at(with_drops(stopping(1800, 2400, interval: 1), [2341], skipped: 2580), 2580)
    == some(:seen)
  expect verdict_at(with_drops(stopping(1800, 2399), [2300], skipped: 2579), 2579) == some(:seen)
}

test "the last pulse before a stop has five minutes to land, and later water repays it" {
  late = with_drops(stopping(1800, 5400), [2100], skipped: 1800)
  expect verdict_at(late, 1800) == some(:seen) and late.episodes.is_empty()
  later = with_drops(stopping(1800, 5400), [2400], skipped: 1800)
  expect later.episodes.map(it => (it.stalled(), it.delay())) == [(1, some(600))]
}

test "water in a stop is listed though the record ends before the next pulse" {
  expect burst_times(with_drops(Bench { ..stopping(1800, 5400), duration: 5500 }, [2400, 5000]))
    == [2400, 5000]
}

test "water in a stop is listed though the pulse before the stop came before the record" {
  rates = [(-2400, one_unit), (-600, 0), (3600, one_unit)]
  recording = dropped([100] + drops(3600, 180, 7), [], rates: rates, length: 4990)
  expect burst_times(analyzed(recording)) == [100]
}

// Whether there's a burst in a rest of an hour, in which the weight rises evenly by `rise` from
// 0:10 to 0:20, and later dips by `dip` for one reading.
fn shows_burst(rise: Int, dip: Int) -> Bool {
  recording = logged([(3600, one_unit)], 4990, time => {
    water = max(time - 3600, 0) / 180 * 499 + rise * (time - 600).clamp(0, 600) / 600
    water - if time == 2000 { dip } else { 0 }
  })

  not analyzed(recording, settings: Settings { evaporation: 0 }).episodes.is_empty()
}

test shows_burst {
  250, 0   => true
  249, 0   => false
  300, 199 => true
  300, 201 => false
}

test "a pulse is still seen just after a gap in the readings that began in the stop" {
  recording = dropped(drops(3600, 180, 7), [], rates: [(3600, one_unit)], length: 4990)
  expect verdict_at(analyzed(gapped(recording, 3000, 4100)), 4140) == some(:seen)
}

test "a stop that moves the drops against the readings isn't taken for a drift" {
  found = with_drops(stopping(1714, 4712, interval: 6), [4651], skipped: 4798)
  expect verdict_at(found, 4798) == some(:missed) and found.drift.slowness == 0
}
