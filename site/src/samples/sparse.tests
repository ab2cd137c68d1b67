// What's held back and let go is measured, however few readings there are to a pulse.
import ../rules/analysis { Analysis }
import ../rules/helpers { analyzed, dropped, drops, logged }
import ../rules/units { Seconds, hour }

const pulse = 50_000

// At 0.05 U a pulse, each of these is the spacing of a round rate.
const spacings: List<Seconds> = [6, 18, 36, 72, 90, 180]

type Interval = Int where 5 <= it <= 90

// Just under two hours, in which `landed` says how many drops have landed by each time.
fn read_every(interval: Seconds, rates: [(Seconds, Int)], landed: fn(Seconds) -> Int) -> Analysis {
  analyzed(logged(rates, 2 * hour - 1, time => landed(time) * 4991 / 10, interval: interval))
}

fn rate_for(spacing: Seconds) -> Int { pulse * hour / spacing }

test "extra drops are one burst, measured to within a pulse" (interval: Interval, extra: u8) {
  spacing = each(spacings)
  count = 4 + Int(extra)
  found = read_every(interval, [(0, rate_for(spacing))], time => {
    time / spacing + if time >= hour { count } else { 0 }
  })

  bursts = found.episodes.flat_map(it => it.bursts)
  expect bursts.map(it => it.time) == [hour.ceil_div(interval) * interval]
  expect (bursts[0].surplus - count * pulse).abs() <= pulse + 100
}

test "a flawless pump has no stall or burst" (interval: Interval) {
  spacing = each(spacings)
  expect read_every(interval, [(0, rate_for(spacing))], time => time / spacing).episodes.is_empty()
}

// The pump gives a pulse every six minutes for an hour, so that some are always resolved, and then
// speeds up. It holds back at least the last four slow pulses, and the first `after` of the fast
// ones, and gives them all with the next.
test "a stall is one row, which owes what was held back and gets it all back" (
  interval: Interval,
  before: u8,
  after: u8,
) {
  spacing = each(spacings)
  (first, last) = (7 - Int(before % 4), 10 + Int(after % 12))
  found = read_every(interval, [(0, rate_for(360)), (hour, rate_for(spacing))], time => {
    due = if time <= hour { time / 360 } else { 10 + (time - hour) / spacing }
    if first <= due <= last { first - 1 } else { due }
  })

  expect found.episodes.size == 1
  (owed, caught_up) = (found.episodes[0].owed(), found.episodes[0].caught_up())

  // The stall can seem to end early by the time between two readings, and by the lag, since that
  // includes the wait for a reading. It can seem to end a pulse late, if that one's slot was last
  // read before it landed.
  (held, blur) = ((last - first + 1) * pulse, (interval / spacing + 1) * pulse)
  expect held - 2 * blur <= owed <= held + pulse
  expect (caught_up - held).abs() <= blur + 100

  // A shortfall that was counted twice would seem never to have come. But a slot opens half a pulse
  // before it's due, and up to a pulse may have been commanded, and not yet given, at the burst.
  expect owed - caught_up <= 3 * pulse / 2 + 100
}

test "a bolus is measured to within a pulse at each end, and adds no stall or burst" (
  interval: Interval,
  late: u8,
  lag: u8,
) {
  (spacing, time) = (each(spacings), hour + Int(late))
  basal = drops(lag % (spacing / 3), spacing, 2 * hour / spacing)
  rates = [(0, rate_for(spacing))]
  plain = analyzed(dropped(basal, [], rates: rates, interval: interval))
  found = analyzed(
    dropped(basal + drops(time, 2, 40), [(time, 40 * pulse)], rates: rates, interval: interval)
  )
  dose = found.deliveries[0].dose() else panic("nothing hides it")

  // A drop is 0.02% under a pulse.
  expect (dose - 40 * pulse).abs() <= 2 * pulse + 2000
  expect found.episodes.map(it => it.start) == plain.episodes.map(it => it.start)
}
