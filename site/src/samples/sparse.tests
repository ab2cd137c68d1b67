// What's held back and let go is measured, however few readings there are to a pulse.
import ../rules/analysis { Analysis, Recording, Settings, analyze }
import ../rules/schedule { Schedule }
import ../rules/units { Seconds, hour }
import ../rules/weighings { Reading, Weighings }

const pulse = 50_000

// At 0.05 U a pulse, each of these is the spacing of a round rate.
const spacings: List<Seconds> = [6, 18, 36, 72, 90, 180]

type Interval = Int where 5 <= it <= 90

// Two hours in which `landed` says how many drops have landed by each time.
fn analyzed(rates: [(Seconds, Int)], interval: Seconds, landed: fn(Seconds) -> Int) -> Analysis {
  var weighings = Weighings()
  for time in 0..2 * hour by interval {
    weighings.add(Reading { time, weight: landed(time) * 4991 / 10 })
  }

  analyze(Recording { weighings, schedule: Schedule.of(rates) }, Settings {}) catch e {
    panic("{e.message}")
  }
}

fn rate_for(spacing: Seconds) -> Int { pulse * hour / spacing }

test "extra drops are one burst, measured to within a pulse" (interval: Interval, extra: u8) {
  spacing = each(spacings)
  drops = 4 + Int(extra)
  found = analyzed([(0, rate_for(spacing))], interval, time => {
    time / spacing + if time >= hour { drops } else { 0 }
  })

  bursts = found.episodes.flat_map(it => it.bursts)
  expect bursts.map(it => it.time) == [hour.ceil_div(interval) * interval]
  expect (bursts[0].surplus - drops * pulse).abs() <= pulse + 100
}

test "a flawless pump has no stall or burst" (interval: Interval) {
  spacing = each(spacings)
  expect analyzed([(0, rate_for(spacing))], interval, time => time / spacing).episodes.is_empty()
}
