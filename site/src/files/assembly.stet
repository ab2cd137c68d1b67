// Lines up a log of weights with the commanded rates, to make a recording.
import ../rules/analysis { Recording }
import ../rules/schedule { Schedule }
import ../rules/units { Dose, Seconds, day }
import ../rules/weighings { Reading, Weighings }
import ./log { Log, Problem }

const longest: Seconds = 60 * day

pub type Rates = logged(Frozen<Log>) | constant(Dose)

pub fn assemble(weights: Log, rates: Rates) -> Recording {
  start = weights.rows.first_where(row => row.weight is not none)?.ms
    else fail Problem { message: "{weights.name} has no weights." }
  var noted_resets = List<Int>(), changes = List<(Seconds, Dose)>()
  match rates {
    :constant(rate) => changes.push((0, rate))
    :logged(log) => {
      if log.clock != weights.clock {
        fail Problem {
          message: "One file has dates and the other has elapsed times, so they can't be lined up.",
        }
      }

      changes = log.rows.filter_map(row => row.rate.map(rate => (seconds(row.ms - start), rate)))
      if log.weight_count() == 0 {
        noted_resets = log.rows.filter(row => row.is_reset).map(row => row.ms)
      }
    }
  }

  weighings = weighings_of(weights, start, noted_resets)
  if weighings.duration() > longest {
    fail Problem {
      message: "The weights cover more than 60 days. Check the unit of the time column.",
    }
  }

  Recording {
    weighings,
    schedule: Schedule.of(changes.filter(((time, _)) => time <= weighings.duration())),
  }
}

fn seconds(ms: Int) -> Seconds { (ms + 500).floor_div(1000) }

// Only the first reading in each second is kept. A reset that's marked on a row that isn't kept
// goes to the next one that is.
fn weighings_of(log: Log, start: Int, noted_resets: [Int]) -> Weighings {
  var weighings = Weighings(), is_marked = false, last_kept = start
  for row in log.rows {
    is_marked = is_marked or row.is_reset or has_between(noted_resets, last_kept, row.ms)
    weight = row.weight else continue
    if weighings.add(Reading { time: seconds(row.ms - start), weight, is_marked }) {
      (is_marked, last_kept) = (false, row.ms)
    }
  }

  weighings
}

// Both ends count. If another file notes a reset at the very time of a reading, there's no telling
// which came first, so the record is broken on both sides of that reading.
fn has_between(times: [Int], from: Int, to: Int) -> Bool {
  times.get(times.partition_point(time => time < from)) is some(time) and time <= to
}
