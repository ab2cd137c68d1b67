// Finds a drop in a rest that no one reading gives away, since it shows slowly or among noise.
import ./median
import ./units { Micrograms, hour, minute }
import ./weighings { Reading }

// The weight is averaged over a minute on each side, or over this many readings if that's longer.
const least_width = 6

// The averages overlap so much that it's enough to compare them at this many places in each width.
const places_per_width = 6

// A smaller shift may be the balance wandering, or the evaporation changing.
const smallest_shift: Micrograms = 50

// A shift has to be about 5.5 standard deviations of its noise, which chance hardly ever gives. For
// normal noise the mean size is 0.80 of one and the median 0.67, so that's this many of each.
const mean_clearance = 7
const median_clearance = 8

// How the mean weight and the mean time change from just before the reading `at` to just after
// it. `blur` is the noise in that, as a share of the noise in a move from one reading to the next.
data Change { at: Int, weight: F64, time: F64, blur: F64 }

// The indexes of readings at which the mean weight shifts, up or down, from its usual slope.
// `step` is the balance's.
pub fn find(readings: [Reading], step: Micrograms) -> List<Int> {
  require readings.size > 1

  duration = readings[readings.size - 1].time - readings[0].time
  width = max(minute * (readings.size - 1) / duration, least_width)
  changes = changes_in(readings, width)
  per_hour = median.of(changes.map(it => (it.weight / it.time * F64(hour)).to_int_clamped()))
  shifts = changes.map(it => (it.weight - F64(per_hour) * it.time / F64(hour)).abs())

  // The noise is judged by the mean move, since the median on a coarse balance is a whole step or
  // none. Noise that wanders doesn't average away, so it's also judged by how the means usually
  // shift.
  var moved = 0
  for i in 1..readings.size { moved += (readings[i].weight - readings[i - 1].weight).abs() }

  usual =
    median.of(List.filled_by(shifts.size, i => (shifts[i] / changes[i].blur).to_int_clamped()))
  noise = F64(max(mean_clearance * moved / (readings.size - 1), median_clearance * usual))
  least = F64(max(2 * step, smallest_shift))
  var found = List<Int>()
  for i, shift in shifts {
    if shift >= least and shift >= noise * changes[i].blur { found.push(changes[i].at) }
  }

  found
}

// Each has up to `width` readings on either side.
fn changes_in(readings: [Reading], width: Int) -> List<Change> {
  weights = running_totals(readings, it => it.weight - readings[0].weight)
  times = running_totals(readings, it => it.time - readings[0].time)
  stride = width / places_per_width
  List.filled_by((readings.size - 1).ceil_div(stride), n => {
    i = 1 + n * stride
    (from, to) = (max(i - width, 0), min(i + width, readings.size))
    Change {
      at: i,
      weight: mean(weights, i, to) - mean(weights, from, i),
      time: mean(times, i, to) - mean(times, from, i),
      blur: (0.5 / F64(i - from) + 0.5 / F64(to - i)).sqrt(),
    }
  })
}

// Item `i` adds up the first `i` readings.
fn running_totals(readings: [Reading], amount: fn(Reading) -> Int) -> List<Int> {
  var totals: List<Int> = [0]
  for i, reading in readings { totals.push(totals[i] + amount(reading)) }

  totals
}

fn mean(totals: [Int], from: Int, to: Int) -> F64 {
  F64(totals[to] - totals[from]) / F64(to - from)
}
