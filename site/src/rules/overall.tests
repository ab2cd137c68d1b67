import ../samples/bench { Bench, Meal, Mishap, flawless, settings_for }
import ./boluses { Bolus }
import ./helpers { analyzed, dropped, drops, gapped, nudged, rounded, tared, thousandths }
import ./inputs { Recording, Settings }
import ./schedule { Schedule }
import ./units { hour, one_unit }

expect Totals { delivered: 3, commanded: 4 }.error() == some(-250_000)
expect Totals { delivered: each(0, 3), commanded: 0 }.error() is none

test "the totals leave out what happened across a break" {
  recording = Recording {
    weighings: helpers.weighed([0, 9982, -9982, 0, 9982, 19_964]),
    schedule: Schedule.of([(0, 360 * one_unit)]),
  }

  expect of(analyzed(recording, settings: Settings { resets_by_hand: [20] }))
    == Totals { delivered: 3 * one_unit, commanded: 3 * one_unit }
}

// The two doses of the overall error, in thousandths.
fn doses(recording: Recording) -> (Int, Int) {
  totals = of(analyzed(recording))
  (thousandths(totals.delivered), thousandths(totals.commanded))
}

// Four pulses are due, at each half hour.
fn slowly(landings: [Seconds], boluses: [(Seconds, Dose)] = []) -> Recording {
  dropped(landings, boluses, rates: [(0, 100_000)])
}

test "a pulse that never came still counts, unless a tare comes just when drops land" {
  (time, commanded) = each((3550, 200), (3590, 200), (3600, 150), (3610, 200), (3660, 200))
  expect doses(tared(slowly([1800, 5400, 7200]), time)) == (150, commanded)
}

test "a pulse is left out if a tare is as far from the usual time as another drop was seen to land" {
  expect doses(tared(slowly([1500, 3900, 5400, 7200]), 3900)) == (150, 150)
}

test "if no drop shows when they land, a pulse within a minute of a tare is left out" {
  (time, commanded) = each((3540, 200), (3550, 150), (3660, 150), (3670, 200))
  expect doses(tared(slowly([]), time)) == (0, commanded)
}

// Each of the four drops shows in two readings, and the second has this much in the first.
fn in_two_parts(first: Int) -> Recording {
  var recording = slowly([])
  for time in drops(-10, 1800, 4) {
    recording =
      nudged(nudged(recording, if time == 3590 { first } else { 300 }, time), 199, time + 10)
  }

  recording
}

test "if drops take two readings to show, one that a tare cuts is left out whole, light or heavy" {
  expect doses(tared(in_two_parts(each(260, 300, 600)), 3600)) == (150, 150)
}

test "if the other drops show at once, one that a tare cut in two is taken to be light" {
  expect doses(tared(nudged(nudged(slowly([1800, 5400, 7200]), 300, 3600), 199, 3610), 3610))
    == (180, 200)
}

test "among noise that hides every drop's time, a pulse within a minute of a tare is left out" {
  var recording = slowly(drops(20, 1800, 3))
  for time in drops(-600, 1800, 4) { recording = nudged(recording, 600, time, to: time + 10) }
  expect doses(tared(recording, 3620)) == (100, 150)
}

test "a burst beside a tare still counts" {
  expect doses(tared(slowly([1800, 3600, 3600, 5400, 7200]), 3610)) == (250, 200)
}

test "there's no overall error if every pulse was hidden" {
  recording = dropped(drops(0, 2000, 3), [], rates: [(0, 90_000)])
  expect of(analyzed(tared(tared(tared(recording, 2000), 4000), 6000))).error() is none
}

test "a bolus that a tare cuts is left out, with the pulse in its span" {
  recording = slowly(drops(0, 1800, 4) + drops(3570, 2, 20), boluses: [(3560, one_unit)])
  expect doses(tared(recording, each(3570, 3600, 3610))) == (150, 150)
}

test "a bolus that a tare cuts doesn't take with it a pulse that was missed well before" {
  recording = slowly([1800, 5400, 7200] + drops(4200, 2, 20), boluses: [(4200, one_unit)])
  expect doses(tared(recording, 4220)) == (150, 200)
}

test "a bolus that a tare cuts still counts if it lacks far more than the tare could hide" {
  recording = slowly(drops(0, 1800, 4), boluses: [(3560, 2 * one_unit)])
  expect doses(tared(recording, 3570)) == (200, 1950)
    and doses(tared(recording, 3600)) == (150, 1900)
}

test "a pulse that a tare hid is left out, though it's taken to be in a later span" {
  recording = slowly(drops(0, 1800, 4) + drops(4200, 2, 20), boluses: [(4200, one_unit)])
  expect doses(tared(recording, 3600)) == (1150, 1150)
}

// Each is a drop's weight in fours of micrograms, the reading of a break near it if there's one,
// and whether that's a gap.
type Drips = List<(u8, u8?, Bool)> where 1 <= it.size <= 12

test "just the pulses whose drops were in a break are left out, whatever any of them weighed" (
  drips: Drips,
  late: u8,
  has_bolus: Bool,
) {
  (spacing, step, lag) = (each(180, 1800), each(1, 100, 1000), Int(late % 50))
  landings = drops(lag, spacing, drips.size + 1)
  length = spacing * landings.size + spacing / 2

  // The first drop is always weighed, so that the log shows when they land.
  var recording = dropped([], [], rates: [(0, 50_000 * hour / spacing)], length: length)
  recording = nudged(recording, 601, landings[0])
  for i, (weight, _, _) in drips {
    recording = nudged(recording, 4 * Int(weight), landings[i + 1])
  }

  // A bolus that a tare cuts is left out too, though no pulse lands in its span.
  if has_bolus and spacing == 1800 {
    recording =
      tared(Recording { ..recording, boluses: [Bolus { time: 4000, dose: 50_000 }] }, 4010)
  }

  for i, (_, reading, is_gap) in drips {
    time = landings[i + 1] / 10 * 10 + 10 * (Int(reading else continue) % 8 - 3)
    recording = if is_gap { gapped(recording, time - 70, time) } else { tared(recording, time) }
  }

  found = analyzed(rounded(recording, step))
  breaks = found.trace.interruptions()
  unseen = landings.count(time => breaks.any(it => it.from < time <= it.to))
  last = found.trace.points[found.trace.points.size - 1]
  expect of(found).commanded == recording.schedule.commanded_by(last.time) - 50_000 * unseen
  expect of(found).delivered == slots.gain(found.trace.points, 0, found.trace.points.size - 1)
}

// Each is the pulse that it's near, how long after that one it comes, and its length if it's a gap.
type Cuts = List<(u8, u8, u16?)> where it.size <= 6

test "no tares or gaps change the overall error of a pump that's flawless or evenly weak" (
  cuts: Cuts,
  lag: u8,
  meal: u8?,
) {
  (spacing, gain) = (each(36, 180, 1800), each(0.6, 1.0))
  var mishaps = List<Mishap>()
  for (pulse, late, length) in cuts {
    time = (hour + spacing * (1 + pulse % 24) + late - 60) / 10 * 10
    mishaps.push(
      if length is some(it) {
        :outage(time, time + 70 + it % (2 * spacing))
      } else {
        :tare(time, true)
      }
    )
  }

  // The record begins and ends at rest, so that neither end cuts a pulse off.
  meals: List<Meal> = if meal is some(it) and gain == 1.0 {
    [Meal { time: hour + spacing + 10 * Int(it), dose: one_unit }]
  } else {
    []
  }

  end = hour + 48 * max(spacing, 180)
  bench = Bench {
    ..flawless(),
    duration: end + hour,
    rates: [(hour, 50_000 * hour / spacing), (end, 0)],
    lag: lag % 12,
    noise: 0.0,
    gain,
    mishaps,
    meals,
  }

  totals = of(analyzed(bench.record(), settings: settings_for(bench)))
  expect (F64(totals.delivered) / F64(totals.commanded)).is_near(gain, 0.005)
}
