import ./analysis { Recording }
import ./helpers { analyzed, dropped, drops, nudged, tared, thousandths }
import ./units { Dose, one_unit }

// The two doses of the overall error, in thousandths.
fn doses(recording: Recording) -> (Int, Int) {
  totals = analyzed(recording).totals()
  (thousandths(totals.delivered), thousandths(totals.commanded))
}

// Four pulses are due, at each half hour.
fn slowly(landings: [Seconds], boluses: [(Seconds, Dose)] = []) -> Recording {
  dropped(landings, boluses, rates: [(0, 100_000)])
}

test "a pulse that never came still counts, unless a tare is within a minute of its time" {
  (time, commanded) = each((3540, 200), (3550, 150), (3660, 150), (3670, 200))
  expect doses(tared(slowly([1800, 5400, 7200]), time)) == (150, commanded)
}

test "or as far from it as another drop was seen to land" {
  expect doses(tared(slowly([1500, 3900, 5400, 7200]), 3900)) == (150, 150)
}

test "a drop that a tare cut in two is left out whole" {
  expect doses(tared(nudged(nudged(slowly([1800, 5400, 7200]), 300, 3600), 199, 3610), 3610))
    == (150, 150)
}

test "a burst beside a tare still counts" {
  expect doses(tared(slowly([1800, 3600, 3600, 5400, 7200]), 3610)) == (250, 200)
}

test "there's no overall error if every pulse was hidden" {
  recording = dropped(drops(0, 2000, 3), [], rates: [(0, 90_000)])
  expect analyzed(tared(tared(tared(recording, 2000), 4000), 6000)).totals().error() is none
}

test "a bolus that a tare cuts is left out, with the pulse in its span" {
  recording = slowly(drops(0, 1800, 4) + drops(3570, 2, 20), boluses: [(3560, one_unit)])
  expect doses(tared(recording, each(3570, 3600, 3610))) == (150, 150)
}

test "but not if it lacks far more than the tare could hide" {
  recording = slowly(drops(0, 1800, 4), boluses: [(3560, 2 * one_unit)])
  expect doses(tared(recording, 3570)) == (200, 1950)
    and doses(tared(recording, 3600)) == (150, 1900)
}

test "a pulse that a tare hid is left out, though it's taken to be in a later span" {
  recording = slowly(drops(0, 1800, 4) + drops(4200, 2, 20), boluses: [(4200, one_unit)])
  expect doses(tared(recording, 3600)) == (1150, 1150)
}
