// A bolus whose water comes before its logged time.
import ./helpers { analyzed, dropped, drops, tared }
import ./pulses { tally }
import ./units { Dose, Seconds, hour }

const pulse = 50_000

// Each is the wait since the last bolus ended, its number of drops, and how early they come.
type Presses = List<(u8, u8, u8)> where 1 <= it.size <= 4

test "no full bolus that's up to a minute early is short, or gives a burst or a missed pulse" (
  presses: Presses,
  lag: u8,
  tare: u8?,
) {
  var boluses = List<(Seconds, Dose)>(), landings = List<Seconds>(), time = hour
  for (wait, size, early) in presses {
    count = 1 + Int(size) * size / 700
    time += wait
    boluses.push((time, count * pulse))
    landings += drops(time - early % 61, 2, count)
    time += 2 * count
  }

  // The basal's pulses come at this spacing, or not at all.
  (spacing, interval) = (each(0, 36, 180, 1800), each(2, 10))
  basal = if spacing == 0 { [] } else { drops(lag % (spacing / 3), spacing, 2 * hour / spacing) }
  rates = [(0, if spacing == 0 { 0 } else { pulse * hour / spacing })]
  var recording = dropped(basal + landings, boluses, rates: rates, interval: interval)

  // A pulse that a tare hid beside a bolus is still charged to it, as README.md says.
  tare_time = tare.map(it => hour - 60 + interval * Int(it))
  is_tared = tare_time is some(at) and not basal.any(it => at - interval < it <= at)
  if is_tared and tare_time is some(at) { recording = tared(recording, at) }

  found = analyzed(recording)
  expect tally(found.pulses).missed == 0 and found.episodes.is_empty()
  for row in found.deliveries {
    if row.dose() is some(dose) {
      // A drop is 0.02% under a pulse, and a tare may hide 1% unnoticed.
      expect (dose - row.span.dose).abs() <= row.span.dose / if is_tared { 100 } else { 500 }
    } else {
      expect is_tared
    }
  }
}
