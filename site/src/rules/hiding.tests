// What becomes of the basal pulses, the stalls and the bursts around a bolus.
import ./analysis { Analysis }
import ./helpers { analyzed, dropped, drops, nudged, steady_drops, thousandths }
import ./inputs { Recording, Settings }
import ./pulses { Tally, tally }
import ./units { Seconds, one_unit }

// A flawless bolus of 2 U at 3,650 s, whose span ends at 3,850 unless it settles for longer.
fn around_bolus(others: [Seconds]) -> Recording {
  dropped(others + drops(3650, 2, 40), [(3650, 2 * one_unit)])
}

fn hidden(found: Analysis) -> List<Seconds> {
  found.pulses.filter(pulse => pulse.is_hidden).map(pulse => pulse.due)
}

fn outline(found: Analysis) -> List<(Int, Int)> {
  found.episodes.map(it => (it.stalled(), thousandths(it.caught_up())))
}

test "a pulse that lands in a span is hidden, and one that lands beside it keeps just its own drop" {
  found = analyzed(around_bolus(steady_drops()))
  expect hidden(found) == [3780]
    and tally(found.pulses) == Tally { seen: 39, missed: 0, too_small: 1 }
  expect found.pulses[19].landed().map(thousandths) == some(50) and found.pulses[19].time() == 3600
  expect found.episodes.is_empty()
}

test "a pulse that's missed beside a span is hidden too, but not if its slot only touches it" {
  // The slot of the pulse at 3,600 s ends at 3,690.
  (time, missed) = each((3689, 0), (3690, 1))
  found = analyzed(dropped(steady_drops(missed: [3600]) + drops(time, 2, 2), [(time, 100_000)]))
  expect tally(found.pulses).missed == missed and hidden(found).has(3600) == (missed == 0)
}

test "a stall that goes on through a long span is one stall, and its burst repays it" {
  // The span lasts until 4,630 s. Two pulses are missed on each side of the seven that it hides.
  found = analyzed(
    around_bolus(steady_drops(missed: drops(3060, 180, 11)) + List.filled(4, 5220)),
    settings: Settings { settling: 900 },
  )
  expect hidden(found).size == 7 and outline(found) == [(4, 200)]
}

test "a burst beside a span is measured without the bolus's water" {
  found = analyzed(around_bolus(steady_drops() + [3620, 3620]))
  expect outline(found) == [(0, 100)] and found.episodes[0].start == 3620
}

test "a bolus in a long stop isn't a burst, though a drop after its span is" {
  rates = [(0, one_unit), (1800, 0), (5400, one_unit)]
  landings = drops(0, 180, 10) + drops(5400, 180, 10) + drops(3650, 2, 40) + [3860]
  found = analyzed(dropped(landings, [(3650, 2 * one_unit)], rates: rates))
  expect outline(found) == [(0, 50)] and found.episodes[0].start == 3860
  expect tally(found.pulses).seen == 20
}

test "a pulse that comes in two parts, one on each side of a short span, is seen" {
  recording = dropped(steady_drops(missed: [3600]) + [3592], [(3590, 50_000)])
  found =
    analyzed(nudged(nudged(recording, 200, 3580), 200, 3630), settings: Settings { settling: 10 })

  expect found.pulses[19].verdict == :seen
    and found.pulses[19].landed().map(thousandths) == some(40)
}

test "a fall in a span is still noise for the pulse beside it" {
  found = analyzed(nudged(around_bolus(steady_drops()), -200, 3760, to: 3770))
  expect found.pulses[19].verdict == :too_small and not found.pulses[19].is_hidden
}

test "every pulse in a span is hidden, though several are due in one second" {
  recording = dropped([], [(3650, one_unit)], rates: [(0, 9 * one_unit)], interval: 1)
  found = analyzed(recording, settings: Settings { pulsing: :fixed_size(1000) })
  expect found.pulses.filter(it => 3651 < it.due < 3810).all(it => it.is_hidden)
  expect hidden(found).size == 400
}
