import ./helpers { dripped, pulse_weight, searched, traced, weighed }
import ./weighings { Reading, Weighings }

const p = pulse_weight

fn verdicts(weights: [Int], count: Int, last_digit: Dose = 100) -> List<Verdict> {
  searched(weighed(weights), count, last_digit: last_digit).pulses.map(pulse => pulse.verdict)
}

test "a pulse is seen if half of it lands" {
  expect verdicts(dripped([p, 0, 251, 248, p]), 5) == [:seen, :missed, :seen, :missed, :seen]
}

test "a burst is measured, and doesn't excuse the pulses that were missed" {
  found = searched(weighed(dripped([p, 0, 0, 3 * p, p])), 5).pulses
  expect tally(found) == Tally { seen: 3, missed: 2, too_small: 0 }
  expect found.map(pulse => pulse.owed()) == [0, 50_000, 50_000, 0, 0]
  expect found.map(pulse => pulse.burst().map(dose => (dose + 500) / 1000))
    == [none, none, none, some(100), none]
}

test "the slots follow a pump that's early or late" {
  lag = each(-80, -30, 0, 40, 80, 90)
  search = searched(weighed(dripped([p, p, 0, p, p, p], lag: lag) + List.filled(9, 5 * p)), 6)
  expect search.lag == lag
  expect search.pulses.find_where(pulse => pulse.verdict != :seen) == some(2)
  expect tally(search.pulses).seen == 5
}

test "a pulse that creeps out over a minute is still seen" {
  weights = List.filled_by(72, i => (i - 15).clamp(0, 6) * 83 + (i - 33).clamp(0, 6) * 83)
  expect verdicts(weights, 3) == [:seen, :seen, :missed]
}

test "a pulse under three digits of the balance is too small to resolve" {
  expect verdicts(dripped([p, 0]), 2, last_digit: 16_666) == [:seen, :missed]
  expect verdicts(dripped([p, 0]), 2, last_digit: 16_667) == [:too_small, :too_small]
}

test "noise hides only the pulses that are near it" {
  var weights = dripped([p, p, p, 0, p, p, p])
  weights[72] -= 200
  expect verdicts(weights, 7) == [:seen, :seen, :too_small, :too_small, :too_small, :seen, :seen]
}

test "a pulse that may have landed during a reset isn't called missed" {
  var weights = dripped([p, p, p, p, p, p])
  for i in 72..weights.size { weights[i] -= 4 * p }
  expect verdicts(weights, 6) == [:seen, :seen, :seen, :too_small, :seen, :seen]
}

test "a pulse that's due in a gap, or as the record ends, isn't called missed" {
  var weighings = Weighings()
  for i, weight in dripped([p, p, p, p, p, p, 0])[..127] {
    if not 34 < i < 75 { weighings.add(Reading { time: i * 10, weight }) }
  }

  expect searched(weighings, 7).pulses.map(pulse => pulse.verdict)
    == [:seen, :too_small, :too_small, :too_small, :seen, :seen, :too_small]
}

test "a pulse belongs to the stretch in which it landed, and not to one that starts just then" {
  found = searched(weighed(dripped([p, p, p, p], lag: 20)), 4).pulses
  expect between(found, 200, 560).map(pulse => pulse.due) == [360, 540]
  expect between(found, 190, 550).map(pulse => pulse.due) == [180, 360]
  expect nearest(found, 280)?.due == some(180)
}

test "a lone pulse is missed only if the record goes on well past it" {
  expect verdicts(List.filled(19, 0), 1) == [:too_small]
  expect verdicts(List.filled(28, 0), 1) == [:missed]
}

test "a drop long after the last pulse, or before the first, isn't taken for the pump's lag" {
  // The pump gives only its third pulse. An hour after the fifth, the line lets go of the rest.
  jammed = dripped([0, 0, p, 0, 0]) + List.filled(360, p) + List.filled(20, 5 * p)
  expect verdicts(jammed, 5) == [:missed, :missed, :seen, :missed, :seen]

  // The line drips an hour before the pump starts, and then the pump gives nothing.
  primed = [0, 0] + List.filled(466, p)
  commands = List.filled_by(5, i => Command { due: 3600 + (i + 1) * 180, size: 50_000 })
  expect find(traced(weighed(primed), []), commands, 100).lag == 0
}

test "a drip during a stop isn't taken for the pump's lag" {
  // The third pulse is the last before an hour's stop, and the only drop comes 20 minutes into
  // that.
  commands = [180, 360, 540, 4320, 4500].map(due => Command { due, size: 50_000 })
  weights = List.filled(174, 0) + List.filled(300, p)
  expect find(traced(weighed(weights), []), commands, 100).lag == 0
}

test "the lag is the middle one, and not the first, the last or the mean" {
  landings = [180 - 70, 360 + 10, 540 + 20, 720 + 30, 900 + 80]
  weights = List.filled_by(120, i => landings.count(time => time <= i * 10) * p)
  expect searched(weighed(weights), 5).lag == 20
}

test "what landed is read at the slot's ends, and not at a spike between them" {
  var weights = dripped([p, p, p])
  weights[40] += 100
  expect searched(weighed(weights), 3).pulses[1].landed() == some(99_979 - 49_989)
}

// The burst in a slot of one reading, where a pulse of 1 U is due and `commanded` units were asked
// for.
fn crowded_burst(commanded: Int, micrograms: Int, last_digit: Dose) -> Dose? {
  trace = traced(weighed([0, micrograms]), [(0, commanded * 360_000_000)])
  find(trace, [Command { due: 10, size: 1_000_000 }], last_digit).pulses[0].burst()
}

test crowded_burst {
  0, 3 * 9982, 100       => some(2_000_000)
  0, 3 * 9982 - 1, 100   => none
  4, 6 * 9982, 100       => some(2_000_000)
  4, 6 * 9982 - 1, 100   => none
  0, 3 * 9982, 1_333_333 => some(2_000_000)
  0, 3 * 9982, 1_333_334 => none
}
