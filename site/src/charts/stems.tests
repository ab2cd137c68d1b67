import ../rules/helpers { dripped, pulse_weight, searched, weighed }

test "each pulse is drawn by its verdict" {
  found = searched(weighed(dripped([pulse_weight, 0, 2 * pulse_weight], lag: 20)), 3).pulses
  stems = found.map(pulse => Stem.of(pulse))
  expect stems.map(it => (it.kind, it.time)) == [(:seen, 200), (:missed, 360), (:burst, 560)]
  (across, up) = (Axis { start: 0.0, end: 720.0 }, Axis { start: 150_000.0, end: -50_000.0 })
  expect stalks(visible(stems, :missed, across), across, up) == "M50,75V100"
}

test "crowded stems are thinned to the longest" {
  stems =
    List.filled_by(10_000, i => Stem { kind: :seen, time: i, height: if i == 55 { 9 } else { 1 } })
  thinned = visible(stems, :seen, Axis { start: 0.0, end: 10_000.0 })
  expect thinned.size <= 1001 and thinned.any(stem => stem.height == 9)
}

test "of two bursts whose labels would overlap, the larger gets one" {
  bursts = [(10, 50), (12, 55), (14, 10), (60, 50)].map(((time, height)) => Stem {
    kind: :burst,
    time,
    height,
  })

  percent = Axis { start: 0.0, end: 100.0 }
  expect labeled(bursts, percent, percent).map(stem => stem.time) == [12, 60, 14]
}
