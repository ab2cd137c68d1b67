fn rung_of(minutes: Minutes, low: Int, high: Int) -> Rung {
  window = Window { first: 0, last: 1, error: 0 }
  Rung {
    minutes,
    extremes: Extremes {
      excess: Window { ..window, error: high },
      shortfall: Window { ..window, error: low },
    },
  }
}

test "the funnel settles only where every longer window fits too" {
  rungs = [
    rung_of(2, -1, 1),
    rung_of(3, -6, 1),
    rung_of(4, -5, 5),
    Rung { minutes: 5, extremes: none },
  ]
  expect settles_at(rungs, 6) == some(2)
  expect settles_at(rungs, 5) == some(4)
  expect settles_at(rungs, 4) is none
  expect settles_at([rung_of(2, 0, 0), rung_of(3, 0, 9)], 5) is none
  expect settles_at([], 5) is none
}

expect usual_lengths.is_sorted()
