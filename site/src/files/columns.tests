test "a heading in another unit isn't read as the one that it resembles" {
  // The last is “Weight (µg)” as Excel saves it on Windows, which isn't UTF-8.
  micrograms = concat(["Weight (", [u8(0xB5)], "g)"]).utf8_lossy()
  expect ["Rate (U/24h)", "Weight (0.1 mg)", micrograms].map(it => meaning(it))
    == [:ignored, :ignored, :ignored]
}

test "a digit or a strange letter anywhere in a heading leaves its unit unknown" (strange: Char) {
  heading = each("Time (s)", "elapsed_ms", "Mass [g]", "weight_mg", "Rate (U/h)")
  at = each(0..=heading.size)
  expect meaning(heading) != :ignored
  for extra in ["{each(0..10)}", if Int(strange) > 0xA0 { "{strange}" } else { "²" }] {
    if extra is "µ" | "μ" { continue }
    expect meaning("{heading[..at]}{extra}{heading[at..]}") == :ignored
  }
}

test "a column of marks has no unit, so a number in its heading doesn't lose them" {
  expect (meaning("Event 1"), meaning("Reset №2")) == (:note, :reset_flag)
}
