test "a heading in another unit isn't read as the one that it resembles" {
  // The last is “Weight (µg)” as Excel saves it on Windows, which isn't UTF-8.
  micrograms = concat(["Weight (", [u8(0xB5)], "g)"]).utf8_lossy()
  expect ["Rate (U/24h)", "Weight (0.1 mg)", micrograms].map(it => meaning(it))
    == [:ignored, :ignored, :ignored]
}
