import test_tabs
import ./jam { jam_tab }
import ./page { download }

with test_tabs

test "the funnel's file has each extreme with its window" {
  (name, lines) = download(jam_tab(), "The funnel, as CSV")
  expect name == "jam funnel.csv"
  expect lines[0] == "window_min,extreme,error_percent,from_s,to_s,commanded_u,delivered_u"
  expect lines.has("12,shortfall,-100.0000,3600,4320,0.200000,0.000000")
}

test "the pulses' file has a line for each one" {
  (_, lines) = download(jam_tab(), "Every pulse, as CSV")
  expect lines.size == 41 and lines[11] == "3780,missed,0.050000,0.000000,"
}
