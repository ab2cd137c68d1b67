// The overall error of a pump at 0.1 U/h, some of whose pulses are hidden by tares or a gap.
import test_tabs { css }
import ./logs { DripLog }
import ./page { counts, overall }
import ./rules/helpers { drops }
import ./rules/units { Seconds, day, hour }

with test_tabs

// A day in which the balance is tared `late` seconds after each hour but the last.
fn tared_hourly(late: Seconds) -> DripLog {
  DripLog { length: day, rate: "0.1", basal: drops(0, 1800, 48), tares: drops(late, hour, 23) }
}

test "a pulse that a tare hid counts neither against the pump nor for it" {
  set_time_limit(2m)
  tab = tared_hourly(0).open()
  expect counts(tab) == ["25", "0", "23"]
  expect tab.texts(css(".summary dd"))[..2] == ["0.0%", "1.250 U of 1.250 U"]
}

test "a pulse that lands just before a tare counts in the overall error" {
  set_time_limit(2m)
  expect tared_hourly(10).open().texts(css(".summary dd"))[..2] == ["0.0%", "2.399 U of 2.400 U"]
}

test "a weak pump is still as short as its drops are" {
  set_time_limit(2m)
  expect overall(DripLog { ..tared_hourly(each(0, 10)), weights: [300] }.open()) == -39.9
}

test "a gap takes out the pulse that it hid, and nothing if it hid none" {
  set_time_limit(2m)
  (from, to, doses) = each((7170, 7230, "0.350 U of 0.350 U"), (7400, 8800, "0.400 U of 0.400 U"))
  blanks = List.filled_by(to + 1 - from, i => from + i)
  tab = DripLog { length: 4 * hour, rate: "0.1", basal: drops(0, 1800, 8), blanks }.open()
  expect tab.texts(css(".summary dd"))[..2] == ["0.0%", doses]
}

test "a tare 30 s after a drop changes nothing on a balance that's too coarse for a pulse" {
  set_time_limit(2m)
  (rate, spacing, drop, figures) = each(
    ("0.1", 1800, 499, "+0.2%, 2.404 U of 2.400 U"),
    ("1", 180, 499, "+0.2%, 24.043 U of 24.000 U"),
    ("1", 180, 300, "−39.9%, 14.426 U of 24.000 U"),
  )
  basal = drops(0, spacing, day / spacing)
  tab = DripLog { ..tared_hourly(30), rate, basal, weights: [drop], step: 1000 }.open()
  expect tab.texts(css(".summary dd"))[..2].join(", ") == figures
}

test "a light drop just before a tare counts, as a heavy one does" {
  set_time_limit(2m)
  tab = DripLog { ..tared_hourly(10), weights: [499, 400, 499, 598] }.open()
  expect counts(tab) == ["48", "0", "0"]
  expect tab.texts(css(".summary dd"))[..2] == ["0.0%", "2.400 U of 2.400 U"]
}
