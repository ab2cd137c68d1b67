// Boluses that come just after a tare, or at the start of the record.
import test_tabs { BrowserTab, css }
import ./logs { DripLog, with_bolus }
import ./page { overall, rows }
import ./rules/helpers { drops }

with test_tabs

// Ten boluses, of which the first is 10% over and the rest are 10% short. Each is `wait` seconds
// after a tare, and is `count` drops when it's flawless.
fn ten_boluses(dose: Str, count: Int, wait: Int) -> BrowserTab {
  times = List.filled_by(10, i => 600 * (i + 1))
  DripLog {
    length: 6600,
    rate: "",
    boluses: times.map(time => (time, "{dose}")),
    basal: [],
    extra: times.flat_map(time => drops(time, 2, count / 10 * if time == 600 { 11 } else { 9 })),
    tares: times.map(time => time - wait),
  }.open()
}

test "short boluses keep their figures with a tare before each, or in its own row" {
  set_time_limit(2m)
  (dose, count, doses) = each(("0.5", 10, "4.599 U of 5.000 U"), ("1", 20, "9.198 U of 10.000 U"))
  tab = ten_boluses(dose, count, each(30, 0))
  expect tab.texts(css(".summary dd"))[..2] == ["−8.0%", doses]
  cells = rows(tab, "Boluses").map(row => row.split('|').list().map(cell => "{cell}"))
  expect cells.map(row => "{row[2]} {row[6]}")
    == ["Seen +10.0%"] + List<Text>.filled(9, "Seen −10.0%")
  expect tab.texts(css(".lists .figure")) == ["10", "0", "0", "−8.0%", "−10.0%", "+10.0%"]
}

test "a small bolus that never comes after a tare is missed, and counts in the overall error" {
  tab = DripLog { ..with_bolus("0.2", 0), tares: [3630] }.open()
  expect rows(tab, "Boluses") == ["1:00:50|1|Missed|0.200 U|0.000 U|−0.200 U|−100.0%|"]
  expect tab.texts(css(".summary .shortfall > *")) == ["Boluses missed", "1", "0.200 U at 1:00:50"]
  expect overall(tab) == -9.1
}

test "a short bolus in the log's first minute has its figure" {
  tab = DripLog {
    length: 600,
    rate: "",
    boluses: [(30, "1")],
    basal: [],
    extra: drops(30, 2, 19),
  }.open()

  expect rows(tab, "Boluses") == ["0:00:30|1|Seen|1.000 U|0.950 U|−0.050 U|−5.0%|"]
}

test "a bolus that's logged at the first reading, and never comes, is missed" {
  expect rows(DripLog { boluses: [(0, "1")] }.open(), "Boluses")
    == ["0:00:00|1|Missed|1.000 U|0.000 U|−1.000 U|−100.0%|"]
}

test "a bolus whose early water shows beside a tare still has no figure" {
  set_time_limit(2m)
  early = DripLog { boluses: [(3650, "1")], extra: drops(3605, 2, 20) }
  expect rows(early.open(), "Boluses")
    == ["1:00:50|1|Seen|1.000 U|1.000 U|0.000 U|0.0%|Measured from a minute early"]
  expect rows(DripLog { ..early, tares: [3630] }.open(), "Boluses") == [
    "1:00:50|1|Too small to resolve|1.000 U|–|–|–|It may have come early, and a reset cuts its span",
  ]
}
