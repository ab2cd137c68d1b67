// Boluses whose water comes early, and those that only might have, since a tare or the start of the
// record is just before them.
import test_tabs { BrowserTab, css }
import ./logs { DripLog, with_bolus }
import ./page { counts, overall, rows }
import ./rules/helpers { drops }

with test_tabs

test "a full bolus that comes up to a minute early is seen in full, with no burst beside it" {
  set_time_limit(2m)
  tab = DripLog { boluses: [(3650, "1")], extra: drops(each(3590, 3605, 3640), 2, 20) }.open()
  expect rows(tab, "Boluses")[0].starts_with("1:00:50|1|Seen|1.000 U|1.000 U|0.000 U|0.0%|")
  expect counts(tab)[1] == "0" and rows(tab, "Stalls and bursts").is_empty()
}

test "a bolus that's on time is seen, and one that never comes is missed, even just after a tare" {
  set_time_limit(2m)
  tares: List<Int> = if each(false, true) { [3630] } else { [] }
  expect rows(DripLog { ..with_bolus("1", 20), tares }.open(), "Boluses")
    == ["1:00:50|1|Seen|1.000 U|1.000 U|0.000 U|0.0%|"]
  expect rows(DripLog { ..with_bolus("1", 0), tares }.open(), "Boluses")
    == ["1:00:50|1|Missed|1.000 U|0.000 U|−1.000 U|−100.0%|"]
}

// Ten boluses, of which the first is 10% over and the rest are 10% short. Each is `wait` seconds
// after a tare, and is `count` drops when it's flawless.
fn ten_boluses(dose: Str, count: Int, wait: Int) -> BrowserTab {
  times = List.filled_by(10, i => 600 * (i + 1))
  DripLog {
    length: 6600,
    rate: "",
    boluses: times.map(time => (time, "{dose}")),
    basal: [],
    extra: times.flat_map(time => drops(time, 2, count / 10 * if time == 600 { 11 } else { 9 })),
    tares: times.map(time => time - wait),
  }.open()
}

test "short boluses keep their figures with a tare before each, or in its own row" {
  set_time_limit(2m)
  (dose, count, doses) = each(("0.5", 10, "4.599 U of 5.000 U"), ("1", 20, "9.198 U of 10.000 U"))
  tab = ten_boluses(dose, count, each(30, 0))
  expect tab.texts(css(".summary dd"))[..2] == ["−8.0%", doses]
  cells = rows(tab, "Boluses").map(row => row.split('|').list().map(cell => "{cell}"))
  expect cells.map(row => "{row[2]} {row[6]}")
    == ["Seen +10.0%"] + List<Text>.filled(9, "Seen −10.0%")
  expect tab.texts(css(".lists .figure")) == ["10", "0", "0", "−8.0%", "−10.0%", "+10.0%"]
}

test "a small bolus that never comes after a tare is missed, and counts in the overall error" {
  tab = DripLog { ..with_bolus("0.2", 0), tares: [3630] }.open()
  expect rows(tab, "Boluses") == ["1:00:50|1|Missed|0.200 U|0.000 U|−0.200 U|−100.0%|"]
  expect tab.texts(css(".summary .shortfall > *")) == ["Boluses missed", "1", "0.200 U at 1:00:50"]
  expect overall(tab) == -9.1
}

test "a short bolus in the log's first minute has its figure" {
  tab = DripLog {
    length: 600,
    rate: "",
    boluses: [(30, "1")],
    basal: [],
    extra: drops(30, 2, 19),
  }.open()

  expect rows(tab, "Boluses") == ["0:00:30|1|Seen|1.000 U|0.950 U|−0.050 U|−5.0%|"]
}

test "a bolus that's logged at the first reading, and never comes, is missed" {
  expect rows(DripLog { boluses: [(0, "1")] }.open(), "Boluses")
    == ["0:00:00|1|Missed|1.000 U|0.000 U|−1.000 U|−100.0%|"]
}

test "a bolus whose early water shows beside a tare still has no figure" {
  set_time_limit(2m)
  early = DripLog { boluses: [(3650, "1")], extra: drops(3605, 2, 20) }
  expect rows(early.open(), "Boluses")
    == ["1:00:50|1|Seen|1.000 U|1.000 U|0.000 U|0.0%|Measured from a minute early"]
  expect rows(DripLog { ..early, tares: [3630] }.open(), "Boluses") == [
    "1:00:50|1|Too small to resolve|1.000 U|–|–|–|It may have come early, and a reset cuts its span",
  ]
}
