// A bolus of 2 U is logged at 1:00:50 in the steady log, and is 40 drops when it's flawless.
import test_tabs { BrowserTab, css, open_tab, role, wait }
import ./logs { DripLog, with_bolus }
import ./page { counts, download, drop_file, extremes, longest, press_analyze, rows }
import ./rules/helpers { drops, steady_drops }

with test_tabs

const flawless_row = "1:00:50|1|Seen|2.000 U|2.000 U|0.000 U|0.0%|"

// The three counts, and the mean, lowest and highest error.
fn totals(tab: BrowserTab) -> List<Text> {
  tab.click(role(:tab, "Boluses"))
  tab.texts(css(".lists .figure"))
}

fn check_flawless_basal(tab: BrowserTab) {
  expect counts(tab) == ["39", "0", "1"] and rows(tab, "Stalls and bursts").is_empty()
  expect rows(tab, "Pulses")[20] == "1:03:00|21|Too small to resolve|0.050 U|–|During a bolus"
}

fn check_flawless(tab: BrowserTab, row: Str = flawless_row) {
  expect rows(tab, "Boluses") == [row] and totals(tab) == ["1", "0", "0", "0.0%", "0.0%", "0.0%"]
  check_flawless_basal(tab)
  expect tab.texts(css(".summary dd"))[..2] == ["0.0%", "3.999 U of 4.000 U"]
  expect extremes(tab, "30 min") + extremes(tab, "1 h") == ["0.0%", "0.0%", "0.0%", "0.0%"]
  expect not tab.is_visible("Boluses missed")
}

test "a flawless bolus is seen, and is no burst or excess" {
  check_flawless(with_bolus("2", 40).open())
}

test "a flawless bolus is seen when it's in a file of its own" {
  tab = open_tab("/")
  drop_file(tab, "log.csv", DripLog { extra: drops(3650, 2, 40) }.csv())
  drop_file(tab, "boluses.csv", "time_s,bolus_u\n3650,2\n")
  press_analyze(tab)
  check_flawless(tab)
}

test "a flawless bolus is seen when its recording is downloaded and opened again" {
  set_time_limit(2m)
  tab = with_bolus("2", 40).open()
  drop_file(tab, "again.csv", download(tab, "The recording, as CSV").1.join("\n"))
  press_analyze(tab)
  expect tab.texts(css(".summary h2")) == ["again.csv"]
  check_flawless(tab)
}

test "a short bolus is measured, and counts in the funnel" {
  tab = with_bolus("2", 30).open()
  expect rows(tab, "Boluses") == ["1:00:50|1|Seen|2.000 U|1.500 U|−0.500 U|−25.0%|"]
  expect [extremes(tab, "30 min")[0], extremes(tab, "1 h")[0]] == ["−50.0%", "−16.7%"]
}

test "a bolus that never came is missed, and is in the summary" {
  tab = with_bolus("2", 0).open()
  expect rows(tab, "Boluses") == ["1:00:50|1|Missed|2.000 U|0.000 U|−2.000 U|−100.0%|"]
  expect totals(tab) == ["0", "1", "0", "−100.0%", "−100.0%", "−100.0%"]
  check_flawless_basal(tab)
  expect tab.texts(css(".summary .shortfall > *")) == ["Boluses missed", "1", "2.000 U at 1:00:50"]
}

test "the summary counts the boluses that were missed, and names the first" {
  tab = DripLog { boluses: [(1850, "0.2"), (3650, "1")] }.open()
  expect tab.texts(css(".summary .shortfall > *"))
    == ["Boluses missed", "2", "first 0.200 U at 0:30:50"]
  expect tab.texts(css(".summary dd"))[..2] == ["−37.5%", "2.000 U of 3.200 U"]
}

test "water after the span is a burst, unless the settling time takes it in" {
  tab = DripLog { boluses: [(3650, "2")], extra: drops(3650, 2, 30) + List.filled(10, 4000) }.open()
  expect rows(tab, "Boluses")[0].contains("|2.000 U|1.500 U|")
  expect rows(tab, "Stalls and bursts")
    == ["1:06:40|0|0.000 U|–|1|0.500 U|0.500 U|+0.500 U|Mark as a reset"]
  tab.click("Settings")
  tab.type("Settling time (s)", "300")
  tab.click("Apply")
  expect rows(tab, "Boluses") == [flawless_row] and rows(tab, "Stalls and bursts").is_empty()
  expect counts(tab) == ["38", "0", "2"]
}

test "a stall before a bolus is repaid by a burst after it" {
  tab = DripLog {
    ..with_bolus("2", 40),
    basal: steady_drops(missed: [3240, 3420]) + [4140, 4140],
  }.open()

  expect rows(tab, "Boluses") == [flawless_row] and counts(tab) == ["37", "2", "1"]

  // The burst is at 1:09:00.
  expect rows(tab, "Stalls and bursts") == ["0:54:00|2|0.100 U|15 min|1|0.100 U|0.100 U|0.000 U|"]
}

test "a stall before a bolus isn't repaid by water in the bolus's span" {
  tab = DripLog { ..with_bolus("2", 42), basal: steady_drops(missed: [3240, 3420]) }.open()
  expect rows(tab, "Boluses") == ["1:00:50|1|Seen|2.000 U|2.100 U|+0.100 U|+5.0%|"]
  expect rows(tab, "Stalls and bursts") == ["0:54:00|2|0.100 U|–|0|–|0.000 U|−0.100 U|"]
}

test "a tare in the span leaves the bolus with no figure" {
  tab = DripLog { ..with_bolus("2", 40), tares: [3700] }.open()
  expect rows(tab, "Boluses")
    == ["1:00:50|1|Too small to resolve|2.000 U|–|–|–|A reset cuts its span"]
  expect totals(tab) == ["0", "0", "1", "–", "–", "–"]
  expect rows(tab, "Stalls and bursts").is_empty() and longest(tab) == "1 h"
}

test "a bolus whose span a gap or a knock cuts says which, and is left out of the overall error" {
  set_time_limit(2m)
  (log, remark) = each(
    (DripLog { ..with_bolus("1", 20), blanks: drops(3690, 10, 7) }, "A gap cuts its span"),
    (
      DripLog { ..with_bolus("1", 20), jumps: [(3750, 5000), (3760, -5000)] },
      "A knock cuts its span",
    ),
  )
  tab = log.open()
  expect rows(tab, "Boluses") == ["1:00:50|1|Too small to resolve|1.000 U|–|–|–|{remark}"]
  expect tab.texts(css(".summary dd"))[..2] == ["0.0%", "1.950 U of 1.950 U"]
}

test "a bolus that's too small for the balance has no figure, but counts in the overall error" {
  tab = DripLog { ..with_bolus("0.2", 4), step: 1000 }.open()
  expect rows(tab, "Boluses")
    == ["1:00:50|1|Too small to resolve|0.200 U|–|–|–|The balance could only resolve 0.301 U"]
  expect tab.texts(css(".summary dd"))[..2] == ["+0.2%", "2.204 U of 2.200 U"]
}

test "a bolus that waits for another is measured with it" {
  set_time_limit(2m)
  tab = DripLog { boluses: [(3650, "1"), (3660, "1")], extra: drops(3650, 2, 40) }.open()
  check_flawless(tab, row: "1:00:50|2|Seen|2.000 U|2.000 U|0.000 U|0.0%|")
  expect rows(tab, "Windows") == rows(with_bolus("2", 40).open(), "Windows")
}

test "a column of blanks and zeros is no boluses, and has no list" {
  tab = with_bolus("2", 40).open()
  tab.click(role(:tab, "Boluses"))
  drop_file(tab, "none.csv", DripLog { boluses: [(0, "0"), (3650, "0.0")] }.csv())
  press_analyze(tab)
  expect tab.texts(css(".summary .figure"))[..4] == ["0.0%", "40", "0", "0"]
  expect tab.texts(role(:tab)) == ["Stalls and bursts", "Pulses", "Windows", "Resets and gaps"]
  expect tab.is_visible("No missed pulses or bursts were found.")
}

test "a row leads to its span, and one that's logged before the record has its own time" {
  tab = open_tab("/")
  drop_file(tab, "log.csv", DripLog { extra: drops(3650, 2, 40) }.csv())
  drop_file(tab, "boluses.csv", "time_s,bolus_u\n-30,1\n3651,2\n")
  press_analyze(tab)
  expect rows(tab, "Boluses")[0]
    == "−0:00:30|1|Too small to resolve|1.000 U|–|–|–|An end of the record cuts its span"
  tab.click("1:00:51")
  wait(1s)
  expect tab.texts(css(".pulses .rule-across")) == ["0:55", "1:00", "1:05", "1:10"]
}

test "the list's file has each row with its span" {
  tab = DripLog { boluses: [(3650, "2"), (7200, "1")], extra: drops(3650, 2, 30) }.open()
  expect download(tab, "The boluses, as CSV")
    == (
      "log boluses.csv",
      [
        "logged_s,boluses,verdict,commanded_u,delivered_u,error_u,error_percent,from_s,to_s,remark",
        "3650,1,seen,2.000000,1.499690,-0.500310,-25.0155,3650,3850,",
        "7200,1,too_small,1.000000,,,,7200,7360,An end of the record cuts its span",
      ],
    )
}

test "the whole record and the close-up draw each span by its verdict" {
  tab = DripLog {
    boluses: [(1800, "1"), (3650, "2"), (7110, "1")],
    extra: drops(3650, 2, 30),
  }.open()

  expect ["missed", "seen", "too_small"].map(
    it => tab.attribute(css(".overview path.bolus.{it}"), "d") else ""
  ) == ["M25,0H27.222V100H25Z", "M50.694,0H53.472V100H50.694Z", "M98.75,0H100V100H98.75Z"]

  // The close-up shows the span and eight minutes on each side, which is 1,160 s.
  tab.click(role(:tab, "Boluses"))
  tab.click("1:00:50")
  wait(1s)
  expect ["missed", "seen"].map(it => tab.attribute(css(".close-up path.bolus.{it}"), "d") else "")
    == ["", "M41.379,0H58.621V100H41.379Z"]
  expect tab.texts(css(".bolus-label")) == ["1.500 of 2.000 U"]
}
