// The breaks that the page lists, other than knocks.
import test_tabs
import ./logs { DripLog, csv_of, steady }
import ./page { counts, longest, overall, rows, tab_with }

with test_tabs

test "an unmarked rise of over a gram breaks the record, and isn't delivery" {
  tab = DripLog { jumps: [(3650, 1_500_000)] }.open()
  expect rows(tab, "Resets and gaps") == [
    "1:00:40|1:00:50|+1,500.000 mg|The weight rose by over a gram, which is too much to be the pump.|",
  ]
  expect counts(tab) == ["40", "0", "0"] and overall(tab) == 0.0 and longest(tab) == "1 h"
}

test "a tare in a column of comments breaks the record" {
  tab = tab_with(csv_of("weight_ug,rate_u_h,comment", time => {
    "{steady(time) - if time >= 200 { 499 } else { 0 }},1,{if time == 200 { "tare" } else { "" }}"
  }))

  expect counts(tab) == ["40", "0", "0"]
  expect rows(tab, "Resets and gaps") == ["0:03:10|0:03:20|−0.499 mg|The log marks a reset here.|"]
  expect rows(tab, "Windows").last_where(row => row.contains("%"))?.cut('|').0 == some("1 h 45 min")
}
