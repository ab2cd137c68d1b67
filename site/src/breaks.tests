// The breaks that the page lists, other than knocks.
import test_tabs
import ./logs { DripLog }
import ./page { counts, longest, overall, rows }

with test_tabs

test "an unmarked rise of over a gram breaks the record, and isn't delivery" {
  tab = DripLog { jumps: [(3650, 1_500_000)] }.open()
  expect rows(tab, "Resets and gaps") == [
    "1:00:40|1:00:50|+1,500.000 mg|The weight rose by over a gram, which is too much to be the pump.|",
  ]
  expect counts(tab) == ["40", "0", "0"] and overall(tab) == 0.0 and longest(tab) == "1 h"
}
