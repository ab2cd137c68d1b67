// Water that lands while the pump is stopped isn't one of its pulses.
import test_tabs { BrowserTab, css, role, wait }
import ./logs { csv_of }
import ./page { counts, rows, tab_with }

with test_tabs

const priming_drop = "0:10:00|0|0.000 U|–|1|0.050 U|0.050 U|+0.050 U|Mark as a reset"

// A drop lands at 0:10, and the pump starts at 1:00.
fn primed_tab(has_first_pulse: Bool) -> BrowserTab {
  tab_with(csv_of("weight_ug,rate_u_h", time => {
    given = max((time - 3600) / 180 - if has_first_pulse { 0 } else { 1 }, 0)
    "{499 * (given + if time >= 600 { 1 } else { 0 })},{if time < 3600 { 0 } else { 1 }}"
  }))
}

test "a priming drop doesn't stand in for the first pulse, or repay it" {
  tab = primed_tab(false)
  expect counts(tab) == ["19", "1", "0"]
  expect rows(tab, "Stalls and bursts")
    == [priming_drop, "1:03:00|1|0.050 U|–|0|–|0.000 U|−0.050 U|"]
  expect tab.is_visible("1.000 U of 1.000 U")
}

test "a priming drop is a burst at its own time, though the first pulse comes" {
  tab = primed_tab(true)
  expect counts(tab) == ["20", "0", "0"] and rows(tab, "Stalls and bursts") == [priming_drop]
  expect rows(tab, "Pulses")[0] == "1:03:00|1|Seen|0.050 U|0.050 U|"
  tab.click(role(:tab, "Stalls and bursts"))
  tab.click("0:10:00")
  wait(1s)
  expect tab.texts(css(".pulses .size")) == ["+0.05"]
}
