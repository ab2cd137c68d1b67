// Water that lands while the pump is stopped isn't one of its pulses.
import random
import test_tabs { BrowserTab, css, role, wait }
import ./logs { csv_of }
import ./page { counts, overall, rows, tab_with }

with test_tabs

const priming_drop = "0:10:00|0|0.000 U|–|1|0.050 U|0.050 U|+0.050 U|Mark as a reset"

// A drop lands at 0:10, and the pump starts at 1:00.
fn primed_tab(has_first_pulse: Bool) -> BrowserTab {
  tab_with(csv_of("weight_ug,rate_u_h", time => {
    given = max((time - 3600) / 180 - if has_first_pulse { 0 } else { 1 }, 0)
    "{499 * (given + if time >= 600 { 1 } else { 0 })},{if time < 3600 { 0 } else { 1 }}"
  }))
}

test "a priming drop doesn't stand in for the first pulse, or repay it" {
  tab = primed_tab(false)
  expect counts(tab) == ["19", "1", "0"]
  expect rows(tab, "Stalls and bursts")
    == [priming_drop, "1:03:00|1|0.050 U|–|0|–|0.000 U|−0.050 U|"]
  expect tab.is_visible("1.000 U of 1.000 U")
}

test "a priming drop is a burst at its own time, though the first pulse comes" {
  tab = primed_tab(true)
  expect counts(tab) == ["20", "0", "0"] and rows(tab, "Stalls and bursts") == [priming_drop]
  expect rows(tab, "Pulses")[0] == "1:03:00|1|Seen|0.050 U|0.050 U|"
  tab.click(role(:tab, "Stalls and bursts"))
  tab.click("0:10:00")
  wait(1s)
  expect tab.texts(css(".pulses .size")) == ["+0.05"]
}

// The pan loses 0.4 mg/h, and the pump gives 1 U/h from 2:00 to 8:00. `extra` has the micrograms
// that are added to each weight, before it's rounded to `step`.
fn drying_tab(interval: Int, step: Int, extra: fn(Int) -> F64) -> BrowserTab {
  tab_with(
    csv_of("weight_ug,rate_u_h", time => {
      weight = F64(max(time - 7200, 0) / 180 * 499) - F64(time) / 9.0 + extra(time)
      "{(weight / F64(step)).round().to_int_clamped() * step},{if time < 7200 { 0 } else { 1 }}"
    }, interval: interval, hours: 8)
  )
}

fn check_evaporation(tab: BrowserTab) {
  rate = tab.texts(css(".summary .figure"))[4].cut(' ').0.to_float() else panic("it's a number")
  expect 0.36 <= rate <= 0.44
  expect 0.0 <= overall(tab) <= 1.5
}

test "a priming drop that takes five seconds to show is a burst, and not less evaporation" {
  set_time_limit(2m)
  tab = drying_tab(1, 100, time => F64(100 * (time - 3599).clamp(0, 5)))
  check_evaporation(tab)
  expect counts(tab) == ["120", "0", "0"]

  // The drop is measured between two readings that are each rounded to 0.01 U.
  expect rows(tab, "Stalls and bursts")
    == ["1:00:00|0|0.000 U|–|1|0.052 U|0.052 U|+0.052 U|Mark as a reset"]
}

test "nor does one among 70 µg of noise spoil the evaporation" {
  set_time_limit(2m)
  var rng = random.new(each(1, 2))
  noise = List.filled_by(2881, _ => 70.0 * rng.normal())
  check_evaporation(
    drying_tab(10, 10, time => noise[time / 10] + if time >= 3600 { 500.0 } else { 0.0 })
  )
}
