// The evaporation that the summary gives, with its margin and its warning.
import random
import test_tabs { BrowserTab, css }
import ./logs { csv_of }
import ./page { counts, overall, rows, tab_with }

with test_tabs

// A flawless pump rests until `start` and then gives 1 U/h, while 0.3 mg/h evaporates. The weights
// are rounded to `step` micrograms, with a tie going down.
fn drying_tab(step: Int, start: Int = 900) -> BrowserTab {
  tab_with(csv_of("weight_ug,rate_u_h", time => {
    twelfths = max(time - start, 0) / 180 * 499 * 12 - time
    "{(twelfths + 6 * step - 1).floor_div(12 * step) * step},{if time < start { 0 } else { 1 }}"
  }))
}

fn evaporation(tab: BrowserTab) -> Text { tab.texts(css(".summary .figure"))[4] }
fn warnings(tab: BrowserTab) -> List<Text> { tab.texts(css(".summary .alert")) }

test "a rough evaporation says so, until a rate is typed" {
  tab = drying_tab(100)
  expect evaporation(tab) == "0.533 ± 0.400 mg/h" and tab.is_visible("+2.8%")
  expect warnings(tab) == [
    "The evaporation may be out by 4% of the slowest rate. Let the pump rest for longer, or type a rate in Settings.",
  ]
  tab.click("Settings")
  tab.type("Evaporation (mg/h)", "0.3")
  tab.click("Apply")
  expect evaporation(tab) == "0.300 mg/h" and warnings(tab).is_empty()
}

test "a fine balance's evaporation has a margin, and no warning" {
  tab = drying_tab(1)
  expect evaporation(tab) == "0.300 ± 0.004 mg/h" and warnings(tab).is_empty()
}

fn number_in(text: Str) -> F64 { text.to_float() else panic("“{text}” is a number") }

test "a flawless pump isn't over 1% out for its evaporation without a warning" {
  set_time_limit(2m)
  tab = drying_tab(each(10, 50, 200), start: each(720, 3600))
  parts = evaporation(tab).words().list()
  error = (number_in(parts[0]) - 0.3).abs()

  // At 1 U/h, 1% is about 0.1 mg/h.
  expect error <= 0.1 or not warnings(tab).is_empty()
  expect parts[1] == "±" and error <= number_in(parts[2])
}

// The pan loses 0.4 mg/h, and the pump gives 1 U/h from 2:00 to 8:00. `extra` has the micrograms
// that are added to each weight, before it's rounded to `step`.
fn long_rest_tab(interval: Int, step: Int, extra: fn(Int) -> F64) -> BrowserTab {
  tab_with(
    csv_of("weight_ug,rate_u_h", time => {
      weight = F64(max(time - 7200, 0) / 180 * 499) - F64(time) / 9.0 + extra(time)
      "{(weight / F64(step)).round().to_int_clamped() * step},{if time < 7200 { 0 } else { 1 }}"
    }, interval: interval, hours: 8)
  )
}

fn check_evaporation(tab: BrowserTab) {
  rate = number_in(evaporation(tab).cut(' ').0)
  expect 0.36 <= rate <= 0.44
  expect 0.0 <= overall(tab) <= 1.5
}

test "a priming drop that takes five seconds to show is a burst, and not less evaporation" {
  set_time_limit(2m)
  tab = long_rest_tab(1, 100, time => F64(100 * (time - 3599).clamp(0, 5)))
  check_evaporation(tab)
  expect counts(tab) == ["120", "0", "0"]

  // The drop is measured between two readings that are each rounded to 0.01 U.
  expect rows(tab, "Stalls and bursts")
    == ["1:00:00|0|0.000 U|–|1|0.052 U|0.052 U|+0.052 U|Mark as a reset"]
}

test "a priming drop among 70 µg of noise doesn't spoil the evaporation" {
  set_time_limit(2m)
  var rng = random.new(each(1, 2))
  noise = List.filled_by(2881, _ => 70.0 * rng.normal())
  check_evaporation(
    long_rest_tab(10, 10, time => noise[time / 10] + if time >= 3600 { 500.0 } else { 0.0 })
  )
}
