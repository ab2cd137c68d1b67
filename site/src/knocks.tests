// A knock on the bench moves the balance and lets it come back, which isn't delivery.
import test_tabs { BrowserTab, css }
import ./logs { DripLog, csv_of }
import ./page { counts, extremes, overall, rows, tab_with }

with test_tabs

const fall = "The weight fell by more than the reset threshold."
const knock = "A knock: the weight rose just before or after a fall that nobody marked."

// The steady log is out by `offset` from 1:00:50 until the time `back`.
fn knocked(offset: Int, back: Int) -> BrowserTab {
  DripLog { jumps: [(3650, offset), (back, -offset)] }.open()
}

test "one reading that's 5 mg out breaks the record on both sides, and isn't a burst" {
  is_high = each(true, false)
  tab = knocked(if is_high { 5000 } else { -5000 }, 3660)
  expect tab.texts(css(".summary dd"))[..2] == ["0.0%", "2.000 U of 2.000 U"]
  expect counts(tab) == ["40", "0", "0"] and rows(tab, "Stalls and bursts").is_empty()
  (up, down) = ("+5.000 mg|{knock}|", "−5.000 mg|{fall}|")
  expect rows(tab, "Resets and gaps") == [
    "1:00:40|1:00:50|{if is_high { up } else { down }}",
    "1:00:50|1:01:00|{if is_high { down } else { up }}",
  ]
}

test "a rise that's undone a minute later is a knock" {
  tab = knocked(5000, 3710)
  expect tab.texts(css(".close-up .band.break")) == ["knock", "reset"]
  expect rows(tab, "Stalls and bursts").is_empty()
  expect rows(tab, "Resets and gaps")
    == ["1:00:40|1:00:50|+5.000 mg|{knock}|", "1:01:40|1:01:50|−5.000 mg|{fall}|"]
}

test "a rise that lasts longer is a burst" {
  tab = knocked(5000, 3720)
  expect rows(tab, "Stalls and bursts")
    == ["1:00:50|0|0.000 U|–|1|0.501 U|0.501 U|+0.501 U|Mark as a reset"]
  expect rows(tab, "Resets and gaps") == ["1:01:50|1:02:00|−5.000 mg|{fall}|"]
}

test "a rise beside a marked reset is a burst" {
  tab = DripLog { jumps: [(3650, 5000)], tares: [3660] }.open()
  expect rows(tab, "Stalls and bursts")
    == ["1:00:50|0|0.000 U|–|1|0.501 U|0.501 U|+0.501 U|Mark as a reset"]
  expect rows(tab, "Resets and gaps") == ["1:00:50|1:01:00|−14.980 mg|The log marks a reset here.|"]
}

test "a knock that takes five seconds to settle is neither a shortfall nor a burst" {
  set_time_limit(2m)
  offsets = [5000, 2500, 1500, 700, 200]
  sign = each(1, -1)
  tab = tab_with(
    csv_of("weight_ug,rate_u_h", time => {
      "{time / 1800 * 499 + sign * (offsets.get(time - 40_000) else 0)},0.1"
    }, interval: 1, hours: 24)
  )

  expect overall(tab).abs() <= 0.5 and extremes(tab, "1 h") == ["0.0%", "0.0%"]
  expect tab.screen().contains("from 2 h up")
  expect counts(tab) == ["48", "0", "0"] and rows(tab, "Stalls and bursts").is_empty()
  expect rows(tab, "Resets and gaps").count(row => row.contains(knock)) == 1
}
