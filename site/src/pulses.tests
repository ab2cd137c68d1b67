// Why the page says that a pulse is too small to resolve.
import test_tabs
import ./logs { DripLog }
import ./page { counts, rows }

with test_tabs

test "a pulse whose drop a tare hid is too small to resolve, and the others are seen" {
  tab = DripLog { tares: [3600] }.open()
  expect counts(tab) == ["39", "0", "1"]
  expect rows(tab, "Pulses")[19]
    == "1:00:00|20|Too small to resolve|0.050 U|–|Hidden by a break or an end of the record"
}

test "no pulse is resolved with a reading only every two minutes" {
  tab = DripLog { interval: 120 }.open()
  expect counts(tab) == ["0", "0", "40"]
  expect rows(tab, "Pulses")[0]
    == "0:03:00|1|Too small to resolve|0.050 U|–|Too few readings between pulses"
}
