// The overall error of a pump at 0.1 U/h, some of whose pulses are hidden by tares or a gap.
import test_tabs { BrowserTab, css }
import ./logs { counts, csv_of, overall, tab_with }

with test_tabs

// The balance is tared `late` seconds after each hour but the last.
fn tared_tab(late: Int, drop: Int = 499) -> BrowserTab {
  tab_with(
    csv_of("weight_ug,rate_u_h,event", time => {
      hours = (time - late).floor_div(3600).clamp(0, 23)
      is_tare = hours > 0 and time == hours * 3600 + late
      "{drop * (time / 1800 - 2 * hours)},0.1,{if is_tare { "tare" } else { "" }}"
    }, hours: 24)
  )
}

test "a pulse that a tare hid counts neither against the pump nor for it" {
  set_time_limit(2m)
  tab = tared_tab(0)
  expect counts(tab) == ["25", "0", "23"]
  expect tab.texts(css(".summary dd"))[..2] == ["0.0%", "1.250 U of 1.250 U"]
}

test "one that lands just before a tare counts as usual" {
  set_time_limit(2m)
  expect tared_tab(10).texts(css(".summary dd"))[..2] == ["0.0%", "2.399 U of 2.400 U"]
}

test "a weak pump is still as short as its drops are" {
  set_time_limit(2m)
  expect overall(tared_tab(each(0, 10), drop: 300)) == -39.9
}

test "a gap takes out the pulse that it hid, and nothing if it hid none" {
  set_time_limit(2m)
  (from, to, doses) = each((7170, 7230, "0.350 U of 0.350 U"), (7400, 8800, "0.400 U of 0.400 U"))
  tab = tab_with(
    csv_of("weight_ug,rate_u_h", time => {
      "{if from <= time <= to { "" } else { "{time / 1800 * 499}" }},0.1"
    }, hours: 4)
  )

  expect tab.texts(css(".summary dd"))[..2] == ["0.0%", doses]
}
