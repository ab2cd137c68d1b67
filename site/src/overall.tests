// The overall error of a pump at 0.1 U/h, some of whose pulses are hidden by tares or a gap.
import test_tabs { BrowserTab, css }
import ./logs { csv_of, dripping, tared_csv }
import ./page { counts, overall, tab_with }

with test_tabs

// The balance is tared `late` seconds after each hour but the last.
fn tared_tab(late: Int, drop: Int = 499) -> BrowserTab {
  tab_with(
    csv_of("weight_ug,rate_u_h,event", time => {
      hours = (time - late).floor_div(3600).clamp(0, 23)
      is_tare = hours > 0 and time == hours * 3600 + late
      "{drop * (time / 1800 - 2 * hours)},0.1,{if is_tare { "tare" } else { "" }}"
    }, hours: 24)
  )
}

test "a pulse that a tare hid counts neither against the pump nor for it" {
  set_time_limit(2m)
  tab = tared_tab(0)
  expect counts(tab) == ["25", "0", "23"]
  expect tab.texts(css(".summary dd"))[..2] == ["0.0%", "1.250 U of 1.250 U"]
}

test "one that lands just before a tare counts as usual" {
  set_time_limit(2m)
  expect tared_tab(10).texts(css(".summary dd"))[..2] == ["0.0%", "2.399 U of 2.400 U"]
}

test "a weak pump is still as short as its drops are" {
  set_time_limit(2m)
  expect overall(tared_tab(each(0, 10), drop: 300)) == -39.9
}

test "a gap takes out the pulse that it hid, and nothing if it hid none" {
  set_time_limit(2m)
  (from, to, doses) = each((7170, 7230, "0.350 U of 0.350 U"), (7400, 8800, "0.400 U of 0.400 U"))
  tab = tab_with(
    csv_of("weight_ug,rate_u_h", time => {
      "{if from <= time <= to { "" } else { "{time / 1800 * 499}" }},0.1"
    }, hours: 4)
  )

  expect tab.texts(css(".summary dd"))[..2] == ["0.0%", doses]
}

// The times that are `late` seconds after each hour but the last.
fn hourly(late: Int) -> List<Int> { List.filled_by(23, i => 3600 * (i + 1) + late) }

test "a tare 30 s after a drop changes nothing on a balance that's too coarse for a pulse" {
  set_time_limit(2m)
  (rate, spacing, drop, figures) = each(
    ("0.1", 1800, 499, "+0.2%, 2.404 U of 2.400 U"),
    ("1", 180, 499, "+0.2%, 24.043 U of 24.000 U"),
    ("1", 180, 300, "−39.9%, 14.426 U of 24.000 U"),
  )
  landings = dripping(0, spacing, 86_400 / spacing, drop: drop)
  tab = tab_with(tared_csv(landings, hourly(30), rate: rate, length: 86_400, step: 1000))
  expect tab.texts(css(".summary dd"))[..2].join(", ") == figures
}

test "a light drop just before a tare counts, as a heavy one does" {
  set_time_limit(2m)
  landings = List.filled_by(48, i => (1800 * (i + 1), [499, 400, 499, 598][i % 4]))
  tab = tab_with(tared_csv(landings, hourly(10), rate: "0.1", length: 86_400))
  expect counts(tab) == ["48", "0", "0"]
  expect tab.texts(css(".summary dd"))[..2] == ["0.0%", "2.400 U of 2.400 U"]
}
