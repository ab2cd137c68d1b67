// A recording of boluses alone.
import test_tabs { BrowserTab, css, open_tab, role }
import ./logs { csv_of }
import ./page { download, drop_file, extremes, press_analyze, rows, tab_with }

with test_tabs

// Boluses of 1 U at 0:30, 1:00 and 1:30 bring 20, 18 and 21 drops, while 0.3 mg/h evaporates. The
// weights are rounded to `step` micrograms.
fn three_boluses(step: Int = 1) -> Text {
  boluses = [(1800, 20), (3600, 18), (5400, 21)]
  csv_of("weight_ug,bolus_u", time => {
    twelfths = 12 * 499 * boluses.sum(((at, count)) => ((time - at) / 2).clamp(0, count)) - time
    weight = (twelfths + 6 * step).floor_div(12 * step) * step
    "{weight},{if boluses.any(((at, _)) => at == time) { "1" } else { "" }}"
  })
}

test "boluses need no rate, and are measured with the evaporation between them" {
  tab = tab_with(three_boluses())
  expect tab.texts(css(".summary .figure")) == ["−1.7%", "0", "0", "0", "0.300 ± 0.002 mg/h"]
  expect rows(tab, "Boluses") == [
    "0:30:00|1|Seen|1.000 U|1.000 U|0.000 U|0.0%|",
    "1:00:00|1|Seen|1.000 U|0.900 U|−0.100 U|−10.0%|",
    "1:30:00|1|Seen|1.000 U|1.050 U|+0.050 U|+5.0%|",
  ]
  expect tab.texts(css(".lists .figure")) == ["3", "0", "0", "−1.7%", "−10.0%", "+5.0%"]
  expect rows(tab, "Pulses").is_empty() and rows(tab, "Stalls and bursts").is_empty()
  expect extremes(tab, "1 h")[0] == "−0.100 U"
}

test "with no basal the funnel is in units only, and the next recording's is in percent again" {
  tab = tab_with(three_boluses())
  expect not tab.is_visible("Percent") and not tab.has_text(css(".charts"), "%")
  expect download(tab, "The funnel, as CSV").1[0].contains(",error_units,")
  tab.click("Samples")
  tab.click("Steady pump")
  expect extremes(tab, "1 h")[0].ends_with("%")
}

test "with no basal a rough evaporation has its margin, but no warning" {
  tab = tab_with(three_boluses(step: 100))
  expect tab.has_text(css(".summary"), "± 0.200 mg/h") and tab.count(css(".summary .alert")) == 0
}

test "a rate that's mistyped isn't taken for no basal" {
  tab = open_tab("/")
  drop_file(tab, "log.csv", three_boluses())
  tab.type("Commanded rate (U/h)", "200")
  press_analyze(tab)
  expect tab.is_visible(css("dialog"))
  tab.type("Commanded rate (U/h)", "1")
  press_analyze(tab)
  expect tab.is_visible("of 40 commanded")
}
