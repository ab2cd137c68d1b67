// The switch that leaves the boluses' spans out of the funnel.
import test_tabs { BrowserTab, css, role }
import ./logs { with_bolus }
import ./page { download, drop_file, extremes, longest, press_analyze }

with test_tabs

// The bolus gives 1.5 U of 2.
fn short_tab() -> BrowserTab { with_bolus("2", 30).open() }

test "the funnel and its list follow Basal only, and the overall error doesn't" {
  tab = short_tab()
  expect not tab.is_checked("Basal only") and longest(tab) == "2 h"
  tab.click("Basal only")
  expect [extremes(tab, "30 min")[0], extremes(tab, "1 h")[0]] == ["0.0%", "0.0%"]
  expect longest(tab) == "1 h" and tab.is_visible("−12.5%")
  tab.click("Basal only")
  expect [extremes(tab, "30 min")[0], extremes(tab, "1 h")[0]] == ["−50.0%", "−16.7%"]
}

test "typed lengths and the funnel's file follow Basal only" {
  tab = short_tab()
  tab.click("Basal only")
  for (minutes, heading) in [
    ("33", "Greatest shortfall in 33 min"),
    ("61", "No complete window of 1 h 1 min"),
  ] {
    tab.type("Window length in minutes", minutes)
    tab.click("Show")
    expect tab.texts(css(".stretch-card h2")) == [heading]
    if minutes == "33" { expect extremes(tab, "33 min") == ["0.0%", "0.0%"] }
  }

  expect download(tab, "The funnel, as CSV").1.last()
    == some("60,shortfall,-0.0201,0,3600,1.000000,0.999799")
}

test "Basal only is off in each recording that's opened, and absent without boluses" {
  tab = short_tab()
  tab.click("Basal only")
  drop_file(tab, "next.csv", with_bolus("2", 40).csv())
  press_analyze(tab)
  expect not tab.is_checked("Basal only")
  drop_file(tab, "none.csv", with_bolus("0", 0).csv())
  press_analyze(tab)
  expect tab.count(role(:switch)) == 0
}
