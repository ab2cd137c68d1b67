// Logs in which the balance printed something else in place of a weight.
import test_tabs { BrowserTab, css, open_tab }
import ./jam { drop }
import ./logs { csv_of, longest, rows, steady }

with test_tabs

fn milligrams(time: Int) -> Text { (F64(steady(time)) / 1000.0).to_fixed(3) }

// The steady log, with "OL" in place of the weight at each of these times.
fn overloaded_at(times: [Int]) -> Text {
  csv_of("weight_mg", time => if times.has(time) { "OL" } else { milligrams(time) })
}

// The dialog is left open, with this log and a rate of 1 U/h.
fn choosing(text: Str) -> BrowserTab {
  tab = open_tab("/")
  drop(tab, "log.csv", text)
  drop(tab, "rates.csv", "time_s,rate_u_h\n0,1\n")
  tab
}

fn opened(text: Str) -> BrowserTab {
  tab = choosing(text)
  jam.analyze(tab)
  tab
}

fn notices(tab: BrowserTab) -> List<Text> { tab.texts(css(".skipped")) }

// What's under the title, from the number of readings on.
fn extent(tab: BrowserTab) -> Text {
  tab.texts(css(".summary hgroup p"))[0].replace("A pump dripping onto a balance: ", "")
}

fn figures(tab: BrowserTab) -> List<Text> { tab.texts(css(".summary dd")) }

test "one garbled weight is skipped, and the page says so before Analyze and after" {
  tab = choosing(overloaded_at([1000]))
  expect notices(tab)
    == ["1 row of log.csv is skipped, since its weight is garbled. It's at line 102: “OL”."]
  jam.analyze(tab)
  expect extent(tab) == "720 readings (1 row skipped) over 2 h"
  expect figures(tab)[..3] == ["0.0%", "2.000 U of 2.000 U", "40"]
  expect rows(tab, "Resets and gaps").is_empty() and longest(tab) == "2 h"
}

test "the number stays when a setting changes, and goes with the recording" {
  tab = opened(overloaded_at([1000]))
  tab.click("Settings")
  tab.type("Pulse size (U)", "0.1")
  tab.click("Apply")
  expect tab.is_visible("of 20 commanded")
  expect extent(tab) == "720 readings (1 row skipped) over 2 h"
  tab.click("Samples")
  tab.click("Steady pump")
  expect extent(tab) == "17,281 readings over 2 days"
}

test "the notice goes when the weights are replaced or removed" {
  tab = choosing(overloaded_at([1000]))
  tab.click("Remove the weights")
  expect notices(tab).is_empty()
  drop(tab, "log.csv", overloaded_at([1000]))
  expect notices(tab).size == 1
  drop(tab, "clean.csv", overloaded_at([]))
  expect not tab.has_text(css("dialog"), "skipped")
  jam.analyze(tab)
  expect extent(tab) == "721 readings over 2 h"
}
