// Logs in which the balance printed something else in place of a weight.
import test_tabs { BrowserTab, css, open_tab, role }
import ./logs { csv_of, in_milligrams, steady }
import ./page { counts, download, drop_file, extremes, longest, press_analyze, rows }

with test_tabs

fn milligrams(time: Int) -> Text { in_milligrams(steady(time)) }

// The steady log. Each of `cells` is a time, and what's printed in place of its weight.
fn log_with(cells: [(Int, Str)]) -> Text {
  csv_of("weight_mg", time => {
    if cells.first_where(((at, _)) => at == time) is some((_, cell)) {
      cell
    } else {
      milligrams(time)
    }
  })
}

// The steady log, with "OL" in place of the weight at each of these times.
fn overloaded_at(times: [Int]) -> Text {
  csv_of("weight_mg", time => if times.has(time) { "OL" } else { milligrams(time) })
}

// The dialog is left open, with this log and a rate of 1 U/h.
fn choosing(text: Str) -> BrowserTab {
  tab = open_tab("/")
  drop_file(tab, "log.csv", text)
  drop_file(tab, "rates.csv", "time_s,rate_u_h\n0,1\n")
  tab
}

fn opened(text: Str) -> BrowserTab {
  tab = choosing(text)
  press_analyze(tab)
  tab
}

fn notices(tab: BrowserTab) -> List<Text> { tab.texts(css(".skipped")) }

// What's under the title, from the number of readings on.
fn extent(tab: BrowserTab) -> Text {
  tab.texts(css(".summary hgroup p"))[0].replace("A pump dripping onto a balance: ", "")
}

fn figures(tab: BrowserTab) -> List<Text> { tab.texts(css(".summary dd")) }

test "one garbled weight is skipped, and the page says so before Analyze and after" {
  tab = choosing(overloaded_at([1000]))
  expect notices(tab)
    == ["1 row of log.csv is skipped, since its weight is garbled. It's at line 102: “OL”."]
  press_analyze(tab)
  expect extent(tab) == "720 readings (1 row skipped) over 2 h"
  expect figures(tab)[..3] == ["0.0%", "2.000 U of 2.000 U", "40"]
  expect rows(tab, "Resets and gaps").is_empty() and longest(tab) == "2 h"
}

test "the count of skipped rows stays when a setting changes, and goes with the recording" {
  tab = opened(overloaded_at([1000]))
  tab.click("Settings")
  tab.type("Pulse size (U)", "0.1")
  tab.click("Apply")
  expect tab.is_visible("of 20 commanded")
  expect extent(tab) == "720 readings (1 row skipped) over 2 h"
  tab.click("Samples")
  tab.click("Steady pump")
  expect extent(tab) == "17,281 readings over 2 days"
}

test "the notice of skipped rows goes when the weights are replaced or removed" {
  tab = choosing(overloaded_at([1000]))
  tab.click("Remove the weights")
  expect notices(tab).is_empty()
  drop_file(tab, "log.csv", overloaded_at([1000]))
  expect notices(tab).size == 1
  drop_file(tab, "clean.csv", overloaded_at([]))
  expect not tab.has_text(css("dialog"), "skipped")
  press_analyze(tab)
  expect extent(tab) == "721 readings over 2 h"
}

test "a garbled weight makes no burst, and isn't in the downloaded recording" {
  tab = choosing(log_with([(3600, "-----"), (5000, "NaN"), (6000, "9.9E37")]))
  expect notices(tab) == [
    "3 rows of log.csv are skipped, since their weights are garbled. The first is at line 362: “-----”.",
  ]
  press_analyze(tab)
  expect extent(tab) == "718 readings (3 rows skipped) over 2 h"
  expect counts(tab) == ["40", "0", "0"] and rows(tab, "Stalls and bursts").is_empty()
  expect extremes(tab, "1 h")[0] == "−4.8%"
  funnel = download(tab, "The funnel, as CSV").1
  expect funnel.any(line => line.starts_with("60,shortfall,-4.7") and line.contains(",0,3590,"))

  summary = figures(tab)
  drop_file(tab, "again.csv", download(tab, "The recording, as CSV").1.join("\n"))
  expect notices(tab).is_empty()
  press_analyze(tab)
  expect extent(tab) == "718 readings over 2 h"
  expect figures(tab) == summary and download(tab, "The funnel, as CSV").1 == funnel
}

test "skipped rows make a gap only if they leave over a minute between two readings" {
  set_time_limit(2m)
  tab = opened(overloaded_at([1010, 1020, 1030, 1040, 1050]))
  expect counts(tab)[0] == "40" and longest(tab) == "2 h"
  expect rows(tab, "Resets and gaps").is_empty()

  longer = opened(overloaded_at([1010, 1020, 1030, 1040, 1050, 1060]))
  expect counts(longer)[0] == "40" and longest(longer) == "1 h 30 min"
  expect rows(longer, "Resets and gaps")
    == ["0:16:40|0:17:50|0.000 mg|Readings are missing, so a reset could have gone unseen.|"]
}

test "times count from the first weight that isn't garbled" {
  tab = opened(overloaded_at([0]))
  expect figures(tab)[..3] == ["+0.1%", "2.000 U of 1.997 U", "40"]
  expect longest(tab) == "1 h 45 min"
  expect rows(tab, "Pulses")[0] == "0:02:50|1|Seen|0.050 U|0.050 U|"
}

test "a tenth of the weights may be garbled, and no more" {
  times = List.filled_by(72, i => 50 + 100 * i)
  tab = opened(overloaded_at(times).cut_text("7200,").0)
  expect extent(tab) == "648 readings (72 rows skipped) over 1 h 59 min" and counts(tab)[0] == "39"

  drop_file(tab, "more.csv", overloaded_at(times + [7160]))
  expect tab.texts(role(:alert)) == [
    "more.csv: Line 7: “OL” isn't a weight of at most 1 kg. Over a tenth of the weights are garbled: 73 of 721.",
  ]
  expect tab.is_disabled("Analyze") and notices(tab).is_empty()
}

test "a column whose weights all have a unit after them is refused" {
  tab = open_tab("/")
  drop_file(tab, "log.csv", csv_of("weight_mg", time => "{milligrams(time)} mg"))
  expect tab.texts(role(:alert)) == [
    "log.csv: Line 2: “0.000 mg” isn't a weight of at most 1 kg. Over a tenth of the weights are garbled: 721 of 721.",
  ]
}

test "a blank weight isn't counted as skipped, and a bad time still refuses the file" {
  tab = opened(log_with([(1000, "OL"), (2000, "")]))
  expect extent(tab) == "719 readings (1 row skipped) over 2 h"
  drop_file(tab, "bad.csv", overloaded_at([1000]).replace("\n2000,", "\nsoon,"))
  expect tab.texts(role(:alert)) == ["bad.csv: Line 202: “soon” isn't a time."]
}
