// Made-up logs for page tests, and ways to read back what the page says of them.
import test_tabs { BrowserTab, css, open_tab, role }
import ./jam { drop }

// Two hours of readings. `cells` gives what follows the time in each row.
pub fn csv_of(headings: Str, cells: fn(Int) -> Text, interval: Int = 10) -> Text {
  lines = List.filled_by(7200 / interval + 1, i => "{i * interval},{cells(i * interval)}\n")
  "time_s,{headings}\n{lines.join("")}"
}

// The micrograms that a flawless pump has given at 1 U/h.
pub fn steady(time: Int) -> Int { time / 180 * 499 }

pub fn tab_with(text: Str) -> BrowserTab {
  tab = open_tab("/")
  drop(tab, "log.csv", text)
  jam.analyze(tab)
  tab
}

// The pulses that were seen, missed and too small to resolve.
pub fn counts(tab: BrowserTab) -> List<Text> { tab.texts(css(".summary .figure"))[1..4] }

// The rows of one of the lists, with a bar between cells.
pub fn rows(tab: BrowserTab, list: Str) -> List<Text> {
  tab.click(role(:tab, list))
  (cells, width) = (tab.texts(css("tbody td")), tab.count(css("thead th")))

  // An empty list has one cell, which says so.
  if cells.size < width { [] } else { cells.chunks(width).list().map(row => row.join("|")) }
}
