// Ways for a test to open a log on the page, and to read back what the page says of it.
import test_tabs { BrowserTab, css, open_tab, role, wait }

pub fn drop_file(tab: BrowserTab, name: Str, text: Str) {
  tab.add_file(name, "text/csv", text.bytes)
  tab.drop_files(css(if tab.is_visible(css("dialog")) { ".chooser" } else { ".summary" }), [name])
  wait(1s)
}

pub fn press_analyze(tab: BrowserTab) {
  tab.click("Analyze")
  wait(1s)
}

pub fn tab_with(text: Str, name: Str = "log.csv") -> BrowserTab {
  tab = open_tab("/")
  drop_file(tab, name, text)
  press_analyze(tab)
  tab
}

// The pulses that were seen, missed and too small to resolve.
pub fn counts(tab: BrowserTab) -> List<Text> { tab.texts(css(".summary .figure"))[1..4] }

// The overall error, in percent.
pub fn overall(tab: BrowserTab) -> F64 {
  figure = tab.texts(css(".summary .figure"))[0].replace("−", "-").replace("%", "")
  figure.to_float() else panic("“{figure}” is a number")
}

// The rows of one of the lists, with a bar between cells.
pub fn rows(tab: BrowserTab, list: Str) -> List<Text> {
  tab.click(role(:tab, list))
  (cells, width) = (tab.texts(css("tbody td")), tab.count(css("thead th")))

  // An empty list has one cell, which says so.
  if cells.size < width { [] } else { cells.chunks(width).list().map(row => row.join("|")) }
}

// The greatest shortfall and excess at this length.
pub fn extremes(tab: BrowserTab, length: Str) -> List<Text> {
  ["shortfall", "excess"].map(side => {
    tab.attribute(css("[aria-label='Greatest {side} in {length}']"), "aria-description") else "none"
  })
}

// The longest window that's plotted.
pub fn longest(tab: BrowserTab) -> Text {
  row = rows(tab, "Windows").last_where(it => not it.contains("No complete window"))
    else return "none"
  row.cut('|').0
}

// The name and the lines of the file that this item of the menu gives.
pub fn download(tab: BrowserTab, item: Str) -> (Text, List<Text>) {
  tab.click("Download")
  tab.click(item)
  wait(2s)
  file = tab.downloads().last() else panic("nothing was downloaded")
  (file.name, file.text().lines().map(line => "{line}"))
}

// The corners of a path, as percentages of its chart.
pub fn corners(tab: BrowserTab, selector: Str) -> List<(F64, F64)> {
  path = tab.attribute(css(selector), "d") else panic("a path has a shape")
  path.replace("M", " ").replace("h0", "").cut('V').0.words().list().map(corner => {
    (x, y) = corner.cut(',')
    (x.to_float() else panic("x is a number"), y?.to_float() else panic("y is a number"))
  })
}

// Reads a line's values off its chart, as a person would, by the first two labels on the left.
pub fn values(tab: BrowserTab, chart: Str, line: Str) -> List<F64> {
  frame = tab.bounding_box(css(chart))
  marks = tab.texts(css("{chart} .rule-up"))[..2].map(
    label => (
      label.replace("−", "-").to_float() else panic("a label is a number"),
      (tab.bounding_box(css("{chart} .rule-up", text: label)).y - frame.y) * 100.0 / frame.height,
    )
  )
  slope = (marks[1].0 - marks[0].0) / (marks[1].1 - marks[0].1)
  corners(tab, "{chart} {line}").map(((_, y)) => marks[0].0 + (y - marks[0].1) * slope)
}
