// A small recording for page tests, whose figures can be worked out by hand.
//
// The pump rests until 0:30 and then runs at 1 U/h, so pulse n of 0.05 U is due at 0:30 + 3n
// minutes. Pulses 11 to 14 (1:03 to 1:12) are missed, and pulse 15 (1:15) gives three of them back.
// The balance loses 0.36 mg/h, and is reset without a note at 2:01. Pulse 40 (2:30) is the last.
import test_tabs { BrowserTab, css, open_tab, wait }

pub fn jam_csv() -> Text {
  var text = "time_s,weight_mg,rate_u_h\n"
  for step in 0..=910 {
    due = max(step - 180, 0) / 18
    landed = if due <= 10 { due } else if due <= 14 { 10 } else { due - 1 }
    micrograms = landed * 4991 / 10 - step - if step >= 726 { 14_000 } else { 0 }
    text.add(
      "{step * 10},{(F64(micrograms) / 1000.0).to_fixed(3)},{if step < 180 { 0 } else { 1 }}\n"
    )
  }

  text
}

pub fn drop(tab: BrowserTab, name: Str, text: Str) {
  tab.add_file(name, "text/csv", text.bytes)
  tab.drop_files(css(if tab.is_visible(css("dialog")) { ".chooser" } else { ".summary" }), [name])
  wait(1s)
}

pub fn analyze(tab: BrowserTab) {
  tab.click("Analyze")
  wait(1s)
}

pub fn jam_tab() -> BrowserTab {
  tab = open_tab("/")
  drop(tab, "jam.csv", jam_csv())
  analyze(tab)
  tab
}

// The corners of a path, as percentages of its chart.
pub fn corners(tab: BrowserTab, selector: Str) -> List<(F64, F64)> {
  path = tab.attribute(css(selector), "d") else panic("a path has a shape")
  path.replace("M", " ").replace("h0", "").cut('V').0.words().list().map(corner => {
    (x, y) = corner.cut(',')
    (x.to_float() else panic("x is a number"), y?.to_float() else panic("y is a number"))
  })
}

// Reads a line's values off its chart, as a person would, by the first two labels on the left.
pub fn values(tab: BrowserTab, chart: Str, line: Str) -> List<F64> {
  frame = tab.bounding_box(css(chart))
  marks = tab.texts(css("{chart} .rule-up"))[..2].map(
    label => (
      label.replace("−", "-").to_float() else panic("a label is a number"),
      (tab.bounding_box(css("{chart} .rule-up", text: label)).y - frame.y) * 100.0 / frame.height,
    )
  )
  slope = (marks[1].0 - marks[0].0) / (marks[1].1 - marks[0].1)
  corners(tab, "{chart} {line}").map(((_, y)) => marks[0].0 + (y - marks[0].1) * slope)
}
