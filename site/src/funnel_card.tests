import test_tabs { BrowserTab, css, open_tab }
import ./jam { jam_tab }
import ./page { drop_file, press_analyze }

with test_tabs

fn heading(tab: BrowserTab) -> Text { tab.texts(css(".stretch-card h2")).join("") }

test "the arrow keys walk along the funnel, and stop where its windows end" {
  tab = jam_tab()
  tab.press_in(css(".funnel"), "left")
  expect heading(tab) == "Greatest shortfall in 52 min"
  tab.press("up")
  for _ in 0..9 { tab.press("right") }
  expect heading(tab) == "Greatest excess in 2 h"
}

test "any length can be typed" {
  tab = jam_tab()

  // Nine pulses are due in 27 minutes, and at worst four of them are missed.
  tab.type("Window length in minutes", "27")
  tab.click("Show")
  expect tab.texts(css("[aria-pressed=true] + .dot")) == ["−44.4% in 27 min"]
  tab.type("Window length in minutes", "1")
  tab.click("Show")
  expect heading(tab) == "Greatest shortfall in 27 min"
  tab.type("Window length in minutes", "121")
  tab.click("Show")
  expect heading(tab) == "No complete window of 2 h 1 min"
}

test "the funnel says where it comes within the tolerance" {
  tab = jam_tab()

  // The stall is over a fifth of an hour's dose, and any longer window takes in the burst as well.
  tab.type("Tolerance in percent", "19")
  expect tab.texts(css(".target output")) == ["% at each plotted length from 1 h 15 min up"]
  tab.type("Tolerance in percent", "0.5")
  expect tab.texts(css(".target output")) == ["%: never settles"]
}

test "a point is drawn at its own length and error, and a click near it chooses it" {
  tab = jam_tab()
  tab.click("Greatest shortfall in 5 min")
  dot = tab.bounding_box(css("[aria-pressed=true] + .dot"))
  length = tab.bounding_box(css(".funnel .rule-across", text: "5 min"))
  error = tab.bounding_box(css(".funnel .rule-up", text: "−100%"))
  expect (dot.x + dot.width / 2.0).is_near(length.x, 1.0)
    and (dot.y + dot.height / 2.0).is_near(error.y, 1.0)

  plot = tab.bounding_box(css(".funnel"))
  tab.point_at(
    css(".funnel"),
    tab.bounding_box(css(".funnel .rule-across", text: "15 min")).x - plot.x + 3.0,
    30.0,
  )
  tab.pointer_down()
  tab.pointer_up()
  expect heading(tab) == "Greatest excess in 15 min"
}

test "each side's line goes through its own points" {
  tab = jam_tab()
  for side in Side.all {
    corners =
      tab.attribute(css(".edge.{side.name}"), "points")?.words().list().map(it => "{it}") else []
    expect corners.size == 23
    tab.click("{side.label} in 2 h")
    (x, y) = corners[22].cut(',')
    expect tab.attribute(css("[aria-pressed=true] + .dot"), "style")
      == some("left: {x}%; top: {y else ""}%;")
  }
}

// Twelve hours of a flawless pump at 0.1 U/h, which gives a pulse every 30 minutes.
fn slow_tab(minutes: Int = 720) -> BrowserTab {
  lines = List.filled_by(minutes + 1, i => "{i},{i / 30 * 499},0.1")
  tab = open_tab("/")
  drop_file(tab, "slow.csv", "time_min,weight_ug,rate_u_h\n{lines.join("\n")}")
  press_analyze(tab)
  tab
}

test "the tolerance vouches only for the lengths that are plotted" {
  tab = slow_tab()
  expect tab.texts(css(".target output")) == ["% at each plotted length from 2 h up"]

  // From 2 h up, those all hold a whole number of pulses. This one may hold five, for 4.17 due.
  tab.click("Greatest excess in 2 h")
  tab.type("Window length in minutes", "125")
  tab.click("Show")
  expect tab.texts(css("[aria-pressed=true] + .dot")) == ["+20.0% in 2 h 5 min"]
}

test "a recording with no complete window gets no verdict on the tolerance" {
  expect slow_tab(minutes: 1).texts(css(".target output")) == ["%: no window to judge"]
}
