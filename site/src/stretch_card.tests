import test_tabs { BrowserTab, css, open_tab, wait }
import ./jam { jam_tab }
import ./logs { DripLog }
import ./page { corners, counts, drop_file, press_analyze, values }

with test_tabs

fn choose(tab: BrowserTab, point: Str) {
  tab.click(point)
  wait(1s)
}

test "the worst shortfall links to the stall" {
  tab = jam_tab()
  choose(tab, "Greatest shortfall in 12 min")
  expect tab.texts(css(".stretch-card hgroup > *"))
    == ["Greatest shortfall in 12 min", "From 1:00:00 to 1:12:00 into the test"]
  expect tab.texts(css(".stretch-card dd"))
    == ["−100.0%", "−0.200 U", "0.000 U", "of 0.200 U", "4 missed", "0 seen, 0 too small"]
}

test "the worst excess links to the burst, on either scale" {
  tab = jam_tab()

  // Five pulses were due, and eight landed.
  choose(tab, "Greatest excess in 15 min")
  expect tab.texts(css(".stretch-card dd"))[..4] == ["+60.0%", "+0.150 U", "0.400 U", "of 0.250 U"]
  choose(tab, "Units")
  expect tab.texts(css(".stretch-card dd"))[..4] == ["+0.150 U", "+60.0%", "0.400 U", "of 0.250 U"]
}

test "no window reaches across the reset" {
  tab = jam_tab()
  choose(tab, "Greatest shortfall in 2 h")
  expect tab.texts(css(".stretch-card hgroup p")) == ["From 0:00:50 to 2:00:50 into the test"]
  expect not tab.is_visible("Greatest shortfall in 2 h 30 min")

  // This window includes the rest at the start, so its 0.064 U is a share of two hours at 1 U/h.
  expect tab.texts(css(".stretch-card dd"))[..2] == ["−3.2%", "−0.064 U"]
  expect tab.texts(css(".caveat"))
    == ["This takes in a stop, so its percentage is of the 2.000 U that the slowest rate gives."]
}

test "a recording that's too short for any window says so" {
  tab = open_tab("/")
  drop_file(tab, "short.csv", "time_s,weight_mg,rate_u_h\n0,0,1\n10,0,1\n")
  press_analyze(tab)
  expect tab.texts(css(".stretch-card h2")) == ["No complete window of 1 h"]
}

test "the stall and its catch-up are measured, though the burst came after the window" {
  tab = jam_tab()
  choose(tab, "Greatest shortfall in 12 min")
  expect tab.texts(css(".findings li"))
    == ["1:03 4 pulses missed, owing 0.200 U. After 12 min, 1 burst gave back 0.150 U (75%)."]
  expect tab.texts(css(".pulses .size")) == ["+0.15"]
  expect tab.texts(css(".pulses .stall")) == ["4 missed"]
}

test "the close-up draws the window, the stall and each pulse in its place" {
  tab = jam_tab()

  // The view is from 0:52 to 1:23, which is the window and the burst with 8 minutes on each side.
  choose(tab, "Greatest shortfall in 12 min")
  expect tab.texts(css(".pulses .rule-across")) == ["1:00", "1:10", "1:20"]
  expect minutes(corners(tab, ".heads.missed")) == [63, 66, 69, 72]
  expect minutes(corners(tab, ".heads.burst")) == [75]
  expect minutes(corners(tab, ".heads.seen")) == [54, 57, 60, 78, 81]
  expect tab.attribute(css(".close-up .window"), "style") == some("left: 25.806%; width: 38.71%;")

  // The delivered line is level through the stall, and the error is lowest just before the burst.
  level = corners(tab, "path.delivered").filter(((x, _)) => 25.8 < x < 74.0).map(((_, y)) => y)
  expect level.size == 90 and level.all(y => y == level[0])
  expect corners(tab, "path.error").max_by(((_, y)) => y)?.0 == some(73.656)
}

fn minutes(places: [(F64, F64)]) -> List<Int> {
  places.map(((x, _)) => (52.0 + x * 0.31).round().to_int_clamped())
}

test "an error that could be misread comes with a warning" {
  tab = jam_tab()
  choose(tab, "Greatest shortfall in 12 min")
  expect not tab.is_visible(css(".caveat"))
  choose(tab, "Greatest excess in 2 h")
  expect tab.texts(css(".caveat"))[0] == "Every window this long fell short, and this one least."
  tab.click("Samples")
  tab.click("Steady pump")
  choose(tab, "Greatest shortfall in 5 min")
  expect tab.texts(css(".caveat"))[0].starts_with("This is about one pulse or less.")
}

test "a pump that always runs over is told that its greatest shortfall is an excess" {
  tab = DripLog { weights: [599] }.open()
  expect counts(tab) == ["40", "0", "0"]
  expect tab.texts(css(".stretch-card h2")) == ["Greatest shortfall in 1 h"]
  expect tab.texts(css(".stretch-card dd"))[0] == "+20.0%"
  expect tab.texts(css(".caveat")) == ["Every window this long ran over, and this one least."]
}

test "the close-up's doses are counted from the start of the window" {
  tab = jam_tab()
  choose(tab, "Greatest shortfall in 12 min")

  // The first corner is at 0:52, and the one 72 readings after the window's start is at 1:12.
  (start, end) = (48, 120)
  for (line, at_end) in [("delivered", 0.0), ("commanded", 0.2), ("error", -0.2)] {
    doses = values(tab, if line == "error" { ".errors" } else { ".doses" }, "path.{line}")
    expect doses[start].is_near(0.0, 0.002) and doses[end].is_near(at_end, 0.002)
  }
}

test "a shortfall of over 100% is put down to the balance" {
  tab = open_tab("/")
  choose(tab, "Greatest shortfall in 2 min")
  expect tab.texts(css(".caveat"))[0].starts_with("The balance lost weight in this window")
}
