import test_tabs { BrowserTab, css, wait }
import ./jam { jam_tab }

with test_tabs

const close_up = ".close-up .surface"

// The close-up shows 0:52 to 1:23.
fn stall_tab() -> BrowserTab {
  tab = jam_tab()
  tab.click("Greatest shortfall in 12 min")
  wait(1s)
  tab
}

fn times(tab: BrowserTab) -> List<Text> { tab.texts(css(".pulses .rule-across")) }

fn aim(tab: BrowserTab, target: Str, share: F64) {
  tab.point_at(css(target), share * tab.bounding_box(css(target)).width, 40.0)
}

test "pointing describes the nearest pulse" {
  tab = stall_tab()
  aim(tab, close_up, 0.46)
  expect tab.texts(css(".probe p > *")) == ["Missed", "0.050 U due at 1:06:00", "0.000 U landed"]
  aim(tab, close_up, 0.73)
  expect tab.texts(css(".probe p > *"))
    == ["Seen", "0.050 U due at 1:15:00", "0.200 U landed", "Burst of 0.150 U extra"]
  tab.hover(css("h1"))
  expect not tab.is_visible(css(".probe"))
}

test "a drag moves the close-up, and choosing the same point again brings it back" {
  tab = stall_tab()
  aim(tab, close_up, 0.9)
  tab.pointer_down()
  aim(tab, close_up, 0.1)
  tab.pointer_up()
  aim(tab, close_up, 0.9)
  expect times(tab) == ["1:20", "1:30", "1:40"]
  expect tab.texts(css(".findings li"))
    == ["No missed pulses or bursts were found in this stretch."]
  tab.click("Greatest shortfall in 12 min")
  wait(1s)
  expect times(tab) == ["1:00", "1:10", "1:20"]
}

test "zooming stops at two minutes and at the whole record" {
  tab = stall_tab()
  for _ in 0..8 { tab.click("Zoom in") }
  expect times(tab) == ["1:07", "1:08"]
  tab.press_in(css(close_up), "0")
  tab.click("Zoom out")
  tab.press_in(css(close_up), "right")
  expect times(tab) == ["0:00", "0:30", "1:00", "1:30", "2:00", "2:30"]
  tab.click("Back to the window")
  wait(1s)
  expect times(tab) == ["1:00", "1:10", "1:20"]
}

test "a press on the whole record moves the close-up there, even during a glide" {
  tab = stall_tab()
  tab.click("Greatest shortfall in 2 h")
  tab.click("Greatest shortfall in 12 min")
  aim(tab, ".overview .surface", 0.8)
  tab.pointer_down()
  tab.pointer_up()
  aim(tab, ".overview .surface", 0.1)
  wait(1s)
  expect times(tab).has("2:00") and tab.texts(css(".close-up .break")) == ["reset"]
}

test "a finger that the browser takes for scrolling doesn't leave the close-up dragging" {
  tab = stall_tab()
  tab.finger_down(css(close_up), 100.0, 200.0)
  tab.finger_move(css(close_up), 100.0, 100.0)
  tab.finger_up()
  aim(tab, close_up, 0.9)
  expect times(tab) == ["1:00", "1:10", "1:20"]

  // A finger that was still thought to be down would turn this drag into a pinch.
  tab.pointer_down()
  aim(tab, close_up, 0.1)
  tab.pointer_up()
  expect times(tab) == ["1:20", "1:30", "1:40"]
}
