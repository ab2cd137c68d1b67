import test_tabs { css, open_tab, wait }

with test_tabs

test "a click on the funnel chooses that length and side" {
  tab = open_tab("/")
  tab.click("Greatest shortfall in 15 min")

  // Nothing landed in this window, and the balance's noise adds a little more.
  expect tab.texts(css("[aria-pressed=true] + .dot")) == ["−101.1% in 15 min"]
}

test "another sample brings its own figures" {
  tab = open_tab("/")
  tab.click("Samples")
  tab.click("Steady pump")

  // It runs for 46 hours at 1 U/h, which is 920 pulses.
  expect tab.texts(css(".summary hgroup p"))
    == ["A pump dripping onto a balance: 17,281 readings over 2 days"]
  expect tab.texts(css(".summary .figure"))[1..] == ["920", "0", "0", "0.120 ± 0.001 mg/h"]
  expect tab.has_text(css(".summary"), "of 46.000 U")
}

test "the page fits a phone, where a tap on the funnel brings the stretch into sight" {
  tab = open_tab("/")
  tab.resize(360, 640)
  tab.click("Greatest excess in 8 h")
  wait(1s)
  expect not tab.overflows_horizontally(css("html"))
  expect 0.0 <= tab.bounding_box(css(".close-up")).y < 320.0
}

test "clicking and typing at random breaks nothing" {
  set_time_limit(3m)
  open_tab("/").run_random_steps(80)
}

test "the method is explained" {
  tab = open_tab("/")
  tab.click("How it works")
  expect tab.is_visible(css("h3", text: "Resets")) and tab.is_visible(css("h3", text: "Boluses"))
  tab.click("Close")
  expect not tab.is_visible(css("h3", text: "Resets"))
}
