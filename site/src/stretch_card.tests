import test_tabs { BrowserTab, css, open_tab, wait }
import ./jam { drop, jam_tab }

with test_tabs

fn choose(tab: BrowserTab, point: Str) {
  tab.click(point)
  wait(1s)
}

test "the worst shortfall links to the stall" {
  tab = jam_tab()
  choose(tab, "Greatest shortfall in 12 min")
  expect tab.texts(css(".stretch-card hgroup > *"))
    == ["Greatest shortfall in 12 min", "From 1:00:00 to 1:12:00"]
  expect tab.texts(css(".stretch-card dd"))
    == ["−100.0%", "−0.200 U", "0.000 U", "of 0.200 U", "4 missed", "0 seen, 0 too small"]
}

test "the worst excess links to the burst, on either scale" {
  tab = jam_tab()

  // Five pulses were due, and eight landed.
  choose(tab, "Greatest excess in 15 min")
  expect tab.texts(css(".stretch-card dd"))[..4] == ["+60.0%", "+0.150 U", "0.400 U", "of 0.250 U"]
  choose(tab, "Units")
  expect tab.texts(css(".stretch-card dd"))[..4] == ["+0.150 U", "+60.0%", "0.400 U", "of 0.250 U"]
}

test "no window reaches across the reset" {
  tab = jam_tab()
  choose(tab, "Greatest shortfall in 2 h")
  expect tab.texts(css(".stretch-card hgroup p")) == ["From 0:00:50 to 2:00:50"]
  expect not tab.is_visible("Greatest shortfall in 2 h 30 min")

  // This window includes the rest at the start, so its 0.064 U is a share of two hours at 1 U/h.
  expect tab.texts(css(".stretch-card dd"))[..2] == ["−3.2%", "−0.064 U, on the slowest rate"]
}

test "a recording that's too short for any window says so" {
  tab = open_tab("/")
  drop(tab, "short.csv", "time_s,weight_mg,rate_u_h\n0,0,1\n10,0,1\n")
  jam.analyze(tab)
  expect tab.texts(css(".stretch-card h2")) == ["No complete window of 1 h"]
}
