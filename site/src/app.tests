import test_tabs { css, open_tab }

with test_tabs

test "a click on the funnel chooses that length and side" {
  tab = open_tab("/")
  tab.click("Greatest shortfall in 15 min")

  // Nothing landed in this window, and the balance's noise adds a little more.
  expect tab.texts(css("[aria-pressed=true] + .dot")) == ["−101.1% in 15 min"]
}
