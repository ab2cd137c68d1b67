import test_tabs { css }
import ./jam { jam_tab }
import ./page { values }

with test_tabs

test "the whole record shows the weights as logged, the rate, the stall and the reset" {
  tab = jam_tab()

  // 29 pulses had landed by the reset and 39 by the end, and 0.725 and 0.910 mg had evaporated.
  weights = values(tab, ".weights", "path.weight")
  expect weights[725].is_near(13.748, 0.05) and weights[910].is_near(4.554, 0.05)
  expect values(tab, ".rates", "path.rate").map(rate => rate.round()) == [0.0, 0.0, 0.0, 1.0, 1.0]

  // The record is 9,100 seconds long. The stall is from 3,780 to 4,320, and the reset after 7,250.
  expect tab.attribute(css(".overview .stall"), "style") == some("left: 41.538%; width: 5.935%;")
  expect tab.attribute(css(".overview .break"), "style") == some("left: 79.67%; width: 0.11%;")
}
