// The example in README.md runs as it's shown there.
import test_tabs { css }
import ./page { counts, extremes, longest, tab_with }

with test_tabs

const readme: [u8] = embed "../../README.md"

test "the example in README.md gives the figures that are listed under it" {
  rest = readme.cut_bytes("```csv\n").1 else panic("README.md has an example")
  tab = tab_with(rest.cut_bytes("```").0.utf8_lossy(), name: "example.csv")
  expect tab.texts(css(".summary dd"))[..2] == ["0.0%", "0.250 U of 0.250 U"]
  expect counts(tab) == ["4", "1", "0"] and tab.is_visible("not measured: give it in Settings")
  expect extremes(tab, "3 min") == ["−100.0%", "+100.0%"] and longest(tab) == "15 min"
  expect tab.texts(css(".findings li"))
    == ["0:09 1 pulse missed, owing 0.050 U. After 3 min, 1 burst gave back 0.050 U (100%)."]
}
