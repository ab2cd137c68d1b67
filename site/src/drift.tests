// The pump's clock runs a little fast or slow against the balance's, over three days.
import test_tabs { BrowserTab, css }
import ./logs { csv_of }
import ./page { counts, download, rows, tab_with }

with test_tabs

// A drop lands at each multiple of `spacing`, which is in ten-thousandths of a second. Those from
// the 5,001st to the 5,005th may be held back until the next.
fn drifting_tab(rate: Str, spacing: Int, is_held: Bool = false) -> BrowserTab {
  tab_with(
    csv_of("weight_ug,rate_u_h", time => {
      due = time * 10_000 / spacing
      "{499 * if is_held and 5001 <= due <= 5005 { 5000 } else { due }},{rate}"
    }, hours: 72)
  )
}

test "a pump whose clock is 0.01% slow or fast has no missed pulse or burst" {
  set_time_limit(2m)
  (spacing, expected) = each((360_036, "7,199 0 1"), (359_964, "7,200 0 0"))
  tab = drifting_tab("5", spacing)
  expect counts(tab).join(" ") == expected and rows(tab, "Stalls and bursts").is_empty()
}

test "a pump whose clock is 0.1% slow has no missed pulse or burst, and the summary gives its drift" {
  set_time_limit(2m)
  tab = drifting_tab("0.8", 2_252_250)
  expect counts(tab) == ["1,150", "0", "2"] and rows(tab, "Stalls and bursts").is_empty()
  expect tab.texts(css(".summary .alert")) == [
    "The pump's clock seems 0.100% slow, which is 4 min 19 s by the end. The pulses and boluses were looked for with that in mind.",
  ]

  // The list keeps the times that were commanded.
  expect download(tab, "Every pulse, as CSV").1[1100].starts_with("247500,seen,")
}

test "a drifting pump's stall is still found, and so is the burst that repays it" {
  set_time_limit(2m)
  tab = drifting_tab("5", 360_036, is_held: true)
  expect counts(tab) == ["7,194", "5", "1"]
  found = rows(tab, "Stalls and bursts").map(row => row.split('|').list().map(cell => "{cell}"))
  expect found.map(cells => [cells[1], cells[2], cells[4], cells[6]])
    == [["5", "0.250 U", "1", "0.250 U"]]
}
