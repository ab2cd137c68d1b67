// The stalls and bursts that the page lists.
import test_tabs { BrowserTab, css }
import ./logs { DripLog, csv_of }
import ./page { counts, rows, tab_with }
import ./rules/helpers { steady_drops }

with test_tabs

test "a burst repays only the latest stall, even if it's more than that one owes" {
  tab = DripLog { basal: steady_drops(missed: [3600, 4500]), extra: [4680, 4680] }.open()
  expect counts(tab) == ["38", "2", "0"] and tab.is_visible("in 2 stalls")
  expect rows(tab, "Stalls and bursts") == [
    "1:00:00|1|0.050 U|–|0|–|0.000 U|−0.050 U|",
    "1:15:00|1|0.050 U|3 min|1|0.100 U|0.100 U|+0.050 U|",
  ]
}

// There's a reading every 30 s and a pulse every 72 s. In a stall, pulses 51 to 75 don't come, and
// pulse 76 brings all 26.
fn sparse_tab(has_stall: Bool) -> BrowserTab {
  tab_with(
    csv_of("weight_ug,rate_u_h", time => {
      due = time / 72
      "{499 * if has_stall and 51 <= due <= 75 { 50 } else { due }},2.5"
    }, interval: 30)
  )
}

test "a burst is found in a slot with too few readings to resolve its pulse" {
  tab = sparse_tab(true)
  expect counts(tab) == ["30", "10", "60"]
  expect rows(tab, "Stalls and bursts").map(row => row.split('|').list()[4..7].join("|"))
    == ["1|1.250 U|1.250 U"]
}

test "too few readings don't make a burst by themselves" {
  tab = sparse_tab(false)
  expect counts(tab) == ["40", "0", "60"] and rows(tab, "Stalls and bursts").is_empty()
}

test "a stall owes the pulses that were too small to resolve too" {
  tab = sparse_tab(true)
  expect rows(tab, "Stalls and bursts")
    == ["1:01:12|25 (15 unresolved)|1.250 U|30 min 18 s|1|1.250 U|1.250 U|0.000 U|"]
  expect tab.texts(css(".findings li")) == [
    "1:01 25 pulses missed (15 unresolved), owing 1.250 U. After 30 min 18 s, 1 burst gave back 1.250 U (100%).",
  ]
  expect tab.texts(css(".close-up .band.stall")) == ["25 missed (15 unresolved)"]
  expect tab.texts(css(".summary dd"))[4..6] == ["10", "in 1 stall"]
}
