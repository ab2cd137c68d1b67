import test_tabs { BrowserTab, css, open_tab, role, wait }
import ../jam { jam_tab }
import ../page { drop_file, press_analyze }
import ../rules/helpers { dripped, pulse_weight }

with test_tabs

fn row(tab: BrowserTab, text: Str) -> Text {
  tab.texts(css("tbody td"))
      .chunks(tab.count(css("thead th")))
      .list()
      .first_where(cells => cells[0] == text)
      ?.join("|")
    else "no such row"
}

test "the stall is listed with its catch-up" {
  expect row(jam_tab(), "1:03:00") == "1:03:00|4|0.200 U|12 min|1|0.150 U|0.150 U|−0.050 U|"
}

// Each count is how many pulses' worth landed when one was due, at 1 U/h.
fn tab_of(counts: [Int]) -> BrowserTab {
  weights = dripped(counts.map(count => count * pulse_weight))
  lines = List.filled_by(weights.size, i => "{i * 10},{weights[i]},1")
  tab = open_tab("/")
  drop_file(tab, "drops.csv", "time_s,weight_ug,rate_u_h\n{lines.join("\n")}")
  press_analyze(tab)
  tab
}

test "a stall's bursts are added up, beside the largest" {
  tab = tab_of([1, 0, 0, 0, 0, 1, 2, 3, 1])
  expect row(tab, "0:06:00") == "0:06:00|4|0.200 U|15 min|2|0.100 U|0.150 U|−0.050 U|"
}

test "a second reset can be marked, and one unmarked, without losing the other" {
  tab = tab_of([1, 20, 1, 1, 1, 1, 20, 1])
  tab.click("Mark as a reset at 0:06:00")
  tab.click("Mark as a reset at 0:21:00")

  // Each hides the pulse that was due with it.
  expect tab.texts(css(".summary .figure"))[1..4] == ["6", "0", "2"]
  tab.click(role(:tab, "Resets and gaps"))
  expect tab.texts(css("tbody .row-link")) == ["0:05:50", "0:20:50"]
  tab.click("Unmark 0:06:00")
  expect tab.texts(css("tbody .row-link")) == ["0:20:50"]
}

test "every pulse is listed, and its row leads to it" {
  tab = jam_tab()
  tab.click(role(:tab, "Pulses"))
  expect tab.has_text(css(".lists"), "of 40")
  expect row(tab, "1:00:00") == "1:00:00|10|Seen|0.050 U|0.050 U|"
  expect row(tab, "1:12:00") == "1:12:00|14|Missed|0.050 U|0.000 U|"
  expect row(tab, "1:15:00") == "1:15:00|15|Seen|0.050 U|0.200 U|Burst of 0.150 U extra"
  tab.click("0:36:00")
  wait(1s)
  expect tab.texts(css(".pulses .rule-across")) == ["0:30", "0:35", "0:40"]
  expect tab.has_text(css(".probe"), "due at 0:36:00")
}

test "pulses that are too small are listed with the reason" {
  set_time_limit(2m)
  tab = jam_tab()
  tab.click("Settings")
  tab.type("Pulse size (U)", "0.0002")
  tab.click("Apply")
  wait(1s)
  tab.click(role(:tab, "Pulses"))
  expect row(tab, "0:30:03")
    .ends_with("|Too small to resolve|0.0002 U|–|The balance could only resolve 0.0003 U")
}

test "each figure of the funnel is listed, and leads to its window" {
  tab = jam_tab()
  tab.click(role(:tab, "Windows"))
  cells = row(tab, "15 min").split('|').list().map(cell => "{cell}")
  expect (cells[1], cells[3]) == ("−80.0%", "+60.0%")
  expect row(tab, "12 min").starts_with("12 min|−100.0%|1:00:00|+75.0%|1:1")
  tab.click(css("td button", text: "−80.0%"))
  expect tab.texts(css(".stretch-card h2")) == ["Greatest shortfall in 15 min"]
}

test "the reset is listed" {
  tab = jam_tab()
  tab.click(role(:tab, "Resets and gaps"))
  expect row(tab, "2:00:50")
    == "2:00:50|2:01:00|−14.001 mg|The weight fell by more than the reset threshold.|"
}

test "a false burst can be marked as a reset, and unmarked" {
  tab = open_tab("/")
  lines =
    List.filled_by(100, i => "{i * 10},{F64(i / 18) * 0.499 + if i >= 50 { 30.0 } else { 0.0 }},1")
  drop_file(tab, "knock.csv", "time_s,weight_mg,rate_u_h\n{lines.join("\n")}")
  press_analyze(tab)
  tab.click("Mark as a reset at 0:08:20")
  expect tab.is_visible("No missed pulses or bursts were found.")

  // The mark outlasts a change of settings.
  tab.click("Settings")
  tab.click("Apply")
  tab.click(role(:tab, "Resets and gaps"))
  expect row(tab, "0:08:10") == "0:08:10|0:08:20|+30.000 mg|You marked a reset here.|Unmark"
  tab.click("Unmark 0:08:20")
  expect tab.is_visible("The record is unbroken.")
}

test "the pulses can be filtered by verdict, until another recording is opened" {
  tab = jam_tab()
  tab.click(role(:tab, "Pulses"))
  tab.click("Filter by Verdict")
  tab.click(role(:checkbox, "Missed"))
  tab.press("escape")
  expect tab.texts(css("tbody .row-link")) == ["1:03:00", "1:06:00", "1:09:00", "1:12:00"]
  tab.click("Samples")
  tab.click("Steady pump")
  expect tab.has_text(css(".lists"), "of 920")
}
