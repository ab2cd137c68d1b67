// A small recording for page tests, whose figures can be worked out by hand.
//
// The pump rests until 0:30 and then runs at 1 U/h, so pulse n of 0.05 U is due at 0:30 + 3n
// minutes. Pulses 11 to 14 (1:03 to 1:12) are missed, and pulse 15 (1:15) gives three of them back.
// The balance loses 0.36 mg/h, and is reset without a note at 2:01. Pulse 40 (2:30) is the last.
import test_tabs { BrowserTab }
import ./page { tab_with }

pub fn jam_csv() -> Text {
  var text = "time_s,weight_mg,rate_u_h\n"
  for step in 0..=910 {
    due = max(step - 180, 0) / 18
    landed = if due <= 10 { due } else if due <= 14 { 10 } else { due - 1 }
    micrograms = landed * 4991 / 10 - step - if step >= 726 { 14_000 } else { 0 }
    text.add(
      "{step * 10},{(F64(micrograms) / 1000.0).to_fixed(3)},{if step < 180 { 0 } else { 1 }}\n"
    )
  }

  text
}

pub fn jam_tab() -> BrowserTab { tab_with(jam_csv(), name: "jam.csv") }
