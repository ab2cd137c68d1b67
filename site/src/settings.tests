import test_tabs { BrowserTab, css, open_tab, role }

with test_tabs

fn steady_tab() -> BrowserTab {
  tab = open_tab("/")
  tab.click("Samples")
  tab.click("Steady pump")
  tab.click("Settings")
  tab
}

test "a typed evaporation is used until it's cleared" {
  tab = steady_tab()
  tab.type("Evaporation (mg/h)", "0.2")
  tab.click("Apply")
  expect tab.texts(css(".summary .figure")).last() == some("0.200 mg/h")
  expect tab.is_visible("as given in Settings")

  tab.click("Settings")
  tab.type("Evaporation (mg/h)", "")
  tab.click("Apply")
  expect tab.texts(css(".summary .figure")).last() == some("0.120 ± 0.001 mg/h")
}

test "the kind of pulse decides how many are commanded" {
  tab = steady_tab()
  tab.type("The pump's pulses have", "A varying size, at a fixed interval")
  tab.type("Pulse interval (s)", "600")
  tab.click("Apply")
  expect tab.is_visible("of 276 commanded")
}

test "settings that are refused, blank or canceled change nothing" {
  tab = steady_tab()
  tab.type("Pulse size (U)", "0.0001")
  tab.click("Apply")
  expect tab.has_text(role(:alert), "over 200,000 pulses")
  tab.type("Pulse size (U)", "")
  tab.click("Apply")
  tab.type("Pulse size (U)", "0.1")
  tab.click("Cancel")
  expect tab.is_visible("of 920 commanded")
  tab.click("Settings")
  expect tab.value("Pulse size (U)").to_float() == some(0.05)
}

test "the bolus speed and the settling time are kept only within their limits" {
  set_time_limit(2m)
  (field, usual, refused, allowed) = each(
    ("Bolus speed (U/min)", 1.5, ["0.09", "60.1"], ["0.1", "60"]),
    ("Settling time (s)", 120.0, ["9", "1801"], ["10", "1800"]),
  )
  tab = steady_tab()
  expect tab.value(field).to_float() == some(usual)
  for typed in refused {
    tab.type(field, typed)
    tab.click("Apply")
    expect tab.is_visible(css("dialog"))
  }

  for typed in allowed {
    tab.type(field, typed)
    tab.click("Apply")
    tab.click("Settings")
    expect tab.value(field).replace(",", "").to_float() == typed.to_float()
  }
}
