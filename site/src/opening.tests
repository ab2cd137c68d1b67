import test_tabs { css, open_tab, role }
import ./jam { jam_csv, jam_tab }
import ./logs { DripLog, csv_of, steady }
import ./page { counts, drop_file, press_analyze }

with test_tabs

const weights_only = "time_min,weight_g\n0,1.000000\n1,1.009982\n2,1.019964\n3,1.029946\n"

test "a dropped file is analyzed" {
  tab = jam_tab()
  expect tab.texts(css(".summary hgroup > *"))
    == ["jam.csv", "A pump dripping onto a balance: 911 readings over 2 h 31 min"]

  // 39 pulses landed. 7,300 seconds were commanded, and the reset hid no pulse.
  expect tab.texts(css(".summary dd")) == [
    "−3.8%",
    "1.950 U of 2.028 U",
    "36",
    "of 40 commanded",
    "4",
    "in 1 stall",
    "0",
    "for noise or breaks",
    "0.360 ± 0.002 mg/h",
    "from 30 min at rest",
  ]
}

test "weights without rates need a rate to be typed" {
  tab = open_tab("/")
  tab.click("Open a recording")
  expect tab.is_disabled("Analyze")
  drop_file(tab, "w.csv", weights_only)
  press_analyze(tab)
  expect tab.is_visible("4 weights from w.csv")
  tab.type("Commanded rate (U/h)", "50")
  press_analyze(tab)
  expect tab.is_visible("3.000 U of 2.500 U")
    and tab.is_visible("not measured: give it in Settings")
}

test "the settings that are given with a file are the ones that are used" {
  tab = open_tab("/")
  drop_file(tab, "jam.csv", jam_csv())
  tab.type("The water stands for", "U-200")
  tab.type("Pulse size (U)", "0.1")
  tab.type("Reset threshold (mg)", "15")
  press_analyze(tab)

  // The reset of 14 mg is now under the threshold, so it takes 2.805 U from 39 drops of 0.1 U.
  expect tab.is_visible("1.095 U of 2.028 U") and tab.is_visible("of 20 commanded")
}

test "a file may have tabs in place of commas, and be opened as U-500" {
  tab = open_tab("/")
  drop_file(tab, "log.tsv", DripLog { rate: "5" }.csv().replace(",", "\t"))
  tab.type("The water stands for", "U-500")
  tab.type("Pulse size (U)", "0.25")
  press_analyze(tab)
  expect counts(tab) == ["40", "0", "0"]
  expect tab.texts(css(".summary dd"))[..2] == ["0.0%", "9.998 U of 10.000 U"]
}

test "rates may come first, in a file of their own" {
  tab = open_tab("/")
  drop_file(tab, "r.csv", "time_s,rate_u_h\n0,60\n120,0\n")
  expect tab.is_disabled("Analyze")
  drop_file(tab, "w.csv", weights_only)
  press_analyze(tab)
  expect tab.is_visible("3.000 U of 2.000 U")
}

test "one recording's rates aren't applied to the next one's weights" {
  tab = open_tab("/")
  drop_file(tab, "jam.csv", jam_csv())
  expect tab.texts(css(".source")) == ["911 weights from jam.csv", "911 rates from jam.csv"]
  drop_file(tab, "w.csv", weights_only)
  expect tab.texts(css(".source")) == ["4 weights from w.csv"]
}

test "a bad file is explained, and Cancel leaves the open recording alone" {
  tab = jam_tab()
  drop_file(tab, "bad.csv", "time_s,weight_mg\n0,0\n10,oops\n")
  expect tab.texts(role(:alert)) == [
    "bad.csv: Line 3: “oops” isn't a weight of at most 1 kg. Over a tenth of the weights are garbled: 1 of 2.",
  ]
  drop_file(tab, "idle.csv", "time_s,weight_mg,rate_u_h\n0,0,0\n10,0,0\n")
  press_analyze(tab)
  expect tab.texts(role(:alert))
    == ["The pump was never told to run while the balance was being read."]
  tab.click("Cancel")
  expect tab.texts(css(".summary h2")) == ["jam.csv"]
  tab.click("Open a recording")
  expect tab.count(css(".source")) == 0 and tab.count(role(:alert)) == 0
}

test "a week of readings, one a second, is analyzed" {
  set_time_limit(3m)
  var text = "time_s,weight_ug,rate_u_h\n0,0,1\n"
  for time in 1..=604_900 { text.add("{time},{time / 180 * 499 + time * 7919 % 11}\n") }
  tab = open_tab("/")
  drop_file(tab, "week.csv", text)
  press_analyze(tab)
  expect tab.texts(css(".summary .figure"))[..4] == ["0.0%", "3,360", "0", "0"]
}

test "the files and columns that won't be used are named before Analyze" {
  tab = open_tab("/")
  drop_file(tab, "a.csv", csv_of("weight_ug,rate_u_h", time => "{steady(time)},1"))
  expect tab.texts(css(".unused li")).is_empty()
  drop_file(tab, "b.csv", csv_of("weight_ug,rate_u_h,temp_c", time => "{steady(time)},1,21"))
  expect tab.texts(css(".unused li")) == [
    "The weights and rates in a.csv aren't used, since b.csv replaced them.",
    "The column “temp_c” in b.csv isn't used.",
  ]
  tab.click("Cancel")
  tab.click("Open a recording")
  expect tab.texts(css(".unused li")).is_empty()
}

test "a bad bolus is refused by its file and line" {
  set_time_limit(2m)
  tab = open_tab("/")
  for cell in ["-1", "50.001", "two"] {
    drop_file(tab, "bad.csv", "time_s,bolus_u\n0,1\n10,{cell}\n")
    expect tab.texts(role(:alert))
      == ["bad.csv: Line 3: “{cell}” isn't 0, or a bolus from 0.001 to 50 U."]
  }
}

test "boluses may be in a file of their own, which can be removed" {
  tab = open_tab("/")
  drop_file(tab, "b.csv", "time_s,bolus_u\n0,9\n")
  drop_file(tab, "w.csv", weights_only)
  tab.click("Remove the boluses")
  expect tab.texts(css(".source")) == ["4 weights from w.csv"]
  drop_file(tab, "c.csv", "time_s,bolus_u\n0,0.5\n60,0\n70,1\n")
  expect tab.texts(css(".source")) == ["4 weights from w.csv", "2 boluses from c.csv"]
  tab.type("Commanded rate (U/h)", "50")
  press_analyze(tab)
  expect tab.is_visible("3.000 U of 4.000 U")
}

test "Analyze stays in sight under the settings on a small screen" {
  tab = open_tab("/")
  tab.resize(1280, 640)
  drop_file(tab, "w.csv", weights_only)
  expect tab.bounding_box(css("dialog .primary")).y < 600.0
}
