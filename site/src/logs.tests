// Made-up logs for page tests.
import test_tabs { BrowserTab }
import ./page { tab_with }
import ./rules/helpers { drops, pulse_weight, steady_drops }
import ./rules/units { Micrograms, Seconds }

// `cells` gives what follows the time in each row.
pub fn csv_of(headings: Str, cells: fn(Int) -> Text, interval: Int = 10, hours: Int = 2) -> Text {
  lines = List.filled_by(hours * 3600 / interval + 1, i => "{i * interval},{cells(i * interval)}\n")
  "time_s,{headings}\n{lines.join("")}"
}

// The micrograms that a flawless pump has given at 1 U/h.
pub fn steady(time: Int) -> Int { time / 180 * 499 }

// A log of drops and tares, with no noise or evaporation. With nothing changed it's the steady log,
// which is two hours of a flawless pump at 1 U/h. A reading includes what lands at its own time.
pub data DripLog {
  length: Seconds = 7200,
  interval: Seconds = 10,
  rate: Text = "1",
  // Each is a time, and the cell that's logged then.
  boluses: List<(Seconds, Text)> = [],
  // The times of the basal's drops, and of any others.
  basal: List<Seconds> = steady_drops(),
  extra: List<Seconds> = [],
  // The drops take these weights in turn.
  weights: List<Micrograms> = [pulse_weight],
  // Each is a time, and how far the weight jumps then with no mark.
  jumps: List<(Seconds, Micrograms)> = [],
  // The times of the rows that are marked as a tare and read 0, and of those that have no weight.
  tares: List<Seconds> = [],
  blanks: List<Seconds> = [],
  // The weight since the last tare is rounded to this.
  step: Micrograms = 1,
}

pub fn DripLog.csv(self) -> Text {
  landings = @basal + @extra
  weighted = List.filled_by(landings.size, i => (landings[i], @weights[i % @weights.size]))
  changes = (weighted + @jumps).sorted()
  var text = "time_s,weight_mg,rate_u_h,bolus_u,event\n", weight = 0, next = 0
  for time in 0..=@length by @interval {
    while changes.get(next) is some((at, change)) and at <= time {
      weight += change
      next += 1
    }

    if @tares.has(time) { weight = 0 }
    shown = (weight + @step / 2).floor_div(@step) * @step
    cell = if @blanks.has(time) { "" } else { in_milligrams(shown) }
    bolus = @boluses.first_where(((at, _)) => at == time)?.1 else ""
    text.add("{time},{cell},{@rate},{bolus},{if @tares.has(time) { "tare" } else { "" }}\n")
  }

  text
}

pub fn DripLog.open(self) -> BrowserTab { tab_with(@csv()) }

pub fn in_milligrams(weight: Micrograms) -> Text { (F64(weight) / 1000.0).to_fixed(3) }

// The steady log, with a bolus at 1:00:50 that brings `count` drops. There are 20 to a unit.
pub fn with_bolus(units: Str, count: Int) -> DripLog {
  DripLog { boluses: [(3650, units)], extra: drops(3650, 2, count) }
}
