import ../rules/units { one_unit }

// The recording in one file that has its weights, its rates and its boluses.
pub fn recording_in(text: Str) -> Recording {
  source = Frozen.of(log.read("log.csv", text))
  assemble(source, :logged(source), boluses: source)
}

fn assembled(weights: Str, rates: Str) -> Recording {
  assemble(log.read("weights.csv", weights), :logged(Frozen.of(log.read("rates.csv", rates))))
}

fn marked_times(recording: Recording) -> List<Seconds> {
  recording.weighings.readings.filter(reading => reading.is_marked).map(reading => reading.time)
}

test "two files are lined up by their clock, and time starts at the first weight" {
  recording = assembled("time_s,weight_mg\n600,0\n4200,1\n", "time_min,rate_u_h\n0,1\n40,3\n99,9\n")
  expect recording.weighings.readings.map(reading => reading.time) == [0, 3600]
  expect recording.schedule.commanded_by(3600) - recording.schedule.commanded_by(0) == 2 * one_unit
  expect recording.schedule.changes.size == 2
}

test "a reset isn't lost with a row that has no weight, or that shares a second" {
  text = "time_s,weight_mg,rate_u_h,event\n0,1,1\n5,,,tare\n10,1\n20,1\n20.2,1,,reset\n30,1\n40,1\n"
  expect marked_times(assembled(text, text)) == [10, 30]
}

test "a reset may be noted in the file of rates" {
  weights = "time_s,weight_mg\n0,1\n10,1\n20,1\n30,1\n40,1\n50,1\n"
  expect marked_times(assembled(weights, "time_s,rate_u_h,event\n0,1\n5,,tare\n30,,tare\n"))
    == [10, 30, 40]
}

test "files that can't be lined up are refused" {
  rates = "time_s,rate_u_h\n0,1\n"
  expect assembled("timestamp,weight_mg\n2027-01-09 10:00:00,1\n", rates) fails Problem { .. }
  expect assembled("time_h,weight_mg\n0,1\n1441,1\n", rates) fails Problem { .. }
  expect assembled(rates, rates) fails Problem { .. }
}

test "a reset in the file of rates counts even if that file has weights of its own" {
  weights = "time_s,weight_mg\n0,1\n10,1\n20,1\n"
  expect marked_times(assembled(weights, "time_s,rate_u_h,weight_mg,event\n0,1,7\n15,,,tare\n"))
    == [20]
}

test "local times aren't lined up with times that have a zone" {
  // The balance and the pump are both an hour ahead of UTC, but only the pump says so.
  weights = "timestamp,weight_mg\n2027-01-09 10:00:00,0\n2027-01-09 14:00:00,0\n"
  expect assembled(weights, "timestamp,rate_u_h\n2027-01-09T11:00:00+01:00,1\n") fails Problem {
    ..,
  }
}

test "two elapsed times aren't lined up if their dates show that they began apart" {
  weights = "timestamp,time_s,weight_mg\n2027-01-09 10:00:00,0,0\n2027-01-09 14:00:00,14400,0\n"
  expect assembled(weights, "timestamp,time_s,rate_u_h\n2027-01-09 11:00:00,0,1\n") fails Problem {
    ..,
  }
}

// The ways in which a logger that's an hour ahead of UTC may write the time.
type Style = elapsed | local | zoned | utc | own_start_and_local | own_start_and_utc

// `minute` and `began` are counted from 10:00 local time, and a plain elapsed time is too.
fn stamp(style: Style, minute: Int, began: Int) -> Text {
  local = "2027-01-09 {10 + minute / 60}:{(minute % 60).zero_pad(2)}:00"
  utc = "2027-01-09T{(9 + minute / 60).zero_pad(2)}:{(minute % 60).zero_pad(2)}:00Z"
  match style {
    :elapsed => "{minute},"
    :local => ",{local}"
    :zoned => ",{local}+01:00"
    :utc => ",{utc}"
    :own_start_and_local => "{minute - began},{local}"
    :own_start_and_utc => "{minute - began},{utc}"
  }
}

table headings(style: Style) -> Str {
  :elapsed                                   => "time_min,unused"
  :local or :zoned or :utc                   => "unused,timestamp"
  :own_start_and_local or :own_start_and_utc => "time_min,timestamp"
}

test "files are lined up rightly or refused, however each writes the time" (late: u8) {
  (balance, pump) = (each(Style.all), each(Style.all))

  // Nothing in a plain elapsed time can show that the other file counts from another start.
  began = if balance == :elapsed { 0 } else { 2 * Int(late) }
  weights = "{headings(balance)},weight_mg\n{stamp(balance, 0, 0)},0\n{stamp(balance, 700, 0)},0\n"
  rates = "{headings(pump)},rate_u_h\n{stamp(pump, 2 * Int(late), began)},1\n"
  recording = assembled(weights, rates) catch _ {
    expect balance != pump or began > 0 and balance is :own_start_and_local | :own_start_and_utc
    return
  }

  expect recording.schedule.start() == 120 * Int(late)
}

test "elapsed times are lined up if their dates agree to within a minute" {
  weights = "timestamp,time_s,weight_mg\n2027-01-09 10:00:00,0,0\n2027-01-09 14:00:00,14400,0\n"
  rates = "timestamp,time_s,rate_u_h\n2027-01-09 11:00:59,3600,1\n"
  expect assembled(weights, rates).schedule.start() == 3600
}

fn with_boluses(weights: Str, rates: Str, boluses: Str) -> Recording {
  logged = Frozen.of(log.read("rates.csv", rates))
  given = Frozen.of(log.read("boluses.csv", boluses))
  assemble(log.read("weights.csv", weights), :logged(logged), boluses: given)
}

const one_rate = "time_s,rate_u_h\n0,1\n"

test "boluses are lined up by their clock, up to the last weight and from 60 days before the first" {
  boluses = "time_min,bolus_u\n-86391,9\n-86390,1\n10,2\n10.005,3\n70,4\n70.01,9\n"
  expect with_boluses("time_s,weight_mg\n600,0\n4200,1\n", one_rate, boluses).boluses
      .map(it => (it.time, it.dose / one_unit))
    == [(-60 * day, 1), (0, 2), (0, 3), (3600, 4)]
}

test "a bolus isn't lost with a weight that shares a second" {
  text = "time_s,weight_mg,rate_u_h,bolus_u\n0,1,1\n10,1\n10.2,1,,2\n20,1\n"
  expect with_boluses(text, text, text).boluses == [Bolus { time: 10, dose: 2 * one_unit }]
}

test "resets may be noted in the files of rates and of boluses at once" {
  expect marked_times(
    with_boluses(
      "time_s,weight_mg\n0,1\n10,1\n20,1\n30,1\n40,1\n",
      "time_s,rate_u_h,event\n0,1\n35,,tare\n",
      "time_s,bolus_u,event\n0,1\n5,,tare\n",
    )
  ) == [10, 40]
}

test "boluses are refused if their clock differs from that of the weights or of the rates" {
  weights = "time_s,weight_mg\n0,1\n10,1\n"
  expect with_boluses(
    weights,
    one_rate,
    "timestamp,bolus_u\n2027-01-09 10:00:00,1\n",
  ) fails Problem { .. }
  expect with_boluses(
    weights,
    "timestamp,time_s,rate_u_h\n2027-01-09 10:00:00,0,1\n",
    "timestamp,time_s,bolus_u\n2027-01-09 10:01:01,0,1\n",
  ) fails Problem { .. }
}

table Printed | cell: Str | is_garbled: Bool {
  number      | "0.499"   | false
  blank       | " "       | false
  overload    | "OL"      | true
  too_heavy   | "9.9E37"  | true
}

// `wait` is in tenths of a second, so that some rows share a second.
data Line { wait: u8, printed: Printed, has_rate: Bool, has_bolus: Bool, has_mark: Bool }

// The lines are followed by this many good weights.
fn text_of(lines: [Line], good: Int) -> Text {
  var text = "time_ms,weight_mg,rate_u_h,bolus_u,reset\n", ms = 0
  for i, line in lines {
    ms += 100 * Int(line.wait)
    rate = if line.has_rate { "{i % 7}" } else { "" }
    text.add(
      "{ms},{line.printed.cell},{rate},{if line.has_bolus { 1 } else { 0 }},{line.has_mark}\n"
    )
  }

  for i in 1..=good { text.add("{ms + 1000 * i},{i}\n") }
  text
}

test "a log with garbled weights gives the same recording as with blanks, or has too many" (
  lines: List<Line>,
  spare: u8,
) {
  garbled = lines.count(it => it.printed.is_garbled)
  numbers = lines.count(it => it.printed == :number)

  // This puts many of the logs at the limit, or a weight to either side of it.
  good = max(9 * garbled - numbers + Int(spare % 4) - 1, 1)
  first_line = lines.find_where(it => it.printed.is_garbled).map(i => i + 2)
  source = Frozen.of(log.read("log.csv", text_of(lines, good))) catch e {
    expect F64(garbled) / F64(garbled + numbers + good) > 0.1
    expect first_line is some(line) and e.message.starts_with("Line {line}: ")
    return
  }

  expect F64(garbled) / F64(garbled + numbers + good) <= 0.1
  expect source.garbled_count() == garbled and source.first_garbled?.line == first_line
  blanked = lines.map(it => if it.printed.is_garbled { Line { ..it, printed: :blank } } else { it })
  clean = Frozen.of(log.read("log.csv", text_of(blanked, good)))
  expect assemble(source, :logged(source), boluses: source)
    == assemble(clean, :logged(clean), boluses: clean)
}
