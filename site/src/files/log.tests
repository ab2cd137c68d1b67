fn problem_with(text: Str) -> Text {
  _ = read("test.csv", text) catch e { return e.message }
  "none"
}

test "columns are found by name, in any unit, and a cell may be blank" {
  text =
    "Note,Mass (g),Humidity,time_min,Rate (U/h)\n,1.000250,40,0,0.025\n,,,,\nTared,-0.0001,41,0.5\n"
  expect read("a.csv", text).rows == [
    Row { ms: 0, weight: :known(1_000_250), rate: 25_000, is_reset: false },
    Row { ms: 30_000, weight: :known(-100), rate: none, is_reset: true },
  ]
}

test "a file may have dates, semicolons and decimal commas" {
  log = read(
    "a.csv",
    "timestamp;weight_mg;reset\r\n2027-01-09 23:59:55Z;0,5;0\r\n2027-01-10T01:00:05+01:00;1,25;1\r\n",
  )
  expect log.clock == :dated and log.rows[1].ms - log.rows[0].ms == 10_000
  expect log.rows.map(row => (row.weight, row.is_reset))
    == [(:known(500), false), (:known(1250), true)]
}

test "elapsed time is preferred to a date" {
  expect read("a.csv", "time,time_s,weight_mg\n14:30,7,1\n").rows[0].ms == 7000
}

test "a mistake is explained, with its line" {
  expect problem_with("") == "It's empty."
  expect problem_with("time_s,weight_mg\n") == "It has no weights or rates under its headings."
  expect problem_with("weight_mg\n1\n").starts_with("It has no time column.")
  expect problem_with("time_s,weight\n1,1\n").starts_with("It has no weight or rate column.")
  expect problem_with("time_s,weight_g,weight_mg\n1,1,1\n").starts_with("It has more than one")
  expect problem_with("time,weight_mg\n1,1\n").ends_with("For seconds, name the column time_s.")
  expect problem_with("time_s,weight_mg\n5,1\n4,1\n") == "Line 3: the time goes backward."
  expect problem_with("time,weight_mg\n2027-01-09 10:00:00,1\n2027-01-09 11:00:00Z,1\n")
    == "Line 3: some dates have a time zone and others don't."
  expect problem_with("time_s,weight_mg\n,1\n") == "Line 2: the time is missing."
  expect problem_with("time_s,weight_mg\n5,1,25\n") == "Line 2: there are more cells than headings."
  expect problem_with("time_s,weight_g\n5,OL\n")
    == "Line 2: “OL” isn't a weight of at most 1 kg. Over a tenth of the weights are garbled: 1 of 1."
  expect problem_with("time_s,weight_g\n5,1e300\n").starts_with("Line 2: “1e300” isn't a weight")
  expect problem_with("time_s,rate_u_h\n5,-1\n").starts_with("Line 2: “-1” isn't 0, or a rate")
  expect problem_with("time_s,rate_u_h\n5,0.0009\n").starts_with("Line 2: “0.0009” isn't 0, or")
  expect problem_with("time_s,rate_u_h\n5,100.1\n").starts_with("Line 2: “100.1” isn't 0, or")
  expect problem_with("time_s,rate_u_h\n5,0.001\n6,100\n7,0\n") == "none"
  expect problem_with("time_s,weight_g\n5,\"1\n").starts_with("Line 2 isn't valid CSV")
}

test "no text makes the reading of a file panic" (text: Text) {
  _ = problem_with(each("", "time_s,weight_g,rate_u_h\n1,", "timestamp;weight_mg\n") + text)
}

test is_mark {
  :note, "Balance RESET by JM" => true
  :note, "tared"               => true
  :note, "Re-zeroed"           => true
  :note, "door opened"         => false
  :reset_flag, "1"             => true
  :reset_flag, "x"             => true
  :reset_flag, "0"             => false
  :reset_flag, "False"         => false
  :reset_flag, "NO"            => false
  :reset_flag, ""              => false
  :ignored, "reset"            => false
}

test "a later cell doesn't undo a mark" {
  expect read("a.csv", "time_s,weight_mg,event,tare,note\n0,1,reset,0,fine\n").rows[0].is_reset
}

test "a column of resets that's written as 0.0 and 1.0 marks only the ones" {
  rows = read("a.csv", "time_s,weight_mg,reset\n0,0,0.0\n10,0,1.0\n20,0,0.0\n").rows
  expect rows.map(row => row.is_reset) == [false, true, false]
}

test "a number marks a reset unless it's zero, however it's written" (number: u8) {
  written = "{each("", "+", "-")}{number}{each("", ".0", ",000", "e0", ".00E+00")}"
  rows = read("a.csv", "time_s;weight_mg;tare\n0;0;{written}\n").rows
  expect rows[0].is_reset == (number != 0)
}

test "a tare is read from any column of events, notes, comments or remarks" {
  heading = "{each("event", "Note", "comment", "REMARK")}{each("", "s")}"
  log = read("a.csv", "time_s,weight_mg,{heading}\n0,0,fine\n10,0,tare\n")
  expect log.rows.map(row => row.is_reset) == [false, true] and log.unused.is_empty()
}

test "boluses are read beside anything or alone, and a blank or a zero is none" {
  (heading, cell) = each((";weight_mg", ";1"), (";rate_u_h", ";1"), ("", ""))
  lines = ["0,001", "", "0", "-0,00", "50"].map(bolus => "0;{bolus}{cell}\n")
  log = read("a.csv", "time_s;Bolus (U){heading}\n{lines.join("")}")
  expect log.rows.map(row => row.bolus) == [some(1000), none, none, none, some(50_000_000)]
  expect log.bolus_count() == 2 and log.unused.is_empty()
}

test "a bolus outside the limits is refused, however near it is to one that's allowed" {
  cell = each("-1", "50.001", "two", "0.0009", "0.0000001", "50.0000001", "NaN", "inf", "1e300")
  expect problem_with("time_s,bolus_u\n0,1\n5,{cell}\n")
    == "Line 3: “{cell}” isn't 0, or a bolus from 0.001 to 50 U."
}

test "a file may have one column of boluses, and 20,000 of them" {
  full = "time_s,bolus_u\n0,0\n{"1,1\n".repeat(20_000)}"
  expect problem_with(full) == "none"
  expect problem_with("{full}2,1\n") == "Line 20003: there are over 20,000 boluses."
  expect problem_with("time_s,bolus_u,bolus_u\n0,1,1\n")
    == "It has more than one column of boluses."
  expect problem_with("time_s,bolus_u\n0,0\n")
    == "It has no weights, rates or boluses under its headings."
}

// Enough good rows, from 100 s on, for three others to be garbled.
const good_rows = "100,1\n".repeat(27)

test "a garbled weight is skipped, however it's garbled" {
  cell = each("OL", "-----", "-", "NaN", "inf", "9.9E37", "1e999", "1 g", "1000.000001", "-1001")
  log = read("a.csv", "time_s,weight_g\r\n0,1\r\n\r\n5, {cell} \r\n6,ERR\r\n7, \r\n{good_rows}")
  expect log.weight_count() == 28 and log.garbled_count() == 2
  expect log.first_garbled == some(Garbled { line: 4, quote: "“{cell}”" })
}

test "a weight that rounds to 1 kg isn't garbled" {
  log = read("a.csv", "time_s;weight_g\n0;1000\n1;-1000,0000004\n")
  expect log.rows.map(row => row.weight) == [:known(1_000_000_000), :known(-1_000_000_000)]
  expect log.garbled_count() == 0 and log.first_garbled is none
}

const every_heading = "time_s,weight_mg,rate_u_h,bolus_u,event"

test "a skipped row keeps its rate, its bolus and its mark" {
  expect read("a.csv", "{every_heading}\n5,OL,1,2,tare\n{good_rows}").rows[0]
    == Row { ms: 5000, weight: :garbled, rate: 1_000_000, bolus: 2_000_000, is_reset: true }
}

test "any other fault in a skipped row refuses the file" {
  (row, problem) = each(
    ("soon,OL", "“soon” isn't a time."),
    (",OL", "the time is missing."),
    ("4,OL", "the time goes backward."),
    ("6,OL,-1", "“-1” isn't 0, or a rate from 0.001 to 100 U/h."),
    ("6,OL,,two", "“two” isn't 0, or a bolus from 0.001 to 50 U."),
    ("6,OL,,,,1", "there are more cells than headings."),
  )
  expect problem_with("{every_heading}\n5,1\n{row}\n{good_rows}") == "Line 3: {problem}"
}

test "a tenth of the weights may be garbled, and blank cells aren't counted" {
  start = "time_s,weight_mg\n{"0,\n".repeat(50)}1,OL\n2,--\n3,--\n"
  expect problem_with("{start}{good_rows}") == "none"
  expect problem_with("{start}{"100,1\n".repeat(26)}")
    == "Line 52: “OL” isn't a weight of at most 1 kg. Over a tenth of the weights are garbled: 3 of 29."
}

test "rows aren't lost between two stray quotes" {
  text = each(
    "time_s,weight_mg\n1,\"OL\n2,1\n3,OL\"\n{good_rows}",
    "time_s,weight_mg\n1,\"\n2,\"\n{good_rows}",
    "weight_mg,time_s\n\",1\n\",2\n{"1,100\n".repeat(27)}",
  )
  problem = problem_with(text.replace("\n", each("\n", "\r\n", "\r")))
  expect problem.starts_with("Line 2: ") and problem.ends_with("Its quotes take in other rows.")
}

test "a garbled weight may be quoted, with a line break or a separator of its own" {
  cell = each("OL\r\n", "ST,OL")
  expect read("a.csv", "time_s,weight_mg\n1,\"{cell}\"\n{good_rows}").garbled_count() == 1
}
