// Reads a CSV file that has any of weights, commanded rates and boluses.
import csv
import time
import ../rules/clocks { clock_slack }
import ../rules/units { Dose, Micrograms, one_unit }
import ./columns { Meaning }

// These are far beyond any bench, and keep the arithmetic well within range.
const heaviest: Micrograms = 1_000_000_000
const fastest: Dose = 100 * one_unit
const slowest: Dose = one_unit / 1000
const latest_ms = 1_000_000_000_000_000

const most_boluses = 20_000

pub data Problem { message: Text }

pub type Clock = elapsed | dated

// A date with no zone is read as UTC, so it can only be compared with another that has none.
pub data Date { ms: Int, has_zone: Bool }

// A cell of weights is garbled if it isn't blank, and isn't a number within 1 kg of zero.
pub type Weight = known(Micrograms) | blank | garbled

// `ms` is the time on the file's own clock. A row whose weight is garbled keeps the rest, since the
// pump did as it was told whatever the balance printed.
pub data Row { ms: Int, weight: Weight, rate: Dose?, bolus: Dose? = none, is_reset: Bool }

pub fn Row.has_weight(self) -> Bool { @weight is :known(_) }
fn Row.is_garbled(self) -> Bool { @weight is :garbled }

// Where a garbled weight is. `quote` is the start of its text, in quotation marks.
pub data Garbled { line: Int, quote: Text }

// A column whose cells aren't read into the rows. `number` counts from 1, and `is_date` says that
// it's the one that `zero` comes from.
pub data Column { number: Int, heading: Text, is_date: Bool }

// `zero` is the date at which the file's clock reads 0, if its first row has a date to show that.
pub type Log {
  pub readonly name: Text,
  pub readonly clock: Clock,
  pub readonly zero: Date?,
  pub readonly rows: List<Row>,
  pub readonly unused: List<Column>,
  pub readonly first_garbled: Garbled?,
}
  // The rows are in order of time.
  claim every later in 0..@rows.size {
    every earlier in 0..later { @rows[earlier].ms <= @rows[later].ms }
  }
  // A garbled weight is never without a line for the page to name.
  claim (@first_garbled is not none) == @rows.any(row => row.is_garbled())
  // At most a tenth of the weights are garbled, which leaves nine good ones for each.
  claim 9 * @rows.count(row => row.is_garbled()) <= @rows.count(row => row.has_weight())

pub fn Log.weight_count(self) -> Int { @rows.count(row => row.has_weight()) }
pub fn Log.garbled_count(self) -> Int { @rows.count(row => row.is_garbled()) }
pub fn Log.rate_count(self) -> Int { @rows.count(row => row.rate is not none) }
pub fn Log.bolus_count(self) -> Int { @rows.count(row => row.bolus is not none) }

pub table Mismatch | message: Str {
  kinds            | "One file has dates and the other has elapsed times, so they can't be lined up."
  zones            | "One file's dates have a time zone and the other's don't, so they can't be lined up."
  starts           | "The files' dates show that their elapsed times don't start together. In both, remove the column that shouldn't be used."
}

// Why the two files' times can't be compared, if they show a reason.
pub fn Log.mismatch(self, other: Log) -> Mismatch? {
  claim (result is none)
    == (@clock == other.clock
      and (if @zero is some(a) and other.zero is some(b) {
        a.has_zone == b.has_zone and -60_000 <= a.ms - b.ms <= 60_000
      }))

  if @clock != other.clock { return :kinds }
  (own, others) = (try @zero, try other.zero)
  if own.has_zone != others.has_zone { return :zones }
  if (own.ms - others.ms).abs() > 1000 * clock_slack { :starts } else { none }
}

pub fn read(name: Str, text: Str) -> Log {
  read_rows(name, text) catch csv.ParseError(e) {
    fail Problem { message: "Line {e.line} isn't valid CSV: {e.kind.message()}." }
  }
}

fn read_rows(name: Str, text: Str) -> Log {
  separator = csv.guess_separator(text)
  repaired = csv.repair(text, separator)
  var reader = csv.reader(repaired, separator)
  if not reader.next() { fail Problem { message: "It's empty." } }
  var layout = Layout.of(reader.row, has_decimal_comma: separator == ';')
  unused = layout.unused(reader.row)

  var rows = List<Row>(), boluses = 0, first_garbled: Garbled? = none
  while reader.next() {
    if reader.row.all(cell => cell.is_blank()) { continue }
    if rows.is_empty() { layout.first_date = layout.date_in(reader.row) }
    row = layout.row(reader.row) catch e {
      fail Problem { message: "Line {reader.line}: {e.message}" }
    }

    if rows.last() is some(last) and row.ms < last.ms {
      fail Problem { message: "Line {reader.line}: the time goes backward." }
    }

    if row.bolus is not none { boluses += 1 }
    if boluses > most_boluses {
      fail Problem { message: "Line {reader.line}: there are over 20,000 boluses." }
    }

    if row.is_garbled() {
      cell = layout.weight_cell(reader.row)
      garbled = Garbled { line: reader.line, quote: quoted(cell.trim()) }

      // Two stray quotes make one cell of the rows between them, which would be lost uncounted.
      if cell.has(separator) and (cell.has('\n') or cell.has('\r')) {
        fail Problem { message: "{garbled.complaint()} Its quotes take in other rows." }
      }

      if first_garbled is none { first_garbled = garbled }
    }

    rows.push(row)
  }

  if first_garbled is some(first) { check_garbled(rows, first) }
  zero = layout.first_date.map(date => Date { ..date, ms: date.ms - rows[0].ms })
  log = Log { name, clock: layout.clock, zero, rows, unused, first_garbled }
  if log.weight_count() + log.rate_count() + boluses == 0 {
    wanted = if layout.meanings.has(:bolus) {
      "weights, rates or boluses"
    } else {
      "weights or rates"
    }

    fail Problem { message: "It has no {wanted} under its headings." }
  }

  log
}

// If over a tenth of the weights are garbled, the column is probably wrong.
fn check_garbled(rows: [Row], first: Garbled) {
  claim fails == (9 * rows.count(it => it.is_garbled()) > rows.count(it => it.has_weight()))

  garbled = rows.count(row => row.is_garbled())
  cells = garbled + rows.count(row => row.has_weight())
  if 10 * garbled > cells {
    share = "{garbled.with_commas()} of {cells.with_commas()}"
    fail Problem {
      message: "{first.complaint()} Over a tenth of the weights are garbled: {share}.",
    }
  }
}

fn Garbled.complaint(self) -> Text { "Line {@line}: {@quote} isn't a weight of at most 1 kg." }

data Layout {
  meanings: List<Meaning>,
  clock: Clock,
  has_decimal_comma: Bool,
  date_column: Int?,
  first_date: Date? = none,
}

fn Layout.of(headings: [Text], has_decimal_comma: Bool = false) -> Layout {
  var meanings = headings.map(heading => columns.meaning(heading))

  // A logger often writes the date beside the elapsed time, and only one of them is needed.
  clock: Clock = if meanings.any(it => it is :elapsed(_)) { :elapsed } else { :dated }
  date_column = meanings.find(:date)
  time_column = meanings.find_where(it => it is :elapsed(_)) else date_column else fail Problem {
    message: "It has no time column. Name one time_s, time_min, time_h or timestamp.",
  }

  for i in 0..meanings.size {
    if i != time_column and meanings[i] is :elapsed(_) | :date { meanings[i] = :ignored }
  }

  (weights, rates) = (meanings.count(it => it is :weight(_)), meanings.count(it => it == :rate))
  boluses = meanings.count(it => it == :bolus)
  if weights + rates + boluses == 0 {
    fail Problem {
      message: "It has no weight or rate column. Name them weight_g or weight_mg, and rate_u_h. Boluses go in bolus_u.",
    }
  }

  if weights > 1 or rates > 1 {
    fail Problem { message: "It has more than one column of weights or of rates." }
  }

  if boluses > 1 {
    fail Problem { message: "It has more than one column of boluses." }
  }

  Layout { meanings, clock, has_decimal_comma, date_column }
}

fn Layout.unused(self, headings: [Text]) -> List<Column> {
  var found = List<Column>()
  for i, meaning in @meanings {
    if meaning != :ignored { continue }
    found.push(Column {
      number: i + 1,
      heading: headings[i].trim(),
      is_date: @date_column == some(i),
    })
  }

  found
}

fn Layout.date_in(self, cells: [Text]) -> Date? {
  date_of((try cells.get(try @date_column)).trim())
}

fn Layout.weight_cell(self, cells: [Text]) -> Str {
  cells[@meanings.find_where(it => it is :weight(_)) else panic("there's a column of weights")]
}

fn Layout.row(self, cells: [Text]) -> Row {
  // A mark in any column counts, whatever the other cells say.
  claim if succeeds {
    result.is_reset == any i, meaning in @meanings { is_mark(meaning, cell_at(cells, i)) }
  }

  // No weight is made up: each is the number in its own cell, and is within 1 kg of zero.
  claim if succeeds and result.weight is :known(weight) {
    -1_000_000_000 <= weight <= 1_000_000_000 and any i, meaning in @meanings {
      meaning is :weight(factor) and @scaled(cell_at(cells, i), factor, heaviest) == some(weight)
    }
  }

  // A cell of weights that isn't blank gives a weight or is counted as garbled, and no other is.
  claim if succeeds {
    (result.weight is not :blank)
      == any i, meaning in @meanings { meaning is :weight(_) and not cell_at(cells, i).is_empty() }
  }

  // It's counted as garbled only if it isn't such a number.
  claim if succeeds and result.weight is :garbled {
    any i, meaning in @meanings {
      meaning is :weight(factor)
        and not cell_at(cells, i).is_empty()
        and @scaled(cell_at(cells, i), factor, heaviest) is none
    }
  }

  // This is what a decimal comma looks like in a file that's split at commas.
  if cells.size > @meanings.size and cells[@meanings.size..].any(cell => not cell.is_blank()) {
    fail Problem { message: "there are more cells than headings." }
  }

  var ms: Int? = none, weight = Weight.blank, rate: Dose? = none, bolus: Dose? = none
  var is_reset = false
  for i, meaning in @meanings {
    cell = cells.get(i)?.trim() else ""
    if cell.is_empty() { continue }
    is_reset = is_reset or is_mark(meaning, cell)
    match meaning {
      :elapsed(factor) => ms = @number(cell, factor, latest_ms, "a time")
      :date => ms = @date_ms(cell)
      :weight(factor) => weight = @weight(cell, factor)
      :rate => rate = @rate(cell)
      :bolus => bolus = @bolus(cell)
      :note | :reset_flag | :ignored => {}
    }
  }

  Row {
    ms: ms else fail Problem { message: "the time is missing." },
    weight,
    rate,
    bolus,
    is_reset,
  }
}

spec fn cell_at(cells: [Text], i: Int) -> Str { cells.get(i)?.trim() else "" }

fn is_mark(meaning: Meaning, cell: Str) -> Bool {
  match meaning {
    :note => ["reset", "tare", "zero"].any(word => cell.lower_ascii().contains(word))
    :reset_flag => not ["", "false", "no"].has(cell.lower_ascii())
      and cell.replace(",", ".").to_float() != some(0.0)
    else => false
  }
}

fn Layout.float(self, cell: Str) -> F64? {
  (if @has_decimal_comma { cell.replace(",", ".") } else { "{cell}" }).to_float()
}

fn Layout.scaled(self, cell: Str, factor: F64, limit: Int) -> Int? {
  number = try @float(cell)
  (number * factor).round().to_int(low: -limit, high: limit)
}

fn Layout.number(self, cell: Str, factor: F64, limit: Int, wanted: Str) -> Int {
  @scaled(cell, factor, limit) else fail unreadable(cell, wanted)
}

fn Layout.weight(self, cell: Str, factor: F64) -> Weight {
  if @scaled(cell, factor, heaviest) is some(weight) { :known(weight) } else { :garbled }
}

fn Layout.rate(self, cell: Str) -> Dose {
  wanted = "0, or a rate from 0.001 to 100 U/h"
  rate = @number(cell, F64(one_unit), fastest, wanted)
  if rate != 0 and rate < slowest { fail unreadable(cell, wanted) }
  rate
}

// The limits are tested before rounding, so that a tiny bolus isn't taken for none.
fn Layout.bolus(self, cell: Str) -> Dose? {
  wanted = "0, or a bolus from 0.001 to 50 U"
  amount = @float(cell) else fail unreadable(cell, wanted)
  if amount == 0.0 { return none }
  if not (0.001 <= amount <= 50.0) { fail unreadable(cell, wanted) }
  (amount * F64(one_unit)).round().to_int() else panic("it's within the limits")
}

fn Layout.date_ms(self, cell: Str) -> Int {
  date = date_of(cell) else fail unreadable(
    cell,
    "a date like 2027-01-09 14:30:00. For seconds, name the column time_s",
  )
  if @first_date is some(first) and first.has_zone != date.has_zone {
    fail Problem { message: "some dates have a time zone and others don't." }
  }

  date.ms
}

fn date_of(cell: Str) -> Date? {
  stamp = cell.replace(" ", "T")
  if time.parse(stamp) is some(moment) { return Date { ms: moment.ms(), has_zone: true } }
  Date { ms: (try time.parse("{stamp}Z")).ms(), has_zone: false }
}

fn unreadable(cell: Str, wanted: Str) -> Problem {
  Problem { message: "{quoted(cell)} isn't {wanted}." }
}

fn quoted(cell: Str) -> Text { "“{cell.first_bytes(40)}”" }
