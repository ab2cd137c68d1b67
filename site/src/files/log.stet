// Reads a CSV file that has any of weights, commanded rates and boluses.
import csv
import time
import ../rules/clocks { clock_slack }
import ../rules/units { Dose, Micrograms, one_unit }
import ./columns { Meaning }

// These are far beyond any bench, and keep the arithmetic well within range.
const heaviest: Micrograms = 1_000_000_000
const fastest: Dose = 100 * one_unit
const slowest: Dose = one_unit / 1000
const latest_ms = 1_000_000_000_000_000

const most_boluses = 20_000

pub data Problem { message: Text }

pub type Clock = elapsed | dated

// A date with no zone is read as UTC, so it can only be compared with another that has none.
pub data Date { ms: Int, has_zone: Bool }

// A cell of weights is garbled if it isn't blank, and isn't a number within 1 kg of zero.
pub type Weight = known(Micrograms) | blank | garbled

// `ms` is the time on the file's own clock. A row whose weight is garbled keeps the rest, since the
// pump did as it was told whatever the balance printed.
pub data Row { ms: Int, weight: Weight, rate: Dose?, bolus: Dose? = none, is_reset: Bool }

pub fn Row.has_weight(self) -> Bool { @weight is :known(_) }
fn Row.is_garbled(self) -> Bool { @weight is :garbled }
fn Row.has_amount(self) -> Bool { @has_weight() or @rate is not none or @bolus is not none }

// Where a garbled weight is. `quote` is the start of its text, in quotation marks.
pub data Garbled { line: Int, quote: Text }

// A column whose cells aren't read into the rows. `number` counts from 1, and `is_date` says that
// it's the one that `zero` comes from.
pub data Column { number: Int, heading: Text, is_date: Bool }

// `zero` is the date at which the file's clock reads 0, if its first row has a date to show that.
pub type Log {
  pub readonly name: Text,
  pub readonly clock: Clock,
  pub readonly zero: Date?,
  pub readonly rows: List<Row>,
  pub readonly unused: List<Column>,
  pub readonly first_garbled: Garbled?,
}
  claim are_in_order(@rows)
  // A garbled weight is never without a line for the page to name.
  claim (@first_garbled is not none) == @rows.any(row => row.weight is :garbled)
  // At most a tenth of the weights are garbled, which leaves nine good ones for each.
  claim 9 * @rows.count(row => row.weight is :garbled)
    <= @rows.count(row => row.weight is :known(_))

spec fn are_in_order(rows: [Row]) -> Bool {
  every later in 0..rows.size {
    every earlier in 0..later { rows[earlier].ms <= rows[later].ms }
  }
}

pub fn Log.weight_count(self) -> Int { @rows.count(row => row.has_weight()) }
pub fn Log.garbled_count(self) -> Int { @rows.count(row => row.is_garbled()) }
pub fn Log.rate_count(self) -> Int { @rows.count(row => row.rate is not none) }
pub fn Log.bolus_count(self) -> Int { @rows.count(row => row.bolus is not none) }

pub table Mismatch | message: Str {
  kinds            | "One file has dates and the other has elapsed times, so they can't be lined up."
  zones            | "One file's dates have a time zone and the other's don't, so they can't be lined up."
  starts           | "The files' dates show that their elapsed times don't start together. In both, remove the column that shouldn't be used."
}

// Why the two files' times can't be compared, if they show a reason.
pub fn Log.mismatch(self, other: Log) -> Mismatch? {
  claim (result is none)
    == (@clock == other.clock
      and (if @zero is some(a) and other.zero is some(b) {
        a.has_zone == b.has_zone and -60_000 <= a.ms - b.ms <= 60_000
      }))

  if @clock != other.clock { return :kinds }
  (own, others) = (try @zero, try other.zero)
  if own.has_zone != others.has_zone { return :zones }
  if (own.ms - others.ms).abs() > 1000 * clock_slack { :starts } else { none }
}

pub fn read(name: Str, text: Str) -> Log {
  separator = csv.guess_separator(text)
  repaired = csv.repair(text, separator)
  var reader = csv.reader(repaired, separator)
  read_log(name, edit reader, separator) catch csv.ParseError(e) {
    fail Problem { message: "Line {e.line} isn't valid CSV: {e.kind.message()}." }
  }
}

fn read_log(name: Str, edit reader: csv.Reader, separator: csv.Separator) -> Log {
  if not reader.next() { fail Problem { message: "It's empty." } }
  layout = Layout.of(reader.row, separator)
  unused = layout.unused(reader.row)
  if not next_row(edit reader) { fail layout.nothing_to_read() }

  var body = Body { first_date: layout.date_in(reader.row) }
  loop {
    body.add(reader.row, reader.line, layout) catch e { fail e.at_line(reader.line) }
    if not next_row(edit reader) { break }
  }

  check_garbled(body)
  if not body.rows.any(row => row.has_amount()) { fail layout.nothing_to_read() }
  zero = body.zero()
  Body { rows, first_garbled, .. } = take body
  Log { name, clock: layout.clock, zero, rows, unused, first_garbled }
}

// Moves on to the next row that isn't blank, if there is one.
fn next_row(edit reader: csv.Reader) -> Bool {
  while reader.next() {
    if not reader.row.all(cell => cell.is_blank()) { return true }
  }

  false
}

// The rows that have been read from under the headings. `first_date` is the date in the first.
type Body {
  first_date: Date?,
  rows: List<Row> = [],
  bolus_count: Int = 0,
  first_garbled: Garbled? = none,
}
  claim are_in_order(@rows)
  claim (@first_garbled is not none) == @rows.any(row => row.weight is :garbled)

fn Body.add(edit self, cells: [Text], line: Int, layout: Layout) {
  row = layout.row(cells, @first_date)
  if @rows.last() is some(last) and row.ms < last.ms {
    fail Problem { message: "the time goes backward." }
  }

  if row.bolus is not none { @bolus_count += 1 }
  if @bolus_count > most_boluses { fail Problem { message: "there are over 20,000 boluses." } }
  if row.is_garbled() {
    cell = layout.weight_cell(cells)
    check_quotes(cell, layout.separator)
    if @first_garbled is none {
      @first_garbled = Garbled { line, quote: quoted(cell.trim()) }
    }
  }

  @rows.push(row)
}

// The date at which the file's clock reads 0.
fn Body.zero(self) -> Date? {
  date = try @first_date
  Date { ..date, ms: date.ms - (try @rows.first()).ms }
}

// Two stray quotes make one cell of the rows between them, which would be lost uncounted.
fn check_quotes(garbled: Str, separator: csv.Separator) {
  if garbled.has(separator) and (garbled.has('\n') or garbled.has('\r')) {
    fail not_a_weight(quoted(garbled.trim()), "Its quotes take in other rows.")
  }
}

// If over a tenth of the weights are garbled, the column is probably wrong.
fn check_garbled(body: Body) {
  claim fails
    == (9 * body.rows.count(it => it.weight is :garbled)
      > body.rows.count(it => it.weight is :known(_)))

  first = body.first_garbled else return
  garbled = body.rows.count(row => row.is_garbled())
  cells = garbled + body.rows.count(row => row.has_weight())
  if 10 * garbled > cells {
    share = "{garbled.with_commas()} of {cells.with_commas()}"
    fail not_a_weight(first.quote, "Over a tenth of the weights are garbled: {share}.")
      .at_line(first.line)
  }
}

// What the headings say of the cells below them.
data Layout { meanings: List<Meaning>, clock: Clock, separator: csv.Separator, date_column: Int? }

fn Layout.of(headings: [Text], separator: csv.Separator) -> Layout {
  var meanings = headings.map(heading => columns.meaning(heading))

  // A logger often writes the date beside the elapsed time, and only one of them is needed.
  clock: Clock = if meanings.any(it => it is :elapsed(_)) { :elapsed } else { :dated }
  date_column = meanings.find(:date)
  time_column = meanings.find_where(it => it is :elapsed(_)) else date_column else fail Problem {
    message: "It has no time column. Name one time_s, time_min, time_h or timestamp.",
  }

  for i in 0..meanings.size {
    if i != time_column and meanings[i] is :elapsed(_) | :date { meanings[i] = :ignored }
  }

  (weights, rates) = (meanings.count(it => it is :weight(_)), meanings.count(it => it == :rate))
  boluses = meanings.count(it => it == :bolus)
  if weights + rates + boluses == 0 {
    fail Problem {
      message: "It has no weight or rate column. Name them weight_g or weight_mg, and rate_u_h. Boluses go in bolus_u.",
    }
  }

  if weights > 1 or rates > 1 {
    fail Problem { message: "It has more than one column of weights or of rates." }
  }

  if boluses > 1 {
    fail Problem { message: "It has more than one column of boluses." }
  }

  Layout { meanings, clock, separator, date_column }
}

fn Layout.unused(self, headings: [Text]) -> List<Column> {
  var found = List<Column>()
  for i, meaning in @meanings {
    if meaning != :ignored { continue }
    found.push(Column {
      number: i + 1,
      heading: headings[i].trim(),
      is_date: @date_column == some(i),
    })
  }

  found
}

fn Layout.date_in(self, cells: [Text]) -> Date? {
  date_of((try cells.get(try @date_column)).trim())
}

fn Layout.weight_cell(self, cells: [Text]) -> Str {
  cells[@meanings.find_where(it => it is :weight(_)) else panic("there's a column of weights")]
}

fn Layout.row(self, cells: [Text], first_date: Date?) -> Row {
  // A mark in any column counts, whatever the other cells say.
  claim if succeeds {
    result.is_reset == any i, meaning in @meanings { is_mark(meaning, cell_at(cells, i)) }
  }

  // No weight is made up: each is the number in its own cell, and is within 1 kg of zero.
  claim if succeeds and result.weight is :known(weight) {
    -1_000_000_000 <= weight <= 1_000_000_000 and any i, meaning in @meanings {
      meaning is :weight(factor) and @scaled(cell_at(cells, i), factor, heaviest) == some(weight)
    }
  }

  // A cell of weights that isn't blank gives a weight or is counted as garbled, and no other is.
  claim if succeeds {
    (result.weight is not :blank)
      == any i, meaning in @meanings { meaning is :weight(_) and not cell_at(cells, i).is_empty() }
  }

  // It's counted as garbled only if it isn't such a number.
  claim if succeeds and result.weight is :garbled {
    any i, meaning in @meanings {
      meaning is :weight(factor)
        and not cell_at(cells, i).is_empty()
        and @scaled(cell_at(cells, i), factor, heaviest) is none
    }
  }

  // This is what a decimal comma looks like in a file that's split at commas.
  if cells.size > @meanings.size and cells[@meanings.size..].any(cell => not cell.is_blank()) {
    fail Problem { message: "there are more cells than headings." }
  }

  var ms: Int? = none, weight = Weight.blank, rate: Dose? = none, bolus: Dose? = none
  var is_reset = false
  for i, meaning in @meanings {
    cell = cells.get(i)?.trim() else ""
    if cell.is_empty() { continue }
    is_reset = is_reset or is_mark(meaning, cell)
    match meaning {
      :elapsed(factor) => ms = @number(cell, factor, latest_ms, "a time")
      :date => ms = date_ms(cell, first_date)
      :weight(factor) => weight = @weight(cell, factor)
      :rate => rate = @rate(cell)
      :bolus => bolus = @bolus(cell)
      :note | :reset_flag | :ignored => {}
    }
  }

  Row {
    ms: ms else fail Problem { message: "the time is missing." },
    weight,
    rate,
    bolus,
    is_reset,
  }
}

spec fn cell_at(cells: [Text], i: Int) -> Str { cells.get(i)?.trim() else "" }

fn is_mark(meaning: Meaning, cell: Str) -> Bool {
  match meaning {
    :note => ["reset", "tare", "zero"].any(word => cell.lower_ascii().contains(word))
    :reset_flag => not ["", "false", "no"].has(cell.lower_ascii())
      and cell.replace(",", ".").to_float() != some(0.0)
    else => false
  }
}

// A file that's split at semicolons may have decimal commas.
fn Layout.float(self, cell: Str) -> F64? {
  (if @separator == ';' { cell.replace(",", ".") } else { "{cell}" }).to_float()
}

fn Layout.scaled(self, cell: Str, factor: F64, limit: Int) -> Int? {
  number = try @float(cell)
  (number * factor).round().to_int(low: -limit, high: limit)
}

fn Layout.number(self, cell: Str, factor: F64, limit: Int, wanted: Str) -> Int {
  @scaled(cell, factor, limit) else fail unreadable(cell, wanted)
}

fn Layout.weight(self, cell: Str, factor: F64) -> Weight {
  if @scaled(cell, factor, heaviest) is some(weight) { :known(weight) } else { :garbled }
}

fn Layout.rate(self, cell: Str) -> Dose {
  wanted = "0, or a rate from 0.001 to 100 U/h"
  rate = @number(cell, F64(one_unit), fastest, wanted)
  if rate != 0 and rate < slowest { fail unreadable(cell, wanted) }
  rate
}

// The limits are tested before rounding, so that a tiny bolus isn't taken for none.
fn Layout.bolus(self, cell: Str) -> Dose? {
  wanted = "0, or a bolus from 0.001 to 50 U"
  amount = @float(cell) else fail unreadable(cell, wanted)
  if amount == 0.0 { return none }
  if not (0.001 <= amount <= 50.0) { fail unreadable(cell, wanted) }
  (amount * F64(one_unit)).round().to_int() else panic("it's within the limits")
}

fn date_ms(cell: Str, first_date: Date?) -> Int {
  date = date_of(cell) else fail unreadable(
    cell,
    "a date like 2027-01-09 14:30:00. For seconds, name the column time_s",
  )
  if first_date is some(first) and first.has_zone != date.has_zone {
    fail Problem { message: "some dates have a time zone and others don't." }
  }

  date.ms
}

fn date_of(cell: Str) -> Date? {
  stamp = cell.replace(" ", "T")
  if time.parse(stamp) is some(moment) { return Date { ms: moment.ms(), has_zone: true } }
  Date { ms: (try time.parse("{stamp}Z")).ms(), has_zone: false }
}

fn Problem.at_line(self, line: Int) -> Problem { Problem { message: "Line {line}: {@message}" } }

fn Layout.nothing_to_read(self) -> Problem {
  wanted = if @meanings.has(:bolus) { "weights, rates or boluses" } else { "weights or rates" }
  Problem { message: "It has no {wanted} under its headings." }
}

// `reason` says why the row can't just be skipped.
fn not_a_weight(quote: Str, reason: Str) -> Problem {
  Problem { message: "{quote} isn't a weight of at most 1 kg. {reason}" }
}

fn unreadable(cell: Str, wanted: Str) -> Problem {
  Problem { message: "{quoted(cell)} isn't {wanted}." }
}

fn quoted(cell: Str) -> Text { "“{cell.first_bytes(40)}”" }
