// The files that have been picked for a recording, and what in them won't be used.
import ./log { Column, Log }

type Part = weights | rates | boluses

table count_in(source: Log, part: Part) -> Int {
  _ | :weights => source.weight_count()
  _ | :rates   => source.rate_count()
  _ | :boluses => source.bolus_count()
}

// A file that lost these parts to a later one, which is named `by`. Since then, another file of its
// own name may have been picked.
data Replaced { name: Text, by: Text, parts: List<Part>, has_namesake: Bool = false }

pub type Picks {
  pub readonly weights: Frozen<Log>? = none,
  pub readonly rates: Frozen<Log>? = none,
  pub readonly boluses: Frozen<Log>? = none,
  replaced: List<Replaced> = [],
}

pub fn Picks.new() -> Picks { Picks {} }

// Files are never joined, so the latest weights, rates and boluses are the ones that are used.
pub fn Picks.add(edit self, found: Frozen<Log>) {
  by = found.name
  brought = Part.all.filter(part => count_in(found, part) > 0)
  for earlier in @logs() {
    loses_all = brought.has(:weights) and has_weights(earlier)
    parts =
      Part.all.filter(part => @source(part) == some(earlier) and (loses_all or brought.has(part)))
    if not parts.is_empty() { @replaced.push(Replaced { name: earlier.name, by, parts }) }
  }

  if brought.has(:weights) {
    @forget_weights()
    @weights = found
  }

  if brought.has(:rates) { @rates = found }
  if brought.has(:boluses) { @boluses = found }
  for edit earlier in @replaced {
    if earlier.name == by { earlier.has_namesake = true }
  }
}

// Rates and boluses that came with the weights go with them, or they'd be applied to another
// recording.
pub fn Picks.forget_weights(edit self) {
  if has_weights(@rates) { @rates = none }
  if has_weights(@boluses) { @boluses = none }
  @weights = none
}

pub fn Picks.forget_rates(edit self) { @rates = none }
pub fn Picks.forget_boluses(edit self) { @boluses = none }

fn has_weights(picked: Frozen<Log>?) -> Bool {
  picked is some(source) and source.weight_count() > 0
}

table Picks.source(self, part: Part) -> Frozen<Log>? {
  _ | :weights => @weights
  _ | :rates   => @rates
  _ | :boluses => @boluses
}

// Each file that's in use, once.
fn Picks.logs(self) -> List<Frozen<Log>> {
  var logs = List<Frozen<Log>>()
  for part in Part.all {
    if @source(part) is some(source) and not logs.has(source) { logs.push(source) }
  }

  logs
}

// A sentence for each file that was replaced, and for each column that's left out of the others.
pub fn Picks.unused(self) -> List<Text> {
  logs = @logs()
  are_dates_compared = logs.count(it => it.zero is not none) >= 2
  @replaced.map(of_file) + logs.flat_map(it => {
    it.unused.map(column => of_column(column, it.name, are_dates_compared and it.zero is not none))
  })
}

fn of_file(file: Replaced) -> Text {
  names = file.parts.map(part => "{part.name}")
  parts = match names {
    [first, second, third] => "{first}, {second} and {third}"
    else => names.join(" and ")
  }

  name = if file.has_namesake { "an earlier {file.name}" } else { file.name }
  "The {parts} in {name} aren't used, since {file.by} replaced them."
}

fn of_column(column: Column, file: Str, are_dates_compared: Bool) -> Text {
  if column.heading.is_empty() {
    return "Column {column.number} in {file} has no heading, and isn't used."
  }

  exception = if column.is_date and are_dates_compared {
    ", except to compare the clocks"
  } else {
    ""
  }

  "The column “{column.heading}” in {file} isn't used{exception}."
}
