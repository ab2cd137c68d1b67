// The files that have been picked for a recording, and what in them won't be used.
import ./log { Column, Log }

// A file that lost its weights, its rates or both to a later one, which is named `by`. Since then,
// another file of its own name may have been picked.
data Replaced { name: Text, by: Text, weights: Bool, rates: Bool, has_namesake: Bool = false }

pub type Picks {
  pub readonly weights: Frozen<Log>? = none,
  pub readonly rates: Frozen<Log>? = none,
  replaced: List<Replaced> = [],
}

pub fn Picks.new() -> Picks { Picks {} }

// Files are never joined, so the latest weights and the latest rates are the ones that are used.
pub fn Picks.add(edit self, found: Frozen<Log>) {
  by = found.name
  if found.weight_count() > 0 {
    if @weights is some(earlier) {
      @replaced.push(Replaced { name: earlier.name, by, weights: true, rates: @are_together() })
    }

    @forget_weights()
    @weights = found
  }

  if found.rate_count() > 0 {
    if @rates is some(earlier) {
      @replaced.push(Replaced { name: earlier.name, by, weights: false, rates: true })
    }

    @rates = found
  }

  for edit earlier in @replaced {
    if earlier.name == by { earlier.has_namesake = true }
  }
}

// Rates that came with the weights go with them, or they'd be applied to another recording.
pub fn Picks.forget_weights(edit self) {
  if @are_together() { @rates = none }
  @weights = none
}

pub fn Picks.forget_rates(edit self) { @rates = none }

fn Picks.are_together(self) -> Bool { @rates is some(source) and source.weight_count() > 0 }

// A sentence for each file that was replaced, and for each column that's left out of the others.
pub fn Picks.unused(self) -> List<Text> {
  logs = [@weights, if @are_together() { none } else { @rates }].filter_map(it => it)
  are_dates_compared = logs.size == 2 and logs.all(it => it.zero is not none)
  @replaced.map(of_file)
    + logs.flat_map(it => it.unused.map(column => of_column(column, it.name, are_dates_compared)))
}

fn of_file(file: Replaced) -> Text {
  parts = if not file.rates {
    "weights"
  } else if file.weights {
    "weights and rates"
  } else {
    "rates"
  }

  name = if file.has_namesake { "an earlier {file.name}" } else { file.name }
  "The {parts} in {name} aren't used, since {file.by} replaced them."
}

fn of_column(column: Column, file: Str, are_dates_compared: Bool) -> Text {
  if column.heading.is_empty() {
    return "Column {column.number} in {file} has no heading, and isn't used."
  }

  exception = if column.is_date and are_dates_compared {
    ", except to compare the clocks"
  } else {
    ""
  }

  "The column “{column.heading}” in {file} isn't used{exception}."
}
