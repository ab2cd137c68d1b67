// Each file is a name and its text.
fn unused_in(files: [(Str, Str)]) -> List<Text> {
  var picks = Picks()
  for (name, text) in files {
    picks.add(Frozen.of(log.read(name, text) catch e { panic("{e.message}") }))
  }

  picks.unused()
}

const both = "time_s,weight_mg,rate_u_h\n0,0,1\n"
const rates = "time_s,rate_u_h\n0,1\n"

test "a file that keeps its weights is said to have lost only its rates" {
  expect unused_in([("a.csv", both), ("r.csv", rates)])
    == ["The rates in a.csv aren't used, since r.csv replaced them."]
}

test "a file that's replaced is told from a later one of the same name" {
  expect unused_in([("a.csv", both), ("b.csv", both), ("a.csv", both)]) == [
    "The weights and rates in an earlier a.csv aren't used, since b.csv replaced them.",
    "The weights and rates in b.csv aren't used, since a.csv replaced them.",
  ]
}

test "a second time, an unknown unit and a blank heading are each named" {
  expect unused_in([("a.csv", ",time_s,time_min,weight_mg,Rate (U/24h),Remarks\n1,0,0,0,24,\n")])
    == [
      "Column 1 in a.csv has no heading, and isn't used.",
      "The column “time_min” in a.csv isn't used.",
      "The column “Rate (U/24h)” in a.csv isn't used.",
    ]
}

test "a date beside an elapsed time is used only to compare two files" {
  weights = ("w.csv", "timestamp,time_s,weight_mg\n2027-01-09 10:00:00,0,0\n")
  expect unused_in([weights, ("r.csv", rates)]) == ["The column “timestamp” in w.csv isn't used."]
  expect unused_in([weights, ("r.csv", "time,time_s,rate_u_h\n2027-01-09 10:00:00,0,1\n")]) == [
    "The column “timestamp” in w.csv isn't used, except to compare the clocks.",
    "The column “time” in r.csv isn't used, except to compare the clocks.",
  ]
}

type Content = weights | rates | both
type Contents = List<Content> where it.size <= 8

test "nothing in any files is left out without a word" (contents: Contents, has_extra: Bool) {
  var picks = Picks()
  for i, content in contents {
    (headings, cells) = match content {
      :weights => ("weight_mg", "0")
      :rates => ("rate_u_h", "1")
      :both => ("weight_mg,rate_u_h", "0,1")
    }

    extra = if has_extra { ",extra{i}" } else { "" }
    picks.add(Frozen.of(log.read("f{i}.csv", "time_s,{headings}{extra}\n0,{cells}\n")))
  }

  // Each file's weights and rates are either used or said not to be, and never both.
  unused = picks.unused()
  for i, content in contents {
    name = "f{i}.csv"
    (has_weights, has_rates) = (picks.weights?.name == some(name), picks.rates?.name == some(name))
    about = unused.filter(it => it.contains(" in {name}"))
    expect about.any(it => it.contains("weights")) == (content != :rates and not has_weights)
    expect about.any(it => it.contains("rates")) == (content != :weights and not has_rates)
    expect about.any(it => it.contains("“extra{i}”")) == (has_extra and (has_weights or has_rates))
  }
}
