// Each file is a name and its text.
fn unused_in(files: [(Str, Str)]) -> List<Text> {
  var picks = Picks()
  for (name, text) in files {
    picks.add(Frozen.of(log.read(name, text) catch e { panic("{e.message}") }))
  }

  picks.unused()
}

const both = "time_s,weight_mg,rate_u_h\n0,0,1\n"
const rates = "time_s,rate_u_h\n0,1\n"

test "a file that keeps its weights is said to have lost only its rates" {
  expect unused_in([("a.csv", both), ("r.csv", rates)])
    == ["The rates in a.csv aren't used, since r.csv replaced them."]
}

test "a file that's replaced is told from a later one of the same name" {
  expect unused_in([("a.csv", both), ("b.csv", both), ("a.csv", both)]) == [
    "The weights and rates in an earlier a.csv aren't used, since b.csv replaced them.",
    "The weights and rates in b.csv aren't used, since a.csv replaced them.",
  ]
}

test "a second time, an unknown unit and a blank heading are each named" {
  expect unused_in([("a.csv", ",time_s,time_min,weight_mg,Rate (U/24h),Remarks\n1,0,0,0,24,\n")])
    == [
      "Column 1 in a.csv has no heading, and isn't used.",
      "The column “time_min” in a.csv isn't used.",
      "The column “Rate (U/24h)” in a.csv isn't used.",
    ]
}

test "a date beside an elapsed time is used only to compare two files" {
  weights = ("w.csv", "timestamp,time_s,weight_mg\n2027-01-09 10:00:00,0,0\n")
  expect unused_in([weights, ("r.csv", rates)]) == ["The column “timestamp” in w.csv isn't used."]
  expect unused_in([weights, ("r.csv", "time,time_s,rate_u_h\n2027-01-09 10:00:00,0,1\n")]) == [
    "The column “timestamp” in w.csv isn't used, except to compare the clocks.",
    "The column “time” in r.csv isn't used, except to compare the clocks.",
  ]
}

test "boluses go with the weights that they came with, and otherwise stay until they're replaced" {
  all = "time_s,weight_mg,rate_u_h,bolus_u\n0,0,1,1\n"
  pump = "time_s,rate_u_h,bolus_u,battery\n0,1,1,9\n"
  expect unused_in([("a.csv", all), ("b.csv", both)])
    == ["The weights, rates and boluses in a.csv aren't used, since b.csv replaced them."]
  expect unused_in([("a.csv", all), ("p.csv", pump)]) == [
    "The rates and boluses in a.csv aren't used, since p.csv replaced them.",
    "The column “battery” in p.csv isn't used.",
  ]
  expect unused_in([("p.csv", pump), ("b.csv", both)]) == [
    "The rates in p.csv aren't used, since b.csv replaced them.",
    "The column “battery” in p.csv isn't used.",
  ]
}

// Each number's three bits say whether a file has weights, rates and boluses.
type Content = Int where 1 <= it <= 7
type Contents = List<Content> where it.size <= 8

fn holds(content: Content, part: Part) -> Bool { (content >> Int(part)) & 1 == 1 }

test "nothing in any files is left out without a word" (contents: Contents, has_extra: Bool) {
  var picks = Picks()
  for i, content in contents {
    parts = Part.all.filter(part => holds(content, part))
    headings = parts.map(part => ["weight_mg", "rate_u_h", "bolus_u"][Int(part)]).join(",")
    cells = parts.map(_ => "1").join(",")
    extra = if has_extra { ",extra{i}" } else { "" }
    picks.add(Frozen.of(log.read("f{i}.csv", "time_s,{headings}{extra}\n0,{cells}\n")))
  }

  // Each file's weights, rates and boluses are either used or said not to be, and never both.
  unused = picks.unused()
  for i, content in contents {
    name = "f{i}.csv"
    is_used = [picks.weights, picks.rates, picks.boluses].map(it => it?.name == some(name))
    about = unused.filter(it => it.contains(" in {name}"))
    for part in Part.all {
      expect about.any(it => it.contains(part.name))
        == (holds(content, part) and not is_used[Int(part)])
    }

    expect about.any(it => it.contains("“extra{i}”")) == (has_extra and is_used.has(true))
  }
}
