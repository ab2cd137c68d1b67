// The simulated recordings that the page offers. None comes from a real pump.
import ../rules/units { Dose, Seconds, day, hour, minute }
import ./bench { Bench, Meal }

pub table Sample | title: Str          | summary: Str {
  sticky         | "Sticky plunger"    | "Three days in which the drive jams, lets go, and once swallows a bubble."
  steady         | "Steady pump"       | "Two days at 1 U/h with nothing wrong, for comparison."
  faint          | "Faint night rates" | "A pulse every five minutes, and some too faint for the balance."
  meals          | "Meal boluses"      | "Two days with ten boluses, of which one is short and one never comes."
}

pub table bench_for(sample: Sample) -> Bench {
  :sticky => sticky_bench()
  :steady => steady_bench()
  :faint  => faint_bench()
  :meals  => meals_bench()
}

fn at(hours: Int, minutes: Int = 0) -> Seconds { hours * hour + minutes * minute }

// The pump waits an hour, so that evaporation shows, and then repeats a day's rates until `end`.
fn daily(rates: [(Int, Dose)], end: Seconds) -> List<(Seconds, Dose)> {
  var changes = List<(Seconds, Dose)>()
  for days in 0..end.ceil_div(day) {
    for (hours, rate) in rates { changes.push((days * day + at(hours + 1), rate)) }
  }

  changes.filter(((time, _)) => time < end) + [(end, 0)]
}

fn sticky_bench() -> Bench {
  Bench {
    seed: 7,
    duration: 3 * day,
    rates: daily([(0, 800_000), (6, 1_200_000), (11, 1_000_000), (19, 600_000)], at(71)),
    gain: 0.992,
    mishaps: [
      :stall(at(9, 20), at(9, 31), 1.0),
      :stall(at(17, 5), at(17, 47), 0.85),
      :tare(at(26, 30), true),
      :stall(at(33, 12), at(33, 17), 1.0),
      :draft(at(38, 10), at(39, 25), 70.0),
      :stall(at(45, 30), at(46, 3), 0.0),
      :stall(at(51, 40), at(52, 2), 0.95),
      :tare(at(56, 15), false),
      :outage(at(62, 40), at(62, 58)),
      :stall(at(66, 8), at(66, 20), 0.9),
    ],
  }
}

fn steady_bench() -> Bench {
  Bench {
    seed: 2,
    duration: 2 * day,
    rates: daily([(0, 1_000_000)], at(47)),
    gain: 1.006,
    scatter: 0.02,
    wobble: 0.02,
  }
}

fn faint_bench() -> Bench {
  Bench {
    seed: 3,
    duration: 2 * day,
    rates: daily([(0, 400_000), (8, 250_000), (14, 100_000), (20, 300_000)], at(46)),
    pulsing: :fixed_interval(300),
    last_digit: 10,
    noise: 11.0,
    evaporation: 210,
    gain: 0.97,
    scatter: 0.07,
    mishaps: [
      :stall(at(5, 2), at(5, 24), 0.9), :stall(at(17, 0), at(18, 30), 0.8), :tare(at(30), true),
    ],
  }
}

// The evening's two boluses overlap, and the balance is tared during the next day's lunch.
fn meals_bench() -> Bench {
  Bench {
    seed: 4,
    duration: 2 * day,
    rates: daily([(0, 800_000), (6, 1_000_000), (20, 700_000)], at(47)),
    scatter: 0.02,
    wobble: 0.02,
    mishaps: [:stall(at(30, 40), at(30, 52), 1.0), :tare(at(36, 32), true)],
    meals: [
      Meal { time: at(7, 30), dose: 4_000_000, share: 0.99 },
      Meal { time: at(12, 30), dose: 6_000_000, share: 1.01 },
      Meal { time: at(15, 45), dose: 500_000, share: 0.96 },
      Meal { time: at(19), dose: 5_000_000 },
      Meal { time: at(19, 2), dose: 2_000_000, share: 0.98 },
      Meal { time: at(26, 15), dose: 1_500_000, share: 0.0 },
      Meal { time: at(31, 30), dose: 4_000_000, share: 0.72 },
      Meal { time: at(36, 30), dose: 6_000_000 },
      Meal { time: at(39, 45), dose: 100_000, share: 1.06 },
      Meal { time: at(43), dose: 7_500_000, share: 0.995 },
    ],
  }
}
