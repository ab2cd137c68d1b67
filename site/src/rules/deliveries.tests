import ../samples/bench { Bench, Meal, flawless }
import ./commands { Pulsing }
import ./helpers { analyzed, dropped, drops, nudged, steady_drops, thousandths }
import ./inputs { Recording, Settings }
import ./pulses { tally }
import ./units { hour, one_unit }

fn doses(recording: Recording, settings: Settings = Settings {}) -> List<Int?> {
  analyzed(recording, settings: settings).deliveries.map(row => row.dose().map(thousandths))
}

fn outcomes(recording: Recording) -> List<Outcome> {
  analyzed(recording).deliveries.map(row => row.outcome)
}

// The bolus's span hides one pulse. Twenty drops are a little under 1 U.
fn verdict_with(count: Int, dose: Dose) -> Verdict {
  analyzed(dropped(steady_drops() + drops(3650, 2, count), [(3650, dose)])).deliveries[0].verdict()
}

test verdict_with {
  21, 2 * one_unit => :seen
  20, 1_999_000    => :seen
  20, 2 * one_unit => :missed
  0, 2 * one_unit  => :missed
}

test "a pulse that's missed beside a bolus is charged to it, but not below zero" {
  others = steady_drops(missed: [3780])
  expect doses(dropped(others + drops(3650, 2, 40), [(3650, 2 * one_unit)])) == [some(1950)]
  expect analyzed(dropped(others, [(3650, 2 * one_unit)])).deliveries[0].dose() == some(0)
}

test "a pulse whose slot overlaps two spans comes off the one that it lands in" {
  // The spans touch at 3,780 s, and the pulse that's due just then lands early, on time or late.
  landings = drops(each(-30, 0, 30), 180, 39) + drops(3620, 2, 20) + drops(3780, 2, 20)
  expect doses(dropped(landings, [(3620, one_unit), (3780, one_unit)])) == [some(1000), some(1000)]
}

test "a bolus has no figure if an end of the record cuts its span" {
  (early, late, is_cut) = each((0, 7040, false), (-1, 7041, true))
  found = outcomes(dropped(steady_drops(), [(early, one_unit), (late, one_unit)]))
  expect found.map(it => it == :cut_short) == [is_cut, is_cut]
}

test "a bolus has no figure if a break cuts its span, but keeps it if one is just outside" {
  (time, is_cut) = each((3650, false), (3660, true), (3850, true), (3860, false))
  recording =
    nudged(dropped(steady_drops() + drops(3650, 2, 40), [(3650, 2 * one_unit)]), -90_000, time)
  row = analyzed(recording, settings: Settings { resets_by_hand: [time] }).deliveries[0]
  expect (row.outcome == :broken(:by_hand)) == is_cut
  expect row.dose().map(thousandths) == if is_cut { none } else { some(2000) }
}

test "a bolus that comes just after a fall that nobody marked is taken for a knock" {
  recording =
    nudged(dropped(steady_drops() + drops(3650, 2, 40), [(3650, 2 * one_unit)]), -90_000, 3650)
  expect outcomes(recording) == [:broken(:knock)]
}

test "a bolus has no figure if it's under three times the noise, or the balance's step" {
  // A bolus of 0.15 U weighs 1,497 µg.
  plain = dropped(steady_drops() + drops(3650, 2, 3), [(3650, 150_000)])
  expect doses(nudged(plain, -499, 3700, to: 3710)) == [some(150)]
  expect outcomes(nudged(plain, -500, 3700, to: 3710)) == [:faint(150_270)]

  // A weight of 0.5 mg that never moves is taken to be in steps of that.
  expect outcomes(nudged(dropped([], [(3650, 150_000)]), 500, 0)) == [:faint(150_270)]
  expect outcomes(nudged(dropped([], [(3650, 151_000)]), 500, 0)) == [:measured(0)]
}

test "a bolus isn't called missed for a high reading at its start and a low one at its end" {
  // No fall is over 140 µg, but the span's two ends show only 219 of the drop's 499.
  plain = dropped(steady_drops() + [3645], [(3620, 50_000)])
  noisy = nudged(nudged(plain, 140, 3620, to: 3630), -140, 3660, to: 3670)
  settings = Settings { settling: 30 }
  expect doses(plain, settings: settings) == [some(50)]
    and doses(noisy, settings: settings) == [none]
}

test "the spread leaves out a row with no figure" {
  landings = steady_drops() + drops(1000, 2, 10) + drops(2000, 2, 42) + drops(3000, 2, 22)
  boluses = [(1000, one_unit), (2000, 2 * one_unit), (3000, one_unit), (7190, one_unit)]
  rows = analyzed(dropped(landings, boluses)).deliveries
  found = spread(rows) else panic("three have a figure")
  expect [found.mean, found.lowest, found.highest].map(thousandths) == [-117, -500, 100]
  expect spread(rows[3..]) is none
}

// Each is the wait since the last bolus, its size and how much of it comes.
type Meals = List<(u16, u8, u8)> where 1 <= it.size <= 6

test "boluses are measured wherever they fall, and a flawless basal isn't blamed for them" (
  drawn: Meals,
  lag: u8,
  settling: u16,
) {
  var meals = List<Meal>(), time = hour - 600
  for (wait, size, share) in drawn {
    time += wait % 1500
    meals.push(Meal { time, dose: 50_000 + 20_000 * Int(size), share: F64(share % 13) / 10.0 })
  }

  pulsings: List<Pulsing> = [:fixed_size(50_000), :fixed_interval(300)]
  bench = Bench {
    ..flawless(),
    meals,
    lag: lag % 40,
    noise: 0.0,
    pulsing: each(pulsings),
    interval: each(2, 10),
  }

  found = analyzed(bench.record(), settings: Settings {
    pulsing: bench.pulsing,
    settling: 90 + settling % 600,
    evaporation: 0,
  })

  expect tally(found.pulses).missed == 0 and found.episodes.is_empty()
  expect found.deliveries.sum(row => row.span.count) == meals.size
  for row in found.deliveries {
    given =
      meals[row.span.first..row.span.first + row.span.count].sum(it => F64(it.dose) * it.share)
    dose = row.dose() else panic("nothing hides it")

    // The balance takes a reading or two to follow a drop, so 15% of one can cross each end.
    expect F64(dose).is_near(given, 0.3 * F64(found.pulses[0].size))
  }
}
