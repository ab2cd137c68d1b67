// A bolus whose water comes before its logged time.
import ../findings
import ./boluses { Queue, usual_settling, usual_speed }
import ./helpers {
  analyzed, dropped, drops, harmlessly_broken, nudged, steady_drops, tared, thousandths,
}
import ./inputs { Recording }
import ./pulses { tally }
import ./units { hour }

const pulse = 50_000

// Each is the wait since the last bolus ended, its number of drops, and how early they come.
type Presses = List<(u8, u8, u8)> where 1 <= it.size <= 4

test "no full bolus that's up to a minute early is short, or gives a burst or a missed pulse" (
  presses: Presses,
  lag: u8,
  tare: u8?,
) {
  var boluses = List<(Seconds, Dose)>(), landings = List<List<Seconds>>(), time = hour
  for (wait, size, early) in presses {
    count = 1 + Int(size) * size / 700
    time += wait
    boluses.push((time, count * pulse))
    landings.push(drops(time - early % 61, 2, count))
    time += 2 * count
  }

  // The basal's pulses come at this spacing, or not at all.
  (spacing, interval) = (each(0, 36, 180, 1800), each(2, 10))
  basal = if spacing == 0 { [] } else { drops(lag % (spacing / 3), spacing, 2 * hour / spacing) }
  rates = [(0, if spacing == 0 { 0 } else { pulse * hour / spacing })]
  var recording =
    dropped(basal + landings.flat_map(it => it), boluses, rates: rates, interval: interval)

  // A pulse that a tare hid beside a bolus is still charged to it, as README.md says.
  tare_time = tare.map(it => hour - 60 + interval * Int(it))
  is_tared = tare_time is some(at) and not basal.any(it => at - interval < it <= at)
  if is_tared and tare_time is some(at) { recording = tared(recording, at) }

  found = analyzed(recording)
  expect tally(found.pulses).missed == 0

  // A pulse that lands just where two spans touch may come off either, as README.md says too.
  spans = found.deliveries.map(row => row.span)
  joints = spans.map(it => it.to).filter(end => spans.any(it => it.from == end))
  if joints.any(end => basal.any(it => (it - end).abs() < interval)) { return }

  expect found.episodes.is_empty()
  for row in found.deliveries {
    if row.dose() is some(dose) {
      // If the tare hid all that came before a row's span, but for a drop that a pulse may have
      // brought, the row lacks just what was hidden.
      early = landings[row.span.first..row.span.first + row.span.count]
        .flat_map(it => it)
        .filter(it => it <= row.span.from)
      unseen = early.count(it => tare_time is some(at) and is_tared and at - interval < it <= at)
      lost = if early.size - unseen <= min(basal.size, 1) { unseen * pulse } else { 0 }

      // A drop is 0.02% under a pulse, and a tare may hide 1% unnoticed.
      expect (dose + lost - row.span.dose).abs() <= row.span.dose / if is_tared { 100 } else { 500 }
    } else {
      expect is_tared
    }
  }
}

// Each is the wait since the last bolus ended, its size in drops, and the tenths of it that come.
type Meals = List<(u8, u8, u8)> where 1 <= it.size <= 4

// Each is the bolus that it's before, by how many readings, and its length if it's a gap.
type Breaks = List<(u8, u8, u8?)> where 1 <= it.size <= 4

test "no break that hid nothing costs a bolus that's on time its figure, unless it's in its span" (
  meals: Meals,
  breaks: Breaks,
  lag: u8,
  tail: u8,
) {
  var boluses = List<(Seconds, Dose)>(), given = List<Int>(), landings = List<Seconds>()
  var time = each(0, hour)
  for (wait, size, tenths) in meals {
    count = 1 + size % 20
    time += wait
    boluses.push((time, count * pulse))
    given.push(Int(count) * (tenths % 13) / 10)
    landings += drops(time, 2, given[given.size - 1])
    time += 2 * count
  }

  // Each basal drop is either exact, or heavy by some water that shows a reading later.
  (spacing, extra) = (each(0, 36, 180), each(0, Int(tail % 200)))
  basal = if spacing == 0 { [] } else { drops(lag % (spacing / 3), spacing, 2 * hour / spacing) }
  rates = [(0, if spacing == 0 { 0 } else { pulse * hour / spacing })]

  // A weight that never moved wouldn't show how fine the balance is, so there's a drop at the end.
  var plain = dropped(basal + landings + [2 * hour], boluses, rates: rates)
  for it in basal.filter(it => time - 1400 < it < time + 200) {
    plain = nudged(plain, extra, it + 10)
  }

  recording = harmlessly_broken(plain, breaks.map(((n, back, gap)) => {
    (
      boluses[n % boluses.size].0 / 10 * 10 - 10 * (Int(back) % 24 - 10),
      gap.map(it => 70 + Int(it)),
    )
  }))

  found = analyzed(recording)
  for own in spans.find(found.trace, Queue.of(plain.boluses, usual_speed, usual_settling)) {
    if found.trace.interruptions().any(it => own.from < it.to <= own.to) { continue }
    row = found.deliveries.last_where(it => it.span.first <= own.first) else panic("it has a row")

    // With no break near, heavy drops can leave it unclear whose water came before a bolus.
    expect row.dose() is not none
      or (extra > 0 and row.outcome is :unclear(_) and is_clear_of_breaks(row, found))

    // A pulse that lands just where two spans touch may come off either, as README.md says.
    touches = found.deliveries.any(it => it.span.to == row.span.from or it.span.from == row.span.to)
    if extra == 0 and not touches {
      count = given[row.span.first..row.span.first + row.span.count].sum()
      expect ((row.dose() else 0) - count * pulse).abs() <= pulse / 50
    }
  }
}

fn is_clear_of_breaks(row: Delivery, found: Analysis) -> Bool {
  slots.observe(found.trace, row.span.time - clock_slack, row.span.to).is_whole
}

// The remark and the figure, in thousandths, for a bolus of this many pulses at 3,650 s.
fn judged(landings: [Seconds], count: Int, tare: Seconds? = none) -> (Text, Int?) {
  recording = dropped(landings, [(3650, count * pulse)])
  row = analyzed(if tare is some(time) { tared(recording, time) } else { recording }).deliveries[0]
  (findings.of_bolus(row), row.dose().map(thousandths))
}

const widened = "Measured from a minute early"
const cut = "It may have come early, and a reset cuts its span"
const unclear = "The water just before it may be its own, or a burst"

test "a bolus that's early and short is still short, and so is one that's over a minute early" {
  expect judged(steady_drops() + drops(3605, 2, 14), 20) == (widened, some(700))

  // Five drops come too soon, and one of those stands in for the pulse at 3,600 s.
  expect judged(steady_drops() + drops(3580, 2, 20), 20) == (widened, some(800))
  expect judged(steady_drops() + drops(3430, 2, 20), 20) == ("", some(0))
}

test "a basal pulse just before a bolus that never came isn't taken for it" {
  expect judged(steady_drops(), 1) == ("", some(0))
}

test "a catch-up just before a bolus that never came doesn't make it seen, and repays its stall" {
  landings = steady_drops(missed: [2880, 3060, 3240, 3420]) + List.filled(4, 3620)
  expect judged(landings, 4) == (unclear, none)
  expect analyzed(dropped(landings, [(3650, 4 * pulse)])).episodes
      .map(it => thousandths(it.caught_up()))
    == [200]
}

test "a burst just before a bolus, of far more than it lacks, doesn't make it seen" {
  expect judged(steady_drops() + List.filled(5, 3620), 2) == (unclear, none)
}

test "a small stall doesn't cast doubt on a large bolus that's early" {
  expect judged(steady_drops(missed: [3420]) + drops(3605, 2, 20), 20) == (widened, some(1000))
}

test "a tare leaves a short bolus with no figure only if the balance showed spare water" {
  expect judged(steady_drops() + drops(3605, 2, 20), 20, tare: 3630) == (cut, none)
  expect judged(steady_drops() + drops(3638, 2, 20), 20, tare: 3650) == (cut, none)
  expect judged(steady_drops() + drops(3640, 2, 20), 20, tare: 3650) == ("", some(750))
  expect judged(steady_drops() + drops(3620, 2, 2), 2, tare: 3630) == ("", some(0))
  expect judged(steady_drops() + drops(3650, 2, 15), 20, tare: 3630) == ("", some(750))
  expect judged(steady_drops(), 20, tare: 3650) == ("", some(0))
}

test "the record's start leaves a short bolus with no figure only if the balance showed spare water" {
  (time, remark, dose) = each(
    (0, "", some(750)),
    (10, "It may have come early, and an end of the record cuts its span", none),
  )
  recording = dropped(steady_drops() + drops(time - 10, 2, 20), [(time, 20 * pulse)])
  row = analyzed(recording).deliveries[0]
  expect findings.of_bolus(row) == remark and row.dose().map(thousandths) == dose
}

test "a basal drop isn't spare water for being heavy, or for being due before the record" {
  heavy = nudged(dropped(steady_drops() + drops(3650, 2, 18), [(3650, 20 * pulse)]), 200, 3600)
  expect figures(tared(heavy, 3620)) == [some(900)]

  landings = drops(-170, 180, 40) + drops(30, 2, 18)
  expect figures(dropped(landings, [(30, 20 * pulse)], rates: [(-185, 20 * pulse)])) == [some(900)]
}

test "a basal drop in the last bolus's span isn't spare water, if a tare is before that span or in it" {
  landings = steady_drops() + drops(3650, 2, 20) + drops(3820, 2, 9)
  recording = dropped(landings, [(3650, 20 * pulse), (3820, 10 * pulse)])
  expect figures(tared(recording, 3630)) == [some(1000), some(450)]
  expect figures(tared(recording, 3720)) == [none, some(450)]
}

test "a bolus that's just after a tare keeps its figure when an early one joins it" {
  landings = steady_drops() + drops(3650, 2, 2) + drops(3755, 2, 20)
  recording = dropped(landings, [(3650, 2 * pulse), (3800, 20 * pulse)])
  expect figures(tared(recording, 3630)) == [some(1100)]
}

test "a run of early boluses after a tare leaves no burst, though pulses make up for each" {
  landings = drops(51, 180, 39) + [3750, 3910, 4070, 4270]
  recording = dropped(landings, [(3756, pulse), (3916, pulse), (4076, pulse), (4270, pulse)])
  expect analyzed(tared(recording, 3700)).episodes.is_empty()
}

fn figures(recording: Recording) -> List<Int?> {
  analyzed(recording).deliveries.map(row => row.dose().map(thousandths))
}

test "a bolus that's early into another's span is measured with it" {
  landings = steady_drops() + drops(3650, 2, 2) + drops(3755, 2, 20)
  rows = analyzed(dropped(landings, [(3650, 2 * pulse), (3800, 20 * pulse)])).deliveries
  expect rows.map(it => (it.span.count, it.dose().map(thousandths))) == [(2, some(1100))]
}

test "a bolus that's early into another's span joins it, though a pulse at first makes up its lack" {
  landings = drops(125, 1800, 3) + [3598, 3600, 3724]
  found = analyzed(
    dropped(landings, [(3600, 2 * pulse), (3724, pulse)], rates: [(0, 100_000)], interval: 2)
  )
  expect found.deliveries.map(it => it.dose().map(thousandths)) == [some(150)]
}

test "an early bolus's drop isn't taken for a pulse that should have landed in another's span" {
  landings = drops(1, 1800, 3) + [3603, 3858]
  found =
    analyzed(dropped(landings, [(3601, pulse), (3858, pulse)], rates: [(0, 100_000)], interval: 2))
  expect found.deliveries.map(it => it.dose().map(thousandths)) == [some(50), some(50)]
}

test "a bolus that never came isn't merged with the last for a basal pulse in that one's span" {
  landings = steady_drops() + drops(3650, 2, 20)
  rows = analyzed(dropped(landings, [(3650, 20 * pulse), (3820, pulse)])).deliveries
  expect rows.map(it => it.dose().map(thousandths)) == [some(1000), some(0)]
}
