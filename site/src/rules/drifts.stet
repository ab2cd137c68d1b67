// Estimates how the pump's clock drifts from when its drops landed, and whether to allow for it.
import math { tau }
import ./analysis { Analysis, is_true, survey }
import ./clocks { Drift, billion, most_slowness }
import ./groundwork { Groundwork }
import ./pulses { Pulse }
import ./units { Seconds }

const fewest_drops = 10

// More drops or guesses than these would only make the search slower.
const most_drops = 400
const most_guesses = 12

// The drops have to keep this much in step with their pulses, on a scale from 0 to 1, and a guess
// has to reach this share of the best.
const least_agreement = 0.5
const least_share = 0.8

// `spacing` is the length of the slot that it landed in.
data Landing { time: Seconds, spacing: Seconds }

// Drops that drift by the time between two pulses are in step again. `beat` is that time.
data Rhythm { drops: List<Landing>, dues: List<F64>, beat: F64 }

// It `is_sure` if it's more than the wait for a reading could fake.
data Guess { drift: Drift = Drift {}, is_sure: Bool = false }

// A pass with the drift that fits, or with none. One is looked for only if there's a stall or a
// burst. It mustn't add to them, and unless it's sure, it has to take some away.
pub fn best_survey(ground: Groundwork) -> Analysis {
  claim is_true(result, ground.recording, ground.settings)

  plain = survey(ground, Drift {}, [])
  if plain.episodes.is_empty() { return plain }
  guess = best_guess(ground, plain) else return plain
  if guess.drift.slowness == 0 { return plain }
  drifted = survey(ground, guess.drift, [])
  saved = plain.episodes.size - drifted.episodes.size
  if saved > 0 or (saved == 0 and guess.is_sure) { drifted } else { plain }
}

// Of several, it's the one that would leave the fewest missed pulses and bursts.
fn best_guess(ground: Groundwork, plain: Analysis) -> Guess? {
  all = guesses(plain.pulses, ground.interval)
  if all.size < 2 { return all.first() }
  all.min_by(guess => {
    search = ground.timetable(guess.drift).search(plain.trace, ground.last_digit)
    search.pulses.count(it => it.verdict == :missed or it.burst() is not none)
  })
}

// The drifts that keep the drops in step, best first. There can be several if the pump stopped for
// most of the record. `pulses` were judged with no drift, so their drops are real but may be other
// pulses'. `interval` is the usual time between readings.
fn guesses(pulses: [Pulse], interval: Seconds) -> List<Guess> {
  drops = sample(pulses, interval)
  if drops.size < fewest_drops { return [] }

  // Even a brief fast run needs the drift to a fraction of its own beat. One short slot isn't a
  // run, since a stop or an end of the record can cut one, so that beat is the second shortest.
  spacings = drops.map(it => it.spacing).sorted()
  brief = spacings[1]

  // Slower drops may be too scattered to keep in step with that, so the next to try is the fastest
  // that a tenth of the drops share.
  usual = spacings[drops.size / 10]
  found = guesses_at(brief, drops, pulses, interval)
  if found.is_empty() and usual > brief {
    guesses_at(usual, drops, pulses, interval)
  } else {
    found
  }
}

fn guesses_at(beat: Seconds, drops: [Landing], pulses: [Pulse], interval: Seconds) -> List<Guess> {
  (first, last) = (drops[0].time, drops[drops.size - 1].time)
  rhythm = Rhythm { drops, dues: pulses.map(pulse => F64(pulse.due)), beat: F64(beat) }

  // Slownesses that are this far apart differ by a quarter of a beat at the last drop.
  step = (beat * billion / (4 * last)).clamp(1, most_slowness)
  count = most_slowness / step
  scores = List.filled_by(2 * count + 1, i => rhythm.agreement((i - count) * step))

  // A few drops at random times would be somewhat in step at one slowness or another.
  by_chance = 3.0 / F64(drops.size).sqrt()
  least = max(max(least_agreement, by_chance), least_share * (scores.max() else 0.0))
  var peaks = List<(F64, Int)>()
  for i, score in scores {
    if score >= least
        and score > (scores.get(i - 1) else 0.0)
        and score >= (scores.get(i + 1) else 0.0) {
      slowness = rhythm.refined((i - count) * step, step)
      peaks.push((rhythm.agreement(slowness), slowness))
    }
  }

  peaks.sort_with((a, b) => a.0 > b.0)
  steady = rhythm.agreement(0)
  peaks.first_items(most_guesses).map(((agreement, slowness)) => {
    drift = Drift { slowness }
    slip = (drift.at(last - first) - (last - first)).abs()

    // Scatter or a stray drop always favors some slight drift, so that has to be five times its
    // standard error.
    is_clear = F64(drops.size) * (agreement - steady) > 25.0 * (1.0 - agreement)
    is_sure = slip > 2 * interval

    // A slot reaches half a beat each way, so a slip of more takes drops out of their slots for
    // certain. One of under a quarter of that leaves them well inside, and isn't worth allowing
    // for.
    leaves_slot = 2 * slip > beat
    matters = is_sure or 8 * slip > beat
    if leaves_slot or (is_clear and matters) { Guess { drift, is_sure } } else { Guess {} }
  })
}

// A drop can't be timed if it's read hardly more often than it comes.
fn sample(pulses: [Pulse], interval: Seconds) -> List<Landing> {
  all = pulses
    .filter(it => it.slot.readings > 0 and 2 * it.slot.gain >= it.size)
    .map(it => Landing { time: it.slot.steepest, spacing: it.slot.to - it.slot.from })
    .filter(it => 2 * it.spacing > 3 * interval)
  if all.size <= most_drops { return all }

  // An even stride could keep in step with the wrong drift, so each pick is moved by part of one.
  // A cube's remainder scatters them as a random number would, and gives the same answer each time.
  List.filled_by(most_drops, i => {
    scatter = i * i * i % all.size
    all[(i * all.size + scatter) / most_drops]
  })
}

// Closes in on the best slowness within `reach` of this one.
fn Rhythm.refined(self, slowness: Int, reach: Int) -> Int {
  var best = slowness, step = reach / 2
  while step > 0 {
    for other in [best - step, best + step] {
      if other.abs() <= most_slowness and @agreement(other) > @agreement(best) { best = other }
    }

    step /= 2
  }

  best
}

// How alike the drops' lags are at this slowness. Each is a turn of a circle for each beat, and the
// answer is the length of their mean, which a few stray drops can't change much.
fn Rhythm.agreement(self, slowness: Int) -> F64 {
  var across = 0.0, up = 0.0
  for drop in @drops {
    time = F64(drop.time) / (1.0 + F64(slowness) / F64(billion))
    next = min(@dues.partition_point(due => due < time), @dues.size - 1)
    (late, early) = (time - @dues[max(next - 1, 0)], time - @dues[next])
    turn = tau * (if late < -early { late } else { early }) / @beat
    across += turn.cos()
    up += turn.sin()
  }

  across.hypot(up) / F64(@drops.size)
}
