// Groups missed pulses with the catch-up bursts that follow them.
import ./signs { Sign }
import ./trace { Point, Trace }
import ./units { Dose, Seconds, hour }

// A burst that comes later than this after the last sign of trouble isn't counted as catching up.
const longest_wait = hour

// A sticking pump may get a pulse out now and then, so this many in a row don't end a stall.
const longest_lull = 2

// Pulses that didn't come, from the one due at `from` to the one due at `to`. Of those `count`,
// `unresolved` were too small to resolve, and the rest were missed.
pub data Stall { from: Seconds, to: Seconds, count: Int, unresolved: Int, owed: Dose }

// `surplus` is what landed on top of what was due.
pub data Burst { time: Seconds, surplus: Dose }

// A stall, and then the bursts that came while half a pulse or more of it was still owed. It may
// have no bursts, or be just a cluster of bursts with no stall. `first` and `last` are the indexes
// of its first and last sign.
pub data Episode {
  first: Int,
  last: Int,
  start: Seconds,
  end: Seconds,
  stall: Stall?,
  bursts: List<Burst>,
}

pub fn Episode.stalled(self) -> Int { @stall?.count else 0 }
pub fn Episode.unresolved(self) -> Int { @stall?.unresolved else 0 }
pub fn Episode.owed(self) -> Dose { @stall?.owed else 0 }

pub fn Episode.caught_up(self) -> Dose {
  claim result == @bursts.map(burst => burst.surplus).sum()

  @bursts.sum(burst => burst.surplus)
}

// How long it was from the first missed pulse to the first burst. If drops land early by the pump's
// clock, that burst can come before the missed pulse was due, which counts as no time.
pub fn Episode.delay(self) -> Seconds? { max((try @bursts.first()).time - (try @stall).from, 0) }

pub fn find(trace: Trace, signs: [Sign]) -> List<Episode> {
  claim account_for(result, signs, trace.points)

  var episodes = List<Episode>()
  for i, sign in signs {
    invariant every episode in episodes { is_true(episode, signs) }
    invariant every episode in episodes { is_linked_fairly(episode, trace.points) }
    invariant every n in 1..episodes.size {
      are_apart(episodes[n - 1], episodes[n], signs, trace.points)
    }

    invariant add_up(episodes, signs[..i])
    invariant if episodes.last() is some(last) { is_quiet_after(last, signs, i) }

    if not sign.is_owed() and not sign.is_burst() { continue }
    if not episodes.is_empty() and goes_on(episodes[episodes.size - 1], signs, i, trace) {
      extend(edit episodes[episodes.size - 1], signs, i)
    } else {
      episodes.push(begun(signs, i))
    }
  }

  episodes
}

// Whether sign `i`, which owes or is a burst, belongs to the episode before it.
fn goes_on(episode: Episode, signs: [Sign], i: Int, trace: Trace) -> Bool {
  require 0 <= i < signs.size
  claim if result and signs[i].is_owed() { episode.bursts.is_empty() }
  claim if episode.stall is not none and not signs[i].is_owed() {
    result == is_repaid_by(episode, signs[i], trace.points)
  }

  sign = signs[i]
  recent = signs[..i].last_items(longest_lull + 1)
  if sign.is_owed() {
    return recent.any(it => it.is_owed()) and episode.bursts.is_empty()
  }

  is_soon_after(episode, sign.time, trace) and match episode.stall {
    some(_) => episode.owed() - episode.caught_up() >= max(sign.size / 2, 1)
    // Water in a stop is listed at its own time, and not with other bursts.
    none =>
      sign.kind == :burst and signs[episode.last].kind == :burst and recent.any(it => it.is_burst())
  }
}

// The episode that sign `i` begins.
fn begun(signs: [Sign], i: Int) -> Episode {
  proved require 0 <= i < signs.size and is_trouble(signs[i])
  claim is_true(result, signs) and result.first == i and result.last == i
  claim if signs[i].is_owed() {
    result.stalled() == 1 and result.bursts.is_empty()
  } else {
    result.stall is none and result.bursts.size == 1
  }

  sign = signs[i]
  if sign.is_burst() {
    time = sign.time
    bursts = [Burst { time, surplus: sign.dose }]
    return Episode { first: i, last: i, start: time, end: time, stall: none, bursts }
  }

  unresolved = if sign.kind == :unresolved { 1 } else { 0 }
  stall = Stall { from: sign.time, to: sign.time, count: 1, unresolved, owed: sign.dose }
  Episode { first: i, last: i, start: sign.time, end: sign.time, stall, bursts: [] }
}

// Adds sign `i` to the episode, in place, since a wrong setting can make every pulse a burst.
fn extend(edit episode: Episode, signs: [Sign], i: Int) {
  proved require is_true(episode, signs) and is_quiet_after(episode, signs, i)
  proved require i < signs.size and is_trouble(signs[i])
  proved require signs[i].is_burst() or episode.bursts.is_empty()
  spec before = old episode
  claim is_true(episode, signs) and episode.first == before.first and episode.last == i
  claim (episode.stall is none) == (before.stall is none)
  claim if signs[i].is_owed() {
    episode.stalled() == before.stalled() + 1 and episode.bursts.is_empty()
  } else {
    episode.stall == before.stall and episode.bursts.size == before.bursts.size + 1
  }

  claim every points: List<Point> {
    may_join = before.stall is none or signs[i].is_owed() or is_repaid_by(before, signs[i], points)
    if may_join and is_linked_fairly(before, points) { is_linked_fairly(episode, points) }
  }

  sign = signs[i]
  proof one_more(signs, episode.first, episode.last, i)
  episode.last = i
  if sign.is_burst() {
    episode.bursts.push(Burst { time: sign.time, surplus: sign.dose })
    episode.end = max(episode.end, sign.time)
  } else if edit episode.stall is some(stall) {
    stall.to = sign.time
    stall.count += 1
    if sign.kind == :unresolved { stall.unresolved += 1 }
    stall.owed += sign.dose
    episode.end = sign.time
  }
}

fn is_soon_after(episode: Episode, time: Seconds, trace: Trace) -> Bool {
  claim result == is_soon(episode.end, time, trace.points)

  is_same_run = trace.points[trace.index_at(time)].run_start <= trace.index_at(episode.end)
  is_same_run and time - episode.end <= longest_wait
}

// Whether each pulse that owes and each burst is in just one episode, whose figures are its own
// signs'.
pub spec fn account_for(episodes: [Episode], signs: [Sign], points: [Point]) -> Bool {
  (every episode in episodes {
    is_true(episode, signs) and is_linked_fairly(episode, points)
  })
    and every i in 1..episodes.size { are_apart(episodes[i - 1], episodes[i], signs, points) }
    and add_up(episodes, signs)
}

spec fn add_up(episodes: [Episode], signs: [Sign]) -> Bool {
  episodes.sum(it => it.stalled()) == signs.count(it => it.is_owed())
    and episodes.sum(it => it.bursts.size) == signs.count(it => it.is_burst())
}

// A stall owes what its pulses do, and has the bursts that came from its first sign to its last.
spec fn is_true(episode: Episode, signs: [Sign]) -> Bool {
  opaque

  if not (0 <= episode.first <= episode.last < signs.size) { return false }
  own = signs[episode.first..episode.last + 1]
  (owing, bursts) = (own.filter(it => it.is_owed()), own.filter(it => it.is_burst()))
  episode.stalled() == owing.size
    and episode.unresolved() == owing.count(it => it.kind == :unresolved)
    and episode.owed() == owing.sum(it => it.dose)
    and episode.bursts.map(it => it.time) == bursts.map(it => it.time)
    and episode.bursts.map(it => it.surplus) == bursts.map(it => it.dose)
    and match episode.stall {
      some(stall) => not owing.is_empty()
        and stall.owed > 0
        and stall.from == owing[0].time
        and stall.to == owing[owing.size - 1].time
        and episode.start == stall.from
        and episode.end == latest(stall.to, episode.bursts)
      none => owing.is_empty()
        and not episode.bursts.is_empty()
        and episode.start == episode.bursts[0].time
        and episode.end == latest(episode.start, episode.bursts)
    }
}

spec fn latest(time: Seconds, bursts: [Burst]) -> Seconds {
  last = bursts.last() else return time
  max(latest(time, bursts[..bursts.size - 1]), last.time)
}

// A stall isn't excused by a burst that came over an hour later, after a break, or once it was
// repaid.
spec fn is_linked_fairly(episode: Episode, points: [Point]) -> Bool {
  stall = episode.stall else return true
  every i, burst in episode.bursts {
    earlier = episode.bursts[..i]
    is_soon(latest(stall.to, earlier), burst.time, points)
      and earlier.sum(it => it.surplus) < stall.owed
  }
}

// Two episodes share no sign, and a stall isn't denied a burst that came soon enough to repay it.
spec fn are_apart(earlier: Episode, later: Episode, signs: [Sign], points: [Point]) -> Bool {
  0 <= earlier.last < later.first < signs.size
    and (later.stall is not none or not is_repaid_by(earlier, signs[later.first], points))
}

spec fn is_repaid_by(episode: Episode, burst: Sign, points: [Point]) -> Bool {
  stall = episode.stall else return false
  stall.owed - episode.bursts.sum(it => it.surplus) >= max(burst.size / 2, 1)
    and is_soon(episode.end, burst.time, points)
}

spec fn is_soon(from: Seconds, to: Seconds, points: [Point]) -> Bool {
  opaque

  to - from <= 3600 and every i in 1..points.size {
    if from < points[i].time <= to { points[i].break_before is none }
  }
}

spec fn is_trouble(sign: Sign) -> Bool { sign.is_owed() or sign.is_burst() }

// Whether nothing went wrong after this episode and before sign `next`.
spec fn is_quiet_after(episode: Episode, signs: [Sign], next: Int) -> Bool {
  0 <= episode.last < next <= signs.size
    and every i in episode.last + 1..next { not is_trouble(signs[i]) }
}

// Going on through a quiet stretch to sign `next` takes in no trouble but that sign's.
proof fn one_more(signs: [Sign], first: Int, last: Int, next: Int) {
  require 0 <= first <= last < next < signs.size
  require every i in last + 1..next { not is_trouble(signs[i]) }
  claim signs[first..next + 1].filter(it => it.is_owed())
    == (signs[first..last + 1] + [signs[next]]).filter(it => it.is_owed())
  claim signs[first..next + 1].filter(it => it.is_burst())
    == (signs[first..last + 1] + [signs[next]]).filter(it => it.is_burst())

  // The quiet stretch adds nothing to either list.
  filter_none(signs[last + 1..next], it => it.is_owed())
  filter_none(signs[last + 1..next], it => it.is_burst())
}

// The episodes that overlap the time after `from`, up to and including `to`.
pub fn during(episodes: [Episode], from: Seconds, to: Seconds) -> List<Episode> {
  episodes.filter(episode => episode.end > from and episode.start <= to)
}
