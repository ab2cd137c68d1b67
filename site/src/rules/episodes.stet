// Groups missed pulses with the catch-up bursts that follow them.
import ./pulses { Pulse }
import ./trace { Point, Trace }
import ./units { Dose, Seconds, hour }

// A burst that comes later than this after the last sign of trouble isn't counted as catching up.
const longest_wait = hour

// A sticking pump may get a pulse out now and then, so this many in a row don't end a stall.
const longest_lull = 2

// Pulses that were missed, from the one due at `from` to the one due at `to`.
pub data Stall { from: Seconds, to: Seconds, missed: Int, owed: Dose }

// `surplus` is what landed on top of what was due.
pub data Burst { time: Seconds, surplus: Dose }

// A stall, and then the bursts that came while half a pulse or more of it was still owed. It may
// have no bursts, or be just a cluster of bursts with no stall. `first` and `last` are the indexes
// of its first and last pulse.
pub data Episode {
  first: Int,
  last: Int,
  start: Seconds,
  end: Seconds,
  stall: Stall?,
  bursts: List<Burst>,
}

pub fn Episode.missed(self) -> Int { @stall?.missed else 0 }
pub fn Episode.owed(self) -> Dose { @stall?.owed else 0 }

pub fn Episode.caught_up(self) -> Dose {
  claim result == @bursts.map(burst => burst.surplus).sum()

  @bursts.sum(burst => burst.surplus)
}

// How long it was from the first missed pulse to the first burst. If drops land early by the pump's
// clock, that burst can come before the missed pulse was due, which counts as no time.
pub fn Episode.delay(self) -> Seconds? { max((try @bursts.first()).time - (try @stall).from, 0) }

pub fn find(trace: Trace, pulses: [Pulse]) -> List<Episode> {
  claim account_for(result, pulses, trace.points)

  var episodes = List<Episode>()
  for i, pulse in pulses {
    invariant every episode in episodes { is_true(episode, pulses) }
    invariant every episode in episodes { is_linked_fairly(episode, trace.points) }
    invariant every n in 1..episodes.size {
      are_apart(episodes[n - 1], episodes[n], pulses, trace.points)
    }

    invariant add_up(episodes, pulses[..i])
    invariant if episodes.last() is some(last) { is_quiet_after(last, pulses, i) }

    if pulse.verdict != :missed and pulse.burst() is none { continue }
    if not episodes.is_empty() and goes_on(episodes[episodes.size - 1], pulses, i, trace) {
      extend(edit episodes[episodes.size - 1], pulses, i)
    } else {
      episodes.push(begun(pulses, i))
    }
  }

  episodes
}

// Whether pulse `i`, which was missed or is a burst, belongs to the episode before it.
fn goes_on(episode: Episode, pulses: [Pulse], i: Int, trace: Trace) -> Bool {
  require 0 <= i < pulses.size
  claim if result and pulses[i].verdict == :missed { episode.bursts.is_empty() }
  claim if episode.stall is not none and pulses[i].verdict != :missed {
    result == is_repaid_by(episode, pulses[i], trace.points)
  }

  pulse = pulses[i]
  recent = pulses[..i].last_items(longest_lull + 1)
  if pulse.verdict == :missed {
    return recent.any(it => it.verdict == :missed) and episode.bursts.is_empty()
  }

  is_soon_after(episode, pulse.slot.steepest, trace) and match episode.stall {
    some(_) => episode.owed() - episode.caught_up() >= max(pulse.size / 2, 1)
    none => recent.any(it => it.burst() is not none)
  }
}

// The episode that pulse `i` begins.
fn begun(pulses: [Pulse], i: Int) -> Episode {
  proved require 0 <= i < pulses.size and is_trouble(pulses[i])
  claim is_true(result, pulses) and result.first == i and result.last == i
  claim if pulses[i].verdict == :missed {
    result.missed() == 1 and result.bursts.is_empty()
  } else {
    result.stall is none and result.bursts.size == 1
  }

  pulse = pulses[i]
  if pulse.burst() is some(surplus) {
    time = pulse.slot.steepest
    bursts = [Burst { time, surplus }]
    return Episode { first: i, last: i, start: time, end: time, stall: none, bursts }
  }

  stall = Stall { from: pulse.due, to: pulse.due, missed: 1, owed: pulse.owed() }
  Episode { first: i, last: i, start: pulse.due, end: pulse.due, stall, bursts: [] }
}

// Adds pulse `i` to the episode, in place, since a wrong setting can make every pulse a burst.
fn extend(edit episode: Episode, pulses: [Pulse], i: Int) {
  proved require is_true(episode, pulses) and is_quiet_after(episode, pulses, i)
  proved require i < pulses.size and is_trouble(pulses[i])
  proved require pulses[i].is_burst() or episode.bursts.is_empty()
  spec before = old episode
  claim is_true(episode, pulses) and episode.first == before.first and episode.last == i
  claim (episode.stall is none) == (before.stall is none)
  claim if pulses[i].verdict == :missed {
    episode.missed() == before.missed() + 1 and episode.bursts.is_empty()
  } else {
    episode.stall == before.stall and episode.bursts.size == before.bursts.size + 1
  }

  claim every points: List<Point> {
    may_join = before.stall is none
      or pulses[i].verdict == :missed
      or is_repaid_by(before, pulses[i], points)
    if may_join and is_linked_fairly(before, points) { is_linked_fairly(episode, points) }
  }

  pulse = pulses[i]
  proof one_more(pulses, episode.first, episode.last, i)
  episode.last = i
  if pulse.burst() is some(surplus) {
    episode.bursts.push(Burst { time: pulse.slot.steepest, surplus })
    episode.end = max(episode.end, pulse.slot.steepest)
  } else if edit episode.stall is some(stall) {
    stall.to = pulse.due
    stall.missed += 1
    stall.owed += pulse.owed()
    episode.end = pulse.due
  }
}

fn is_soon_after(episode: Episode, time: Seconds, trace: Trace) -> Bool {
  claim result == is_soon(episode.end, time, trace.points)

  is_same_run = trace.points[trace.index_at(time)].run_start <= trace.index_at(episode.end)
  is_same_run and time - episode.end <= longest_wait
}

// Whether each missed pulse and each burst is in just one episode, whose figures are its own
// pulses'.
pub spec fn account_for(episodes: [Episode], pulses: [Pulse], points: [Point]) -> Bool {
  (every episode in episodes {
    is_true(episode, pulses) and is_linked_fairly(episode, points)
  })
    and every i in 1..episodes.size { are_apart(episodes[i - 1], episodes[i], pulses, points) }
    and add_up(episodes, pulses)
}

spec fn add_up(episodes: [Episode], pulses: [Pulse]) -> Bool {
  episodes.sum(it => it.missed()) == pulses.count(it => it.verdict == :missed)
    and episodes.sum(it => it.bursts.size) == pulses.count(it => it.is_burst())
}

// A stall owes what its missed pulses were to give, less what landed in their slots. Each burst
// gave what landed in its slot, less what was due there.
spec fn is_true(episode: Episode, pulses: [Pulse]) -> Bool {
  opaque

  if not (0 <= episode.first <= episode.last < pulses.size) { return false }
  own = pulses[episode.first..episode.last + 1]
  (missed, bursts) = (own.filter(it => it.verdict == :missed), own.filter(it => it.is_burst()))
  episode.missed() == missed.size
    and episode.owed() == missed.sum(it => it.size - it.slot.gain)
    and episode.bursts.map(it => it.time) == bursts.map(it => it.slot.steepest)
    and episode.bursts.map(it => it.surplus) == bursts.map(it => it.surplus())
    and match episode.stall {
      some(stall) => not missed.is_empty()
        and stall.owed > 0
        and stall.from == missed[0].due
        and stall.to == missed[missed.size - 1].due
        and episode.start == stall.from
        and episode.end == latest(stall.to, episode.bursts)
      none => missed.is_empty()
        and not episode.bursts.is_empty()
        and episode.start == episode.bursts[0].time
        and episode.end == latest(episode.start, episode.bursts)
    }
}

spec fn latest(time: Seconds, bursts: [Burst]) -> Seconds {
  last = bursts.last() else return time
  max(latest(time, bursts[..bursts.size - 1]), last.time)
}

// A stall isn't excused by a burst that came over an hour later, after a break, or once it was
// repaid.
spec fn is_linked_fairly(episode: Episode, points: [Point]) -> Bool {
  stall = episode.stall else return true
  every i, burst in episode.bursts {
    earlier = episode.bursts[..i]
    is_soon(latest(stall.to, earlier), burst.time, points)
      and earlier.sum(it => it.surplus) < stall.owed
  }
}

// Two episodes share no pulse, and a stall isn't denied a burst that came soon enough to repay it.
spec fn are_apart(earlier: Episode, later: Episode, pulses: [Pulse], points: [Point]) -> Bool {
  0 <= earlier.last < later.first < pulses.size
    and (later.stall is not none or not is_repaid_by(earlier, pulses[later.first], points))
}

spec fn is_repaid_by(episode: Episode, burst: Pulse, points: [Point]) -> Bool {
  stall = episode.stall else return false
  stall.owed - episode.bursts.sum(it => it.surplus) >= max(burst.size / 2, 1)
    and is_soon(episode.end, burst.slot.steepest, points)
}

spec fn is_soon(from: Seconds, to: Seconds, points: [Point]) -> Bool {
  opaque

  to - from <= 3600 and every i in 1..points.size {
    if from < points[i].time <= to { points[i].break_before is none }
  }
}

spec fn is_trouble(pulse: Pulse) -> Bool { pulse.verdict == :missed or pulse.is_burst() }

// Whether nothing went wrong after this episode and before pulse `next`.
spec fn is_quiet_after(episode: Episode, pulses: [Pulse], next: Int) -> Bool {
  0 <= episode.last < next <= pulses.size
    and every i in episode.last + 1..next { not is_trouble(pulses[i]) }
}

// Going on through a quiet stretch to pulse `next` takes in no trouble but that pulse's.
proof fn one_more(pulses: [Pulse], first: Int, last: Int, next: Int) {
  require 0 <= first <= last < next < pulses.size
  require every i in last + 1..next { not is_trouble(pulses[i]) }
  claim pulses[first..next + 1].filter(it => it.verdict == :missed)
    == (pulses[first..last + 1] + [pulses[next]]).filter(it => it.verdict == :missed)
  claim pulses[first..next + 1].filter(it => it.is_burst())
    == (pulses[first..last + 1] + [pulses[next]]).filter(it => it.is_burst())

  filter_none(pulses[last + 1..next], it => it.verdict == :missed)
  filter_none(pulses[last + 1..next], it => it.is_burst())
}

// The episodes that overlap the time after `from`, up to and including `to`.
pub fn during(episodes: [Episode], from: Seconds, to: Seconds) -> List<Episode> {
  episodes.filter(episode => episode.end > from and episode.start <= to)
}
