// Groups missed pulses with the catch-up bursts that follow them.
import ./pulses { Pulse }
import ./trace { Trace }
import ./units { Dose, Seconds, hour }

// A burst that comes later than this after the last sign of trouble isn't counted as catching up.
const longest_wait = hour

// A sticking pump may get a pulse out now and then, so this many in a row don't end a stall.
const longest_lull = 2

// Pulses that were missed, from the one due at `from` to the one due at `to`.
pub data Stall { from: Seconds, to: Seconds, missed: Int, owed: Dose }

// `surplus` is what landed on top of the pulse that was due.
pub data Burst { time: Seconds, surplus: Dose }

// A stall, and then the bursts that came while half a pulse or more of it was still owed. It may
// have no bursts, or be just a cluster of bursts with no stall.
pub data Episode { start: Seconds, end: Seconds, stall: Stall?, bursts: List<Burst> }

pub fn Episode.missed(self) -> Int { @stall?.missed else 0 }
pub fn Episode.owed(self) -> Dose { @stall?.owed else 0 }
pub fn Episode.caught_up(self) -> Dose { @bursts.sum(burst => burst.surplus) }

// How long it was from the first missed pulse to the first burst. If drops land early by the pump's
// clock, that burst can come before the missed pulse was due, which counts as no time.
pub fn Episode.delay(self) -> Seconds? { max((try @bursts.first()).time - (try @stall).from, 0) }

pub fn find(trace: Trace, pulses: [Pulse]) -> List<Episode> {
  // Every missed pulse is counted in an episode, once.
  claim result.sum(episode => episode.missed()) == pulses.count(pulse => pulse.verdict == :missed)

  var episodes = List<Episode>()
  for i, pulse in pulses {
    recent = pulses[..i].last_items(longest_lull + 1)
    if pulse.verdict == :missed {
      is_same_stall =
        recent.any(it => it.verdict == :missed) and episodes.last()?.bursts.size == some(0)
      add_miss(edit episodes, pulse, is_same_stall)
    } else if pulse.burst() is some(surplus) {
      burst = Burst { time: pulse.slot.steepest, surplus }
      is_linked = episodes.last() is some(last)
        and is_soon_after(last, burst, trace)
        and match last.stall {
          some(_) => last.owed() - last.caught_up() >= max(pulse.size / 2, 1)
          none => recent.any(it => it.burst() is not none)
        }

      add_burst(edit episodes, burst, is_linked)
    }
  }

  episodes
}

fn add_miss(edit episodes: List<Episode>, pulse: Pulse, is_same_stall: Bool) {
  var stall = Stall { from: pulse.due, to: pulse.due, missed: 1, owed: pulse.owed() }
  if is_same_stall and episodes.pop()?.stall is some(earlier) {
    stall = Stall {
      ..earlier,
      to: pulse.due,
      missed: earlier.missed + 1,
      owed: earlier.owed + pulse.owed(),
    }
  }

  episodes.push(Episode { start: stall.from, end: stall.to, stall, bursts: [] })
}

fn add_burst(edit episodes: List<Episode>, burst: Burst, is_linked: Bool) {
  fresh = Episode { start: burst.time, end: burst.time, stall: none, bursts: [] }
  var episode = if is_linked { episodes.pop() else fresh } else { fresh }
  episode.bursts.push(burst)
  episode.end = max(episode.end, burst.time)
  episodes.push(episode)
}

fn is_soon_after(episode: Episode, burst: Burst, trace: Trace) -> Bool {
  is_same_run = trace.points[trace.index_at(burst.time)].run_start <= trace.index_at(episode.end)
  is_same_run and burst.time - episode.end <= longest_wait
}

// The episodes that overlap the time after `from`, up to and including `to`.
pub fn during(episodes: [Episode], from: Seconds, to: Seconds) -> List<Episode> {
  episodes.filter(episode => episode.end > from and episode.start <= to)
}
