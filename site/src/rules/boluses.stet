// The boluses that the pump was told to give, on top of its basal rate.
import ./clocks { Drift, clock_slack }
import ./units { Dose, Seconds, minute }

// `time` is when it was logged.
pub data Bolus { time: Seconds, dose: Dose } where dose > 0

// The dose that's given in each minute of a bolus.
pub type Speed = Int where it > 0
pub const usual_speed: Speed = 1_500_000

// How long a bolus's water may go on landing after its end.
pub type Settling = Int where 10 <= it <= 1800, "Give a time from 10 to 1,800 seconds."
pub const usual_settling: Settling = 120

// An `early` bolus is measured from a minute before its start. An `unclear` one came short, and the
// water in that minute may or may not be its own.
pub type Timing = on_time | early | unclear

// A bolus seldom lasts whole seconds, so its `start` is counted in ticks, and no rounding builds up
// along a queue. A second has as many ticks as the speed, so each millionth of a unit takes 60.
// `from` and `to` are the whole seconds around it. By the balance's clock it may run from `opens`
// to `closes`, and `settled` is the settling time after that. `earlier` adds up the boluses before
// it.
pub data Turn {
  bolus: Bolus,
  start: Int,
  from: Seconds,
  to: Seconds,
  timing: Timing,
  opens: Seconds,
  closes: Seconds,
  settled: Seconds,
  earlier: Dose,
}

fn Turn.end(self) -> Int { @start + minute * @bolus.dose }

pub type Queue {
  pub readonly speed: Speed = usual_speed,
  pub readonly settling: Settling = usual_settling,
  pub readonly drift: Drift = Drift {},
  pub readonly turns: List<Turn> = [],
}
  claim are_queued(@turns, @speed)
  claim every turn in @turns { turn.settled == turn.closes + @settling }
  claim are_placed(@turns, @drift)

pub fn Queue.new() -> Queue { Queue {} }

// A bolus that `timings` doesn't have is on time.
pub fn Queue.of(
  boluses: [Bolus],
  speed: Speed,
  settling: Settling,
  timings: [Timing] = [],
  drift: Drift = Drift {},
) -> Queue {
  claim result.speed == speed and result.settling == settling and result.drift == drift
  claim result.turns.map(turn => turn.bolus) == boluses

  var turns = List<Turn>(), earlier = 0
  for i, bolus in boluses {
    invariant are_queued(turns, speed) and turns.map(turn => turn.bolus) == boluses[..i]
    invariant are_placed(turns, drift)
    invariant earlier == turns.sum(turn => turn.bolus.dose)

    logged = bolus.time * speed
    start = max(logged, turns.last()?.end() else logged)
    (from, to) = (start.floor_div(speed), (start + minute * bolus.dose).ceil_div(speed))
    timing = timings.get(i) else :on_time
    earliest = min(from, drift.at(from)) - if timing == :early { clock_slack } else { 0 }
    opens = max(earliest, turns.last()?.opens else earliest)
    closes = max(to, drift.at(to))
    turns.push(Turn {
      bolus,
      start,
      from,
      to,
      timing,
      opens,
      closes,
      settled: closes + settling,
      earlier,
    })

    earlier += bolus.dose
  }

  Queue { speed, settling, drift, turns }
}

// Whether each bolus starts when it's logged or when the one before it ends, whichever is later.
spec fn are_queued(turns: [Turn], speed: Speed) -> Bool {
  (every i, turn in turns {
    logged = turn.bolus.time * speed
    turn.start == (if i == 0 { logged } else { max(logged, end_of(turns[i - 1])) })
      and turn.from * speed <= turn.start < (turn.from + 1) * speed
      and (turn.to - 1) * speed < end_of(turn) <= turn.to * speed
      and turn.from < turn.to
      and turn.earlier == turns[..i].sum(it => it.bolus.dose)
  })
    and every later in 0..turns.size {
      every earlier in 0..later {
        end_of(turns[earlier]) <= turns[later].start
          and turns[earlier].from <= turns[later].from
          and turns[earlier].to <= turns[later].to
      }
    }
}

// Whether each bolus opens at its start and closes at its end, by whichever clock gives it longer.
// It opens a minute sooner if it's early, but never before an earlier one.
spec fn are_placed(turns: [Turn], drift: Drift) -> Bool {
  (every i, turn in turns {
    earliest = min(turn.from, drift.on_balance(turn.from))
      - if turn.timing == :early { 60 } else { 0 }
    turn.opens <= turn.from
      and turn.opens == (if i == 0 { earliest } else { max(earliest, turns[i - 1].opens) })
      and turn.closes == max(turn.to, drift.on_balance(turn.to))
  })
    and every later in 0..turns.size {
      every earlier in 0..later {
        turns[earlier].opens <= turns[later].opens and turns[earlier].closes <= turns[later].closes
      }
    }
}

spec fn end_of(turn: Turn) -> Int { turn.start + 60 * turn.bolus.dose }

// Each bolus is commanded evenly from its start, until all of it has been.
pub spec fn Queue.dose_by(self, time: Seconds) -> Dose { given_by(@turns, time * @speed) }

spec fn given_by(turns: [Turn], tick: Int) -> Dose {
  turns.sum(turn => min(max(tick - turn.start, 0) / 60, turn.bolus.dose))
}

// The commanded dose never goes down, so a bolus can only add to a window's.
pub proof fn never_falls(queue: Queue, from: Seconds, to: Seconds) {
  require from <= to
  claim queue.dose_by(from) <= queue.dose_by(to)
}

// The dose that the boluses have commanded by this time.
pub fn Queue.commanded_by(self, time: Seconds) -> Dose {
  claim result == @dose_by(time)

  tick = time * @speed
  count = @turns.partition_point(turn => turn.start <= tick)
  if count == 0 { return 0 }
  turn = @turns[count - 1]
  prove given_by(@turns[..count - 1], tick) == turn.earlier
  turn.earlier + min((tick - turn.start) / minute, turn.bolus.dose)
}

// Whether some time between these two is after a bolus opens, and less than `wait` after it closes.
pub fn Queue.is_busy(self, from: Seconds, to: Seconds, wait: Seconds) -> Bool {
  claim result == any turn in @turns { turn.opens < to and from < turn.closes + wait }

  next = @turns.partition_point(turn => turn.closes + wait <= from)
  @turns.get(next) is some(turn) and turn.opens < to
}

// Whether any bolus has yet to settle at this time.
pub fn Queue.lasts_past(self, time: Seconds) -> Bool {
  claim result == any turn in @turns { turn.settled > time }

  @turns.last() is some(turn) and turn.settled > time
}
