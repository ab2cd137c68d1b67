// The pump's clock may be a little out from the balance's, and run a little slow or fast.
import ./commands { Command, Neighbors, are_between, are_in_order }
import ./units { Seconds, minute }

// Two clocks may be this far apart and still count as one. So the pump's water may land this long
// before it was told to run, and two files' dates may differ by as much.
pub const clock_slack: Seconds = minute

pub const billion = 1_000_000_000

// This is a little over 0.1%, so that a drift of just that much can be fitted from both sides.
pub const most_slowness = 1_100_000

// How much longer the pump's seconds are than the balance's, in billionths.
pub type Slowness = Int where -most_slowness <= it <= most_slowness

// The two clocks are taken to agree at the first reading.
pub data Drift { slowness: Slowness = 0 }

// What the balance's clock says when the pump's says this.
pub fn Drift.at(self, time: Seconds) -> Seconds {
  claim result == @on_balance(time)

  time + time * @slowness / billion
}

pub spec fn Drift.on_balance(self, time: Seconds) -> Seconds {
  time + time * @slowness / 1_000_000_000
}

// A drift never changes the order of two times, and hardly changes the wait between them.
pub proof fn keeps_order(drift: Drift, from: Seconds, to: Seconds) {
  require from <= to
  claim 100 * (drift.on_balance(to) - drift.on_balance(from)) >= 99 * (to - from - 2)
  claim drift.on_balance(from) <= drift.on_balance(to)
}

// The same pulses, due by the balance's clock.
pub fn Drift.moved(self, commands: [Command], outside: Neighbors) -> (List<Command>, Neighbors) {
  proved require are_in_order(commands) and are_between(commands, outside)
  claim @moves(commands, outside, result.0, result.1)
  claim are_in_order(result.0) and are_between(result.0, result.1)

  moved =
    commands.map(it => Command { due: @at(it.due), size: it.size, slip: @at(it.due) - it.due })
  prove every later in 0..moved.size {
    every earlier in 0..later { moved[earlier].due <= moved[later].due }
  } by {
    keeps_order(self, commands[earlier].due, commands[later].due)
  }

  (
    moved,
    Neighbors {
      before: outside.before.map(it => @at(it)),
      after: outside.after.map(it => @at(it)),
    },
  )
}

pub spec fn Drift.moves(
  self,
  commands: [Command],
  outside: Neighbors,
  moved: [Command],
  around: Neighbors,
) -> Bool {
  around.before == outside.before.map(it => @on_balance(it))
    and around.after == outside.after.map(it => @on_balance(it))
    and moved.size == commands.size
    and every i, command in commands {
      moved[i].size == command.size
        and moved[i].due == @on_balance(command.due)
        and moved[i].due - moved[i].slip == command.due
    }
}

expect [-3600, 0, 999, 259_200].map(it => Drift { slowness: 1_000_000 }.at(it))
  == [-3603, 0, 999, 259_459]
