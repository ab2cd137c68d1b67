// What each pulse, and the water in each long stop, shows of a stall or a burst.
import ./pulses { Pulse }
import ./strays { Stray }
import ./trace { Point }
import ./units { Dose, Seconds }

// A pulse is `unresolved` if it's too small to resolve, but is taken into a stall.
pub type Kind = quiet | missed | unresolved | burst | stray

// `dose` is what a pulse left undelivered, or what a burst gave beyond what was due. `size` is that
// of a pulse at the time.
pub type Sign {
  pub readonly kind: Kind,
  pub readonly time: Seconds,
  pub readonly size: Dose,
  pub readonly dose: Dose,
}
  claim if @kind is :missed | :unresolved { @dose > 0 }

pub fn Sign.is_owed(self) -> Bool { @kind is :missed | :unresolved }
pub fn Sign.is_burst(self) -> Bool { @kind is :burst | :stray }

// The signs are in the order of their slots. A pulse that's hidden by a bolus shows nothing either
// way, so it has none, and can neither add to a stall nor end one.
pub fn of(all: [Pulse], strays: [Stray], points: [Point]) -> List<Sign> {
  claim account_for(result, all, strays, points)

  pulses = all.filter(pulse => not pulse.is_hidden)
  var signs = List<Sign>(), taken = 0
  own = of_pulses(pulses, points)
  for i, sign in own {
    invariant 0 <= taken <= strays.size and signs.filter(it => it.kind != :stray) == own[..i]
    invariant signs.filter(it => it.kind == :stray) == strays[..taken].map(of_stray)

    while strays.get(taken) is some(stray) and stray.slot.first < pulses[i].slot.first {
      invariant 0 <= taken <= strays.size and signs.filter(it => it.kind != :stray) == own[..i]
      invariant signs.filter(it => it.kind == :stray) == strays[..taken].map(of_stray)

      signs.push(of_stray(stray))
      taken += 1
    }

    signs.push(sign)
  }

  signs + strays[taken..].map(of_stray)
}

// Whether each pulse that isn't hidden, and each stray, has one sign.
pub spec fn account_for(signs: [Sign], pulses: [Pulse], strays: [Stray], points: [Point]) -> Bool {
  are_shown(signs.filter(it => it.kind != :stray), pulses.filter(it => not it.is_hidden), points)
    and signs.filter(it => it.kind == :stray) == strays.map(of_stray)
}

fn of_stray(stray: Stray) -> Sign {
  Sign { kind: :stray, time: stray.slot.steepest, size: stray.size, dose: stray.slot.gain }
}

fn of_pulses(pulses: [Pulse], points: [Point]) -> List<Sign> {
  claim are_shown(result, pulses, points)

  is_dry = pulses.map(pulse => seems_dry(pulse, points))
  is_missed = pulses.map(pulse => pulse.verdict == :missed)
  is_taken = runs_beside(is_missed, is_dry)
  List.filled_by(pulses.size, i => sign_of(pulses[i], is_taken[i]))
}

fn sign_of(pulse: Pulse, is_taken: Bool) -> Sign {
  require not is_taken or 2 * pulse.slot.gain < pulse.size

  size = pulse.size
  if pulse.burst() is some(surplus) {
    Sign { kind: :burst, time: pulse.slot.steepest, size, dose: surplus }
  } else if pulse.verdict == :missed {
    Sign { kind: :missed, time: pulse.due, size, dose: pulse.owed() }
  } else if is_taken {
    Sign { kind: :unresolved, time: pulse.due, size, dose: size - pulse.slot.gain }
  } else {
    Sign { kind: :quiet, time: pulse.due, size, dose: 0 }
  }
}

// Whether a pulse that's too small to resolve was wholly in view, and under half of it landed. A
// slot with no reading of its own gains nothing whatever lands, so the next reading speaks for it.
// If that shows water, the pulse is among what was due there, and mustn't be owed as well.
fn seems_dry(pulse: Pulse, points: [Point]) -> Bool {
  slot = pulse.slot
  pulse.verdict == :too_small
    and slot.is_whole
    and 2 * slot.gain < pulse.size
    and (slot.first < slot.last
      or (points.get(slot.last) is some(before)
        and points.get(slot.last + 1) is some(after)
        and 2 * (after.delivered - before.delivered) < pulse.size))
}

// For each pulse, whether it's in a run of dry ones that touches a missed one.
fn runs_beside(is_missed: [Bool], is_dry: [Bool]) -> List<Bool> {
  require is_missed.size == is_dry.size
  claim result.size == is_dry.size
  claim every i, is_taken in result {
    is_taken == (follows_a_miss(is_missed, is_dry, i) or precedes_a_miss(is_missed, is_dry, i))
  }

  count = is_dry.size
  var follows = List.filled(count, false), precedes = List.filled(count, false)
  for i in 1..count {
    invariant every other, flag in follows {
      flag == (other < i and follows_a_miss(is_missed, is_dry, other))
    }

    follows[i] = is_dry[i] and (is_missed[i - 1] or follows[i - 1])
  }

  for i in reverse 1..count {
    invariant every other, flag in precedes {
      flag == (other >= i - 1 and precedes_a_miss(is_missed, is_dry, other))
    }

    precedes[i - 1] = is_dry[i - 1] and (is_missed[i] or precedes[i])
  }

  List.filled_by(count, i => follows[i] or precedes[i])
}

spec fn follows_a_miss(is_missed: [Bool], is_dry: [Bool], i: Int) -> Bool {
  any miss in 0..i {
    is_missed[miss] and every other in miss + 1..i + 1 { is_dry[other] }
  }
}

spec fn precedes_a_miss(is_missed: [Bool], is_dry: [Bool], i: Int) -> Bool {
  any miss in i + 1..is_missed.size {
    is_missed[miss] and every other in i..miss { is_dry[other] }
  }
}

// Whether each pulse has one sign. A pulse owes what it was to give, less what landed in its slot,
// and a burst gave what landed in its slot, less what was due there.
spec fn are_shown(signs: [Sign], pulses: [Pulse], points: [Point]) -> Bool {
  is_dry = pulses.map(pulse => seems_dry(pulse, points))
  is_missed = pulses.map(pulse => pulse.verdict == :missed)
  signs.size == pulses.size and every i, sign in signs {
    pulse = pulses[i]
    is_taken = follows_a_miss(is_missed, is_dry, i) or precedes_a_miss(is_missed, is_dry, i)
    sign.size == pulse.size
      and sign.kind != :stray
      and (sign.kind == :missed) == (pulse.verdict == :missed)
      and (sign.kind == :unresolved) == is_taken
      and (sign.kind == :burst) == pulse.is_burst()
      and (if sign.is_owed() {
        sign.time == pulse.due and sign.dose == pulse.size - pulse.slot.gain
      })
      and (if sign.is_burst() {
        sign.time == pulse.slot.steepest and sign.dose == pulse.surplus()
      })
  }
}
