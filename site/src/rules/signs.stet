// What each pulse shows of a stall or a burst.
import ./pulses { Pulse }
import ./units { Dose, Seconds }

pub type Kind = quiet | missed | burst

// `dose` is what a pulse left undelivered, or what a burst gave beyond what was due. `size` is that
// of a pulse at the time.
pub type Sign {
  pub readonly kind: Kind,
  pub readonly time: Seconds,
  pub readonly size: Dose,
  pub readonly dose: Dose,
}
  claim if @kind == :missed { @dose > 0 }

pub fn Sign.is_owed(self) -> Bool { @kind == :missed }
pub fn Sign.is_burst(self) -> Bool { @kind == :burst }

pub fn of(pulses: [Pulse]) -> List<Sign> {
  claim are_shown(result, pulses)

  pulses.map(pulse => sign_of(pulse))
}

fn sign_of(pulse: Pulse) -> Sign {
  size = pulse.size
  if pulse.burst() is some(surplus) {
    Sign { kind: :burst, time: pulse.slot.steepest, size, dose: surplus }
  } else if pulse.verdict == :missed {
    Sign { kind: :missed, time: pulse.due, size, dose: pulse.owed() }
  } else {
    Sign { kind: :quiet, time: pulse.due, size, dose: 0 }
  }
}

// Whether each pulse has one sign. A pulse owes what it was to give, less what landed in its slot,
// and a burst gave what landed in its slot, less what was due there.
pub spec fn are_shown(signs: [Sign], pulses: [Pulse]) -> Bool {
  signs.size == pulses.size and every i, sign in signs {
    pulse = pulses[i]
    sign.size == pulse.size
      and (sign.kind == :missed) == (pulse.verdict == :missed)
      and (sign.kind == :burst) == pulse.is_burst()
      and (if sign.is_owed() {
        sign.time == pulse.due and sign.dose == pulse.size - pulse.slot.gain
      })
      and (if sign.is_burst() {
        sign.time == pulse.slot.steepest and sign.dose == pulse.surplus()
      })
  }
}
