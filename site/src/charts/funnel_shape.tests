import ../files/assembly
import ../files/log
import ../rules/inputs { Settings }
import ../rules/passes { analyze }
import ../rules/units { Strength }

data Step { seconds: u8, weight: i32, shift: u8, rate: u32?, is_reset: Bool }

// The weights and rates go right up to what a file may have.
fn csv_of(steps: [Step]) -> Text {
  var text = "time_s,weight_ug,rate_u_h,event\n", time = 0
  for step in steps {
    time += step.seconds % 70
    weight = Int(step.weight) % 1_000_000_001 / (1 << (step.shift % 32))
    rate = step.rate.map(it => "{F64(it % 100_001) / 1000.0}") else ""
    text.add(
      "{time},{weight},{rate},{if step.is_reset and step.shift < 32 { "reset" } else { "" }}\n"
    )
  }

  text
}

test "any recording that's accepted has a funnel that fits its chart" (
  steps: List<Step>,
  strength: Strength,
  scale: Scale,
) {
  file = log.read("wild.csv", csv_of(steps)) catch _ { return }
  recording = assembly.assemble(file, :logged(Frozen.of(file))) catch _ { return }
  found = analyze(recording, Settings { strength }) catch _ { return }
  drawn = columns(funnel.usual_rungs(found.trace, found.measure(scale)))
  up = errors(drawn, scale)
  expect error_ticks(up, scale).any(tick => tick.is_zero)
  for column in drawn {
    expect 0.0 <= column.left < column.x < column.right <= 100.0
    expect 0.0 < up.at(column.excess) <= up.at(column.shortfall) < 100.0
    expect not words.error(column.excess, scale).is_empty()
  }
}
