import ./commands { Command }
import ./helpers { dripped, pulse_weight, searched, traced, weighed }
import ./pulses

// Each count is how many pulses' worth landed when one was due.
fn episodes_of(counts: [Int], reset_at: Int = 9999) -> List<Episode> {
  var weights = dripped(counts.map(count => count * pulse_weight))
  for i in reset_at..weights.size { weights[i] -= 50_000 }
  trace = traced(weighed(weights), [])
  find(trace, signs.of(searched(weighed(weights), counts.size).pulses, [], trace.points))
}

// The pulses in each episode's stall, and how many each of its bursts gave back.
fn outline(episodes: [Episode]) -> List<(Int, List<Int>)> {
  episodes.map(it => (it.stalled(), it.bursts.map(burst => (burst.surplus + 25_000) / 50_000)))
}

test "a stall is measured with the bursts that repay it" {
  episodes = episodes_of([1, 0, 0, 0, 1, 3, 2, 1])
  expect outline(episodes) == [(3, [2, 1])]
  expect episodes[0].stall
    == some(Stall { from: 360, to: 720, count: 3, unresolved: 0, owed: 150_000 })
  expect (episodes[0].start, episodes[0].end, episodes[0].delay()) == (360, 1260, some(720))
  expect during(episodes, 1260, 2000).is_empty() and during(episodes, 0, 360).size == 1
}

test "a burst stands alone if nothing is owed" {
  expect outline(episodes_of([1, 2, 1, 0, 2, 3, 1])) == [(0, [1]), (1, [1]), (0, [2])]
}

test "a burst after more than an hour, or after a reset, isn't a catch-up" {
  expect outline(episodes_of([1, 0] + List.filled(19, 1) + [2])) == [(1, [1])]
  expect outline(episodes_of([1, 0] + List.filled(20, 1) + [2])) == [(1, []), (0, [1])]
  expect outline(episodes_of([1, 0, 1, 1, 2, 1], reset_at: 60)) == [(1, []), (0, [1])]
}

test "a steady pump has no episodes" { expect episodes_of([1, 1, 1]).is_empty() }

test "a stall outlasts a pulse or two that get through, but not three, or a burst" {
  expect outline(episodes_of([1, 0, 0, 1, 1, 0, 4, 1])) == [(3, [3])]
  expect outline(episodes_of([1, 0, 1, 1, 1, 0, 1])) == [(1, []), (1, [])]
  expect outline(episodes_of([1, 0, 2, 0, 1])) == [(1, [1]), (1, [])]
}

test "bursts that come together with no stall are one episode" {
  expect outline(episodes_of([1, 4, 2, 1, 1, 1, 2, 1])) == [(0, [3, 1]), (0, [1])]
}

test "a burst that lands before the missed pulse was due doesn't run the stall backward" {
  // The balance's clock is 80 seconds behind the pump's, which is more than the last pulses are
  // apart.
  dues = [180, 360, 540, 720, 900, 1080, 1140, 1200]
  counts = [1, 1, 1, 1, 1, 1, 0, 2]
  weights =
    List.filled_by(130, i => counts[..dues.count(due => due - 80 <= i * 10)].sum() * pulse_weight)
  trace = traced(weighed(weights), [])
  found = pulses.find(trace, dues.map(due => Command { due, size: 50_000 }), 100).pulses
  episodes = find(trace, signs.of(found, [], trace.points))
  expect outline(episodes) == [(1, [1])]
  expect (episodes[0].start, episodes[0].end, episodes[0].delay()) == (1140, 1140, some(0))
}

// There's a pulse every three minutes for each letter. A capital is too small to resolve, and a
// small letter isn't. "m" doesn't come, "s" does, "h" half comes, and "x" doesn't come and has a
// reset in its slot. The answer is each stall's pulses, and how many of them were unresolved.
fn stalls_in(letters: Str) -> List<(Int, Int)> {
  plain = letters.lower_ascii().bytes.map(it => it)
  var weights = dripped(plain.map(it => if it == 's' { 500 } else if it == 'h' { 125 } else { 0 }))
  if plain.find('x') is some(at) {
    for i in 18 * (at + 1)..weights.size { weights[i] -= 50_000 }
  }

  commands = List.filled_by(letters.size, i => {
    Command { due: (i + 1) * 180, size: if letters[i] is 'A'..='Z' { 25_000 } else { 50_000 } }
  })

  trace = traced(weighed(weights), [])
  found = find(trace, signs.of(pulses.find(trace, commands, 10_000).pulses, [], trace.points))
  found.filter(it => it.stall is not none).map(it => (it.stalled(), it.unresolved()))
}

test stalls_in {
  "sMMmMMMs"  => [(6, 5)]
  "smMMMMms"  => [(6, 4)]
  "sMMMMs"    => []
  "sMsmsMs"   => [(1, 0)]
  "sMHMmMHMs" => [(3, 2)]
  "smMXMMs"   => [(2, 1)]
  "smMMXMMms" => [(6, 4)]
  "smMsssMms" => [(2, 1), (2, 1)]
}
