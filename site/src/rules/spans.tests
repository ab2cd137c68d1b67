import ./boluses { Bolus }
import ./helpers { traced, weighed }
import ./units { one_unit }

// The readings are every 10 s from 0 to 1,000. Each bolus is 1 U, which takes 40 s, and settles in
// 120 more. The answer has each span's two ends, and how many boluses it has.
fn spans_of(times: [Seconds]) -> List<(Seconds, Seconds, Int)> {
  queue = Queue.of(times.map(time => Bolus { time, dose: one_unit }), 1_500_000, 120)
  find(traced(weighed(List.filled(101, 0)), []), queue).map(it => (it.from, it.to, it.count))
}

test spans_of {
  []              => []
  [100]           => [(100, 260, 1)]
  [109]           => [(100, 270, 1)]
  [100, 260]      => [(100, 260, 1), (260, 420, 1)]
  [100, 259]      => [(100, 420, 2)]
  [101, 269]      => [(100, 430, 2)]
  [100, 100, 290] => [(100, 450, 3)]
  [-160, 500]     => [(500, 660, 1)]
  [-159]          => [(-159, 10, 1)]
  [-170, -170]    => [(-130, 30, 1)]
  [840, 1000]     => [(840, 1000, 1), (1000, 1160, 1)]
  [990, 995]      => [(990, 1190, 2)]
}
