// The stretches of the record over which boluses are measured.
import ./boluses { Queue, Timing, Turn }
import ./trace { Point, Trace }
import ./units { Dose, Seconds }

// The `count` boluses from the turn `first` on, which are measured as one and add up to `dose`.
// `time` is when the first was logged, and `timing` is that one's. `from` and `to` are the times of
// two readings, unless the span reaches outside the record.
pub data BolusSpan {
  time: Seconds,
  timing: Timing,
  first: Int,
  count: Int,
  dose: Dose,
  from: Seconds,
  to: Seconds,
}

pub fn find(trace: Trace, queue: Queue) -> List<BolusSpan> {
  require trace.points.size > 0
  claim are_true(result, trace, queue) and result.size <= queue.turns.size

  var spans = List<BolusSpan>()
  for i, turn in queue.turns {
    invariant every span in spans { is_true(span, trace, queue) }
    invariant are_in_order(spans) and take_in(spans, i, trace, queue)
    invariant if spans.last() is some(last) { last.first + last.count == i }

    if turn.settled <= trace.points[0].time { continue }
    (from, to) = (trace.read_before(turn.opens), trace.read_by(turn.settled))
    var span = BolusSpan {
      time: turn.bolus.time,
      timing: turn.timing,
      first: i,
      count: 1,
      dose: turn.bolus.dose,
      from,
      to,
    }

    if spans.last() is some(last) and from < last.to {
      span = BolusSpan { ..last, count: last.count + 1, dose: last.dose + span.dose, to }
      _ = spans.pop()
    }

    spans.push(span)
  }

  spans
}

// Whether each bolus is in just one span, unless it had settled by the first reading, and no two
// spans overlap.
pub spec fn are_true(spans: [BolusSpan], trace: Trace, queue: Queue) -> Bool {
  (every span in spans { is_true(span, trace, queue) })
    and are_in_order(spans)
    and take_in(spans, queue.turns.size, trace, queue)
}

pub spec fn are_in_order(spans: [BolusSpan]) -> Bool {
  (every span in spans { span.from < span.to }) and every later in 0..spans.size {
    every earlier in 0..later {
      spans[earlier].to <= spans[later].from
        and spans[earlier].first + spans[earlier].count <= spans[later].first
    }
  }
}

// Whether the spans have those of the first `count` boluses that are in the record, and no others.
spec fn take_in(spans: [BolusSpan], count: Int, trace: Trace, queue: Queue) -> Bool {
  every i, turn in queue.turns {
    (i < count and is_in_record(turn, trace)) == any span in spans { span.has(i) }
  }
}

pub spec fn BolusSpan.has(self, turn: Int) -> Bool { @first <= turn < @first + @count }

// Whether it takes in the time from the point before point `i` to that one.
pub spec fn BolusSpan.covers(self, points: [Point], i: Int) -> Bool {
  0 < i < points.size and @from < points[i].time and points[i - 1].time < @to
}

// The spans are just the stretches that the trace marks as being in one.
pub proof fn match_the_marks(spans: [BolusSpan], trace: Trace, queue: Queue, i: Int) {
  require are_true(spans, trace, queue) and 0 < i < trace.points.size
  claim (any span in spans { span.covers(trace.points, i) }) == any turn in queue.turns {
    turn.opens < trace.points[i].time and trace.points[i - 1].time < turn.settled
  }
}

// Two spans meet only at a reading, so the time between two readings is never in both.
pub proof fn share_nothing(spans: [BolusSpan], trace: Trace, queue: Queue, i: Int) {
  require are_true(spans, trace, queue)
  claim every later in 0..spans.size {
    every earlier in 0..later {
      not (spans[earlier].covers(trace.points, i) and spans[later].covers(trace.points, i))
    }
  }
}

// A bolus that's logged from the first reading on, or is still running then, is in just one span.
pub proof fn have_it_once(spans: [BolusSpan], trace: Trace, queue: Queue, n: Int) {
  require are_true(spans, trace, queue) and 0 <= n < queue.turns.size and trace.points.size > 0
  require max(queue.turns[n].bolus.time, queue.turns[n].to) >= trace.points[0].time
  claim any i, span in spans {
    span.has(n) and every other in 0..spans.size { other == i or not spans[other].has(n) }
  }
}

// If no bolus is under way between any two of these readings, then none is at any time between
// them.
pub proof fn stay_clear(trace: Trace, queue: Queue, first: Int, last: Int) {
  spec points = trace.points

  require 0 <= first < last < points.size
  require every i in first + 1..last + 1 {
    every turn in queue.turns {
      points[i].time <= turn.opens or turn.settled <= points[i - 1].time
    }
  }

  claim every turn in queue.turns {
    points[last].time <= turn.opens or turn.settled <= points[first].time
  }

  if first + 1 < last { stay_clear(trace, queue, first, last - 1) }
}

spec fn is_in_record(turn: Turn, trace: Trace) -> Bool {
  trace.points.size > 0 and turn.settled > trace.points[0].time
}

// A span runs from the last reading by the time that its first bolus opens, to the first that's the
// settling time after its last one's end. Each of its boluses is there because it overlaps the one
// before, so it has no stretch between two readings that's free of them.
spec fn is_true(span: BolusSpan, trace: Trace, queue: Queue) -> Bool {
  (turns, end) = (queue.turns, span.first + span.count)
  0 <= span.first < end <= turns.size
    and span.time == turns[span.first].bolus.time
    and span.timing == turns[span.first].timing
    and span.dose == turns[span.first..end].sum(turn => turn.bolus.dose)
    and span.dose > 0
    and span.from == trace.read_before(turns[span.first].opens)
    and span.to == trace.read_by(turns[end - 1].settled)
    and (every i in 1..trace.points.size {
      if span.covers(trace.points, i) {
        any turn in turns {
          turn.opens < trace.points[i].time and trace.points[i - 1].time < turn.settled
        }
      }
    })
    and every i in span.first + 1..end {
      trace.read_before(turns[i].opens) < trace.read_by(turns[i - 1].settled)
    }
}
