// The stretches of the record over which boluses are measured.
import ./boluses { Queue, Turn }
import ./trace { Trace }
import ./units { Dose, Seconds }

// The `count` boluses from the turn `first` on, which are measured as one and add up to `dose`.
// `time` is when the first was logged. `from` and `to` are the times of two readings, unless the
// span reaches outside the record.
pub data BolusSpan { time: Seconds, first: Int, count: Int, dose: Dose, from: Seconds, to: Seconds }

pub fn find(trace: Trace, queue: Queue) -> List<BolusSpan> {
  require trace.points.size > 0
  claim are_true(result, trace, queue)

  var spans = List<BolusSpan>()
  for i, turn in queue.turns {
    if turn.to + queue.settling <= trace.points[0].time { continue }
    (from, to) = (trace.read_before(turn.from), trace.read_by(turn.to + queue.settling))
    var span = BolusSpan {
      time: turn.bolus.time,
      first: i,
      count: 1,
      dose: turn.bolus.dose,
      from,
      to,
    }

    if spans.last() is some(last) and from < last.to {
      span = BolusSpan { ..last, count: last.count + 1, dose: last.dose + span.dose, to }
      _ = spans.pop()
    }

    spans.push(span)
  }

  spans
}

// Whether each bolus is in just one span, unless it had settled by the first reading, and no two
// spans overlap.
pub spec fn are_true(spans: [BolusSpan], trace: Trace, queue: Queue) -> Bool {
  (every span in spans { is_true(span, trace, queue) })
    and (every later in 0..spans.size {
      every earlier in 0..later {
        spans[earlier].to <= spans[later].from
          and spans[earlier].first + spans[earlier].count <= spans[later].first
      }
    })
    and every i, turn in queue.turns {
      is_in_record(turn, trace, queue)
        == any span in spans { span.first <= i < span.first + span.count }
    }
}

pub spec fn is_in_record(turn: Turn, trace: Trace, queue: Queue) -> Bool {
  trace.points.size > 0 and turn.to + queue.settling > trace.points[0].time
}

// A span runs from the last reading by its first bolus's start, to the first that's the settling
// time after its last one's end. Each of its boluses is there because it overlaps the one before.
spec fn is_true(span: BolusSpan, trace: Trace, queue: Queue) -> Bool {
  (turns, end) = (queue.turns, span.first + span.count)
  0 <= span.first < end <= turns.size
    and span.time == turns[span.first].bolus.time
    and span.dose == turns[span.first..end].sum(turn => turn.bolus.dose)
    and span.dose > 0
    and span.from < span.to
    and span.from == trace.read_before(turns[span.first].from)
    and span.to == trace.read_by(turns[end - 1].to + queue.settling)
    and every i in span.first + 1..end {
      trace.read_before(turns[i].from) < trace.read_by(turns[i - 1].to + queue.settling)
    }
}
