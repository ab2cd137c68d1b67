// Turns the points of the record into lines.
import ../rules/schedule { Schedule }
import ../rules/trace { Point }
import ../rules/units { Seconds }
import ./axis { Axis }

// A line is thinned to about this many groups of points, which is as many as a screen can show.
const detail = 700

pub data Vertex { time: Seconds, value: Int }

// A line has a piece for each run, since nothing is known about what happened across a break.
pub data Line { pieces: List<List<Vertex>> }

// Each group keeps its lowest and highest point, so thinning never hides a spike.
pub fn line(points: [Point], value: fn(Point) -> Int) -> Line {
  group_size = max(points.size / detail, 1)
  var pieces = List<List<Vertex>>()
  for run in points.chunks_by(point => point.run_start) {
    var piece = [0].map(i => vertex(run[i], value))
    for group in run[1..].chunks(group_size) {
      lowest = group.find_min_by(point => value(point)) else continue
      highest = group.find_max_by(point => value(point)) else continue
      piece.push(vertex(group[min(lowest, highest)], value))
      if lowest != highest { piece.push(vertex(group[max(lowest, highest)], value)) }
    }

    if piece[piece.size - 1].time != run[run.size - 1].time {
      piece.push(vertex(run[run.size - 1], value))
    }

    pieces.push(piece)
  }

  Line { pieces }
}

fn vertex(point: Point, value: fn(Point) -> Int) -> Vertex {
  Vertex { time: point.time, value: value(point) }
}

// A running total that's zero at the point `origin`, and that picks up after each break where it
// left off.
pub fn total(points: [Point], origin: Int, value: fn(Point) -> Int) -> Line {
  var joined = line(points, value)
  var reached = 0, zero = 0
  for edit piece in joined.pieces {
    shift = reached - piece[0].value
    if piece[0].time <= points[origin].time { zero = value(points[origin]) + shift }
    for edit corner in piece { corner.value += shift }
    reached = piece[piece.size - 1].value
  }

  for edit piece in joined.pieces {
    for edit corner in piece { corner.value -= zero }
  }

  joined
}

// The commanded rate, as steps from the start to `end`.
pub fn rates(schedule: Schedule, end: Seconds) -> Line {
  var steps = List<Vertex>(), rate = schedule.rate_at(0)
  steps.push(Vertex { time: 0, value: rate })
  for change in schedule.changes {
    if change.time <= 0 { continue }
    steps.push(Vertex { time: change.time, value: rate })
    rate = change.rate
    steps.push(Vertex { time: change.time, value: rate })
  }

  steps.push(Vertex { time: end, value: rate })
  Line { pieces: [steps] }
}

pub fn Line.values(self) -> List<Int> { @pieces.flat_map(piece => piece.map(it => it.value)) }

// The line as an SVG path.
pub fn Line.path(self, across: Axis, up: Axis) -> Text {
  @pieces.map(piece => "M{corners(piece, across, up)}").join("")
}

// The area between the line and zero, as an SVG path.
pub fn Line.area(self, across: Axis, up: Axis) -> Text {
  @pieces
    .map(piece => "M{across.at(piece[0].time)},{up.at(0)} {corners(piece, across, up)}V{up.at(0)}Z")
    .join("")
}

fn corners(piece: [Vertex], across: Axis, up: Axis) -> Text {
  piece.map(it => "{across.at(it.time)},{up.at(it.value)}").join(" ")
}
