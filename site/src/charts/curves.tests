import ../rules/helpers { traced, weighed }

test "a total is zero at its origin, and carries on across a reset without joining it" {
  points = traced(weighed([5000, 5100, 5300, 0, 400]), []).points
  line = total(points, 3, point => point.weight)
  expect line.pieces.map(piece => piece.map(it => it.value)) == [[-300, -200, 0], [0, 400]]
  across = Axis { start: 0.0, end: 40.0 }
  expect line.path(across, Axis { start: 700.0, end: -300.0 }) == "M0,100 25,90 50,70M75,70 100,30"
}

test "thinning keeps both ends, and a spike of one reading" {
  weights = List.filled_by(10_000, i => if i == 4321 { 900 } else if i == 777 { -900 } else { 0 })
  thinned = line(traced(weighed(weights), []).points, point => point.weight)
  [piece] = thinned.pieces else panic("there's no break")
  expect piece.size < 1500 and piece[0].time == 0 and piece[piece.size - 1].time == 99_990
  expect piece.filter(it => it.value != 0)
    == [Vertex { time: 7770, value: -900 }, Vertex { time: 43_210, value: 900 }]
}

test "a rate is drawn level until the next" {
  line = rates(Schedule.of([(10, 4), (30, 2)]), 50)
  expect line.path(Axis { start: 0.0, end: 50.0 }, Axis { start: 4.0, end: 0.0 })
    == "M0,100 20,100 20,0 60,0 60,50 100,50"
  expect rates(Schedule.of([(-20, 9), (-10, 4)]), 50).values() == [4, 4]
}
