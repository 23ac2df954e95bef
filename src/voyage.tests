import ./sketch { canal }

// Sails east and west, from (1, 1) to a dock at (4, 1). There's a current at (7, 1).
fn sail_canal(speeds: [Int]) -> Voyage {
  var chart = canal()
  chart.currents[Vector(7, 1)] = Vector(1, 0)
  sail(chart, Vector(1, 1), Vector(4, 1), speeds.map(x => Vector(x, 0)))
}

test "a log docks once it's at rest on the dock, and later speeds aren't sailed" {
  voyage = sail_canal([1, 1, 1, 0, 0, 9])
  expect voyage.ending is :docked and voyage.track.map(point => point.x) == [1, 2, 3, 4, 4]
}

test "a log that runs out is unfinished, even on the dock or at rest" {
  expect sail_canal([]) == Voyage { track: [Vector(1, 1)], ending: :unfinished }
  expect sail_canal([1, 1, 1]).ending is :unfinished
  expect sail_canal([1, 1, 0]).ending is :unfinished
}

test "stopping on the dock too suddenly doesn't count" {
  voyage = sail_canal([1, 2, 0])
  expect voyage.ending is :oversteered(turn) and turn.steer == Vector(-2, 0)
  expect voyage.track.size == 3
}

test "a current's push isn't steering, and ignoring it is" {
  expect sail_canal([1, 2, 3, 3]).ending is :unfinished
  expect sail_canal([1, 2, 3, 2]).ending is :oversteered(turn)
    and turn.steer == Vector(-2, 0)
    and turn.push == Vector(1, 0)
}

test "a move that touches land isn't made, and steering is checked first" {
  voyage = sail_canal([-1, 1])
  expect voyage.ending is :aground(turn) and turn.from == Vector(1, 1) and turn.to == Vector(0, 1)
  expect voyage.track == [Vector(1, 1)]
  expect sail_canal([each(-2, -999_999_999)]).ending is :oversteered(_)
}
