import ./sketch { canal, sketch }

fn lane(x: Int) -> Vector { Vector(x, 1) }

test "a boat on the dock still has to stop" {
  pilot = Pilot(canal(), lane(10))
  expect pilot.turns_to_go(lane(9), lane(10)) == 1
  expect pilot.best_speeds(lane(9), lane(10)) == [zero]
  expect pilot.turns_to_go(lane(10), lane(10)) == 0
  expect pilot.best_speeds(lane(10), lane(10)) == []
}

test "a boat that's too fast overshoots, or has no way to dock" {
  pilot = Pilot(canal(), lane(10))
  expect pilot.turns_to_go(lane(8), lane(10)) == 4
  expect pilot.turns_to_go(lane(7), lane(10)) is none
  expect pilot.best_speeds(lane(7), lane(10)) == []
}

test "a current pushes the same way whichever way the boat is going" {
  var chart = canal()
  expect Pilot(chart, lane(11)).turns_to_go(lane(1), lane(1)) == 7
  chart.currents[lane(2)] = Vector(1, 0)
  pilot = Pilot(chart, lane(11))
  expect pilot.turns_to_go(lane(1), lane(1)) == 6
  expect pilot.best_speeds(lane(1), lane(2)) == [Vector(3, 0)]
  expect Pilot(canal(), lane(1)).turns_to_go(lane(3), lane(2)) == 2
  expect Pilot(chart, lane(1)).turns_to_go(lane(4), lane(2)) == 2
}

test "speeds that tie are all listed, from either side of an island" {
  chart = sketch([
    "........",
    "........",
    "...##...",
    "...##...",
    "........",
    "........",
  ])

  pilot = Pilot(chart, Vector(7, 3))
  expect pilot.turns_to_go(Vector(1, 3), Vector(1, 3)) == 6
  expect pilot.best_speeds(Vector(1, 3), Vector(1, 3))
    == [Vector(0, -1), Vector(0, 1), Vector(1, -1), Vector(1, 1)]
}
