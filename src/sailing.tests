import ./grid { zero }
import ./sketch { sketch }

fn open_sea() -> Chart { sketch(["........."; 9]) }

fn block(xs: [Int], ys: [Int]) -> Set<Vector> {
  Set.of(xs.flat_map(x => ys.map(y => Vector(x, y))))
}

test "a boat repeats its move, give or take a square each way" {
  expect Set.of(next_points(open_sea(), Vector(1, 2), Vector(4, 3))) == block([6, 7, 8], [3, 4, 5])
}

test "a current pushes only a move that starts on it" {
  var chart = open_sea()
  chart.currents[Vector(3, 3)] = Vector(0, 1)
  expect Set.of(next_points(chart, Vector(2, 3), Vector(3, 3))) == block([3, 4, 5], [3, 4, 5])
  expect Set.of(next_points(chart, Vector(1, 3), Vector(2, 3))) == block([2, 3, 4], [2, 3, 4])
}

test "a boat that's too fast has nowhere to go" {
  points = next_points(open_sea(), Vector(4, 4), Vector(7, 4))
  expect not points.any(to => open_sea().is_clear(Vector(7, 4), to))
}

test "the log splits each move into the last one, the push and the steering" {
  var chart = open_sea()
  chart.currents[Vector(2, 2)] = Vector(1, 0)
  expect log(chart, [Vector(1, 1), Vector(2, 2), Vector(5, 2)]) == [
    Turn {
      from: Vector(1, 1),
      push: zero,
      steer: Vector(1, 1),
      move: Vector(1, 1),
      to: Vector(2, 2),
    },
    Turn {
      from: Vector(2, 2),
      push: Vector(1, 0),
      steer: Vector(1, -1),
      move: Vector(3, 0),
      to: Vector(5, 2),
    },
  ]
}
