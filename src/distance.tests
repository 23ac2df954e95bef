import ./sketch { sketch }

expect track_length([Vector(0, 0), Vector(3, 4), Vector(4, 5), Vector(4, 5)]) == 6414

// The claims about lines take this list as given, and would hold with any legs or none.
test "the legs make up every move of at most three squares each way, and no longer one" {
  move = Vector(each(-3..4), each(-3..4))
  ways = legs.count(leg => [1, 2, 3].any(times => leg.times(times) == move))
  expect ways == if move == zero { 0 } else { 1 }
  expect legs.size == 32
}

test "each way around an island has its own length" {
  chart = sketch([
    ".......",
    ".......",
    "..###..",
    "..###..",
    ".......",
    ".......",
  ])
  lines = shortest_lines(chart, Vector(3, 3), Vector(1, 1))
  expect lines.get(End { point: Vector(6, 1), side: :even }) == 5000

  // By way of (1, 2), (2, 5), (5, 5) and (6, 2).
  expect lines.get(End { point: Vector(6, 1), side: :odd }) == 1000 + 3162 + 3000 + 3162 + 1000
  expect not lines.has(End { point: Vector(3, 3), side: :even })
}
