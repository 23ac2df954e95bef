test "the puzzle gives the number of turns" {
  made = maze.make(3, :small)
  expect puzzle(made, "a name").contains("It can be done in {made.long_way.size - 1} turns")
}

test "the blank log has room for any answer" { expect each(maze.Scale.all).max_turns < blank_turns }

test "the examples have nine dots each, and the current lifts them" {
  drawn = examples().into_text()
  expect drawn.count("h0") == 18
  expect drawn.contains("d=\"M100,-60h0") and drawn.contains("d=\"M100,-80h0")
}

test "the key draws each turn of both courses, and the puzzle gives neither away" {
  made = maze.make(3, :small)
  expect key(made, "").count("class=\"solid\"") == made.turns()
  expect key(made, "").count("class=\"dashed\"") == made.short_way_turns()
  expect puzzle(made, "").count("class=\"solid\"") == examples().text().count("class=\"solid\"")
}

test "a column of the log has the current, the steering, the speed and the position" {
  turn = sailing.Turn {
    from: Vector(9, 9),
    push: Vector(0, 1),
    steer: Vector(-1, 0),
    move: Vector(-3, 2),
    to: Vector(6, 11),
  }

  expect log_column(turn) == ["(0, 1)", "(−1, 0)", "(−3, 2)", "(6, 11)"]
}

test "the puzzle states each rule that the number of turns depends on" {
  printed = puzzle(maze.make(3, :small), "")
  for rule in [
    "At speed (3, −1) it moves 3 right and 1 down.",
    "It starts at rest",
    "repeat the last move",
    "changing each number by up to 1.",
    "If a move starts on a blue arrow",
    "(1, 0) for →, (1, 1) for ↗",
    "The push stays in the move",
    "It may not touch land, not even at a corner.",
    "Your last move must be (0, 0), on the anchor. It counts as a turn.",
  ] {
    expect printed.contains(rule)
  }
}

test "the last turn's number isn't put where the short way comes in" {
  made = maze.make(9, :small)
  expect made.turns() == 12 and made.short_way.last_items(3)[0] == Vector(13, 1)
  drawn = key(made, "").replace("\"", "'")
  expect not drawn.contains("<text x='260.0' y='-16.5'>12<")
}
