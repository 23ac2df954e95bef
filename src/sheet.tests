test "the puzzle gives the number of turns" {
  made = maze.make(3, :small)
  expect puzzle(made, "a name").contains("It can be done in {made.long_way.size - 1} turns")
}

test "the blank log has room for any answer" { expect each(maze.Scale.all).max_turns < blank_turns }

test "the examples have nine dots each, and the current lifts them" {
  drawn = examples().into_text()
  expect drawn.count("h0") == 18
  expect drawn.contains("d=\"M100,-60h0") and drawn.contains("d=\"M100,-80h0")
}
