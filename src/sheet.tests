import ./samples { calm_maze }

test "the puzzle gives the number of turns" {
  made = maze.make(3, :small)
  expect puzzle(made, "a name").contains("It can be done in {made.long_way.size - 1} turns")
}

test "a log for more turns than usual has two to spare, and still only two bands" {
  (turns, columns) = each((28, 30), (29, 31), (32, 34))
  drawn = blank_log(room_for_answer(turns)).into_text()
  expect drawn.contains(">{columns}<") and not drawn.contains(">{columns + 1}<")
  expect drawn.count(">Turn<") == 2
  for rect in drawn.split_text("<rect x=\"").list()[1..] {
    [x, _, _, _, width, ..] = rect.split('"').list() else panic("a cell has a place and a size")
    expect x.to_int() is some(left)
      and width.to_int() is some(w)
      and left + w <= page_width - margin
  }
}

test "the examples have nine dots each, and the current lifts them" {
  drawn = examples(false).into_text()
  expect drawn.count("h0") == 18
  expect drawn.contains("d=\"M100,-60h0") and drawn.contains("d=\"M100,-80h0")
}

test "the key draws each turn of both courses, and the puzzle gives neither away" {
  made = maze.make(3, :small)
  expect key(made, "").count("class=\"solid\"") == made.turns()
  expect key(made, "").count("class=\"dashed\"") == made.short_way_turns()
  expect puzzle(made, "").count("class=\"solid\"")
    == examples(false).text().count("class=\"solid\"")
}

test "a column of the log has the current, the steering, the speed and the position" {
  turn = sailing.Turn {
    from: Vector(9, 9),
    push: Vector(0, 1),
    steer: Vector(-1, 0),
    move: Vector(-3, 2),
    to: Vector(6, 11),
  }

  expect log_column(turn) == ["(0, 1)", "(−1, 0)", "(−3, 2)", "(6, 11)"]
}

test "the puzzle states each rule that the number of turns depends on" {
  printed = puzzle(maze.make(3, :small), "")
  for rule in [
    "At speed (3, −1) it moves 3 right and 1 down.",
    "It starts at rest",
    "repeat the last move",
    "changing each number by up to 1.",
    "If a move starts on a blue arrow",
    "(1, 0) for →, (1, 1) for ↗",
    "The push stays in the move",
    "It may not touch land, not even at a corner.",
    "Your last move must be (0, 0), on the anchor. It counts as a turn.",
  ] {
    expect printed.contains(rule)
  }
}

// Returns what a reader sees of a sheet's text, without its tags.
fn words_on(svg: Str) -> Text { svg.split('<').filter_map(tag => tag.cut('>').1).join(" ") }

test "a calm puzzle has the other rules, numbered 1 to 5, and one example" {
  printed = puzzle(calm_maze(58), "")
  for rule in [
    ">1.  The boat sits",
    ">2.  It starts at rest",
    ">3.  Each turn, repeat",
    ">4.  Draw each move",
    ">5.  Slow down in time!",
    "It can be done in 13 turns",
  ] {
    expect printed.contains(rule)
  }

  expect not printed.contains(">6.  ") and printed.count("h0") == 9
}

test "calm sheets don't mention currents" {
  calm = calm_maze(58)
  words = words_on(puzzle(calm, "") + key(calm, "")).lower_ascii()
  expect words.contains("each speed is the one before it, plus the steering.")
  for word in ["current", "push", "blue"] { expect not words.contains(word) }
}

test "the key says \"only\" of the short way's length just when it's the shorter" {
  set_time_limit(120s)
  expect key(calm_maze(58), "").contains("lighthouse, only 25.0 squares long")
  printed = key(calm_maze(147, :medium), "")
  expect printed.contains("course, 40.4 squares") and printed.contains("lighthouse, 41.7 squares")
}

test "a key that doesn't say \"only\" gives the two channels, in the next note" {
  set_time_limit(120s)
  (seed, scale, dashed, red) =
    each((105929, maze.Scale.small, "20.8", "24.8"), (147, maze.Scale.medium, "33.9", "39.5"))
  printed = key(calm_maze(seed, scale), "")
  notes = printed.lines().filter(line => line.contains("xml:space"))
  expect notes.size == 5 and notes[1].contains(">Dashed arrows")
  expect notes[2].contains(
    ">The shortest line over water is {dashed} squares on the dashed side and {red} on the red. The dashed course swings wide of it.<"
  )
}
