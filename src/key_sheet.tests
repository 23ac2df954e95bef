import ./hunt
import ./samples { calm_maze }

test "the key draws each turn of both courses" {
  made = hunt.make(3, :small)
  expect svg(made, "").count("class=\"solid\"") == made.turns()
  expect svg(made, "").count("class=\"dashed\"") == made.short_way_turns()
}

test "a column of the log has the current, the steering, the speed and the position" {
  turn = sailing.Turn {
    from: Vector(9, 9),
    push: Vector(0, 1),
    steer: Vector(-1, 0),
    move: Vector(-3, 2),
    to: Vector(6, 11),
  }

  expect log_rows(is_calm: false).map(row => row.entry(turn))
    == ["(0, 1)", "(−1, 0)", "(−3, 2)", "(6, 11)"]
}

test "the key says \"only\" of the short way's length just when it's the shorter" {
  set_time_limit(120s)
  expect svg(calm_maze(58), "").contains("lighthouse, only 25.0 squares long")
  printed = svg(calm_maze(147, :medium), "")
  expect printed.contains("course, 40.4 squares") and printed.contains("lighthouse, 41.7 squares")
}

test "a key that doesn't say \"only\" gives the two channels, in the next note" {
  set_time_limit(120s)
  (seed, scale, dashed, red) =
    each((105929, hunt.Scale.small, "20.8", "24.8"), (147, hunt.Scale.medium, "33.9", "39.5"))
  printed = svg(calm_maze(seed, scale), "")
  notes = printed.lines().filter(line => line.contains("xml:space"))
  expect notes.size == 5 and notes[1].contains(">Dashed arrows")
  expect notes[2].contains(
    ">The shortest line over water is {dashed} squares on the dashed side and {red} on the red. The dashed course swings wide of it.<"
  )
}
