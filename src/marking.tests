fn marked(file: Str) -> Text { report(class_file.parse(file)) }

test "a log that docks is told its way, and what each slow turn cost" {
  file = """
    small sea, seed 9
    Key: (-1, -1) (-2, -1) (-3, -2) (-4, -1) (-2, -1) (-1, -2) (0, -2) (1, -3) (2, -2) (2, -1) (1, 0) (0, 0)
    Tie: (-1, -1) (-2, -2) (-3, -1) (-4, -1) (-2, -1) (-1, -2) (0, -3) (1, -2) (2, -2) (2, -1) (1, 0) (0, 0)
    Short: (0, -1) (0, -2) (0, -2) (1, -3) (0, -2) (0, -1) (0, -1) (0, -1) (-1, -1) (-2, -1) (-2, -1) (-2, 0) (-1, 0) (0, 0)
    Late: (0, 0) (-1, -1) (-2, -1) (-3, -2) (-4, -1) (-2, -1) (-1, -2) (0, -2) (1, -3) (2, -2) (2, -1) (1, 0) (0, 0)
    Overshoots: (-1, -1) (-2, -1) (-3, -2) (-4, -1) (-2, -1) (-1, -2) (0, -2) (1, -3) (2, -2) (2, -1) (2, 0) (1, 0) (0, 0) (-1, 0) (-1, 0) (0, 0)
    Writes on: (-1, -1) (-2, -1) (-3, -2) (-4, -1) (-2, -1) (-1, -2) (0, -2) (1, -3) (2, -2) (2, -1) (1, 0) (0, 0) (0, 0) (9, 9)

    """

  expect marked(file) == """
    small sea, seed 9: 12 turns
    Key: docked in 12 turns, the long way
    Tie: docked in 12 turns, the long way
    Short: docked in 14 turns, the short way
      turn 1 cost 1; best: (-1, -1)
      turn 2 cost 1; best: (-1, -2) (-1, -1) (-1, 0)
    Late: docked in 13 turns, the long way
      turn 1 cost 1; best: (-1, -1)
    Overshoots: docked in 16 turns, the long way
      turn 11 cost 4; best: (1, 0)
    Writes on: docked in 12 turns, the long way

    """
}

test "a log that docks after any number of extra laps is told so" {
  file = """
    small sea, seed 9
    Lap: (-1, -1) (-2, -2) (-3, -1) (-4, -1) (-2, -1) (-1, -2) (0, -3) (1, -2) (2, -2) (2, -1) (3, 0) (3, 1) (2, 1) (1, 1) (0, 1) (0, 1) (0, 1) (0, 2) (-1, 2) (-2, 1) (-3, 0) (-4, 0) (-2, 0) (-1, -1) (-1, -2) (0, -3) (1, -2) (2, -2) (2, -1) (1, 0) (0, 0)
    Short lap: (-1, -1) (0, -2) (1, -3) (1, -2) (0, -2) (0, -1) (0, -1) (0, -1) (-1, -1) (-2, -1) (-3, -1) (-3, 0) (-2, 1) (-2, 2) (-1, 2) (0, 3) (1, 2) (1, 1) (2, 0) (4, 0) (3, 0) (2, -1) (1, -2) (0, -2) (0, -1) (0, -1) (0, -1) (-1, -1) (-2, -1) (-2, -1) (-2, 0) (-1, 0) (0, 0)
    Two laps: (-1, -1) (-2, -2) (-3, -1) (-4, -1) (-2, -1) (-1, -2) (0, -3) (1, -2) (2, -2) (2, -1) (3, 0) (3, 1) (2, 1) (1, 1) (0, 1) (0, 1) (0, 1) (0, 2) (-1, 2) (-2, 1) (-3, 0) (-4, 0) (-2, 0) (-1, -1) (-1, -2) (0, -3) (1, -2) (2, -2) (2, -1) (3, 0) (3, 1) (2, 1) (1, 1) (0, 1) (0, 1) (0, 1) (0, 2) (-1, 2) (-2, 1) (-3, 0) (-4, 0) (-2, 0) (-1, -1) (-1, -2) (0, -3) (1, -2) (2, -2) (2, -1) (1, 0) (0, 0)

    """

  expect marked(file) == """
    small sea, seed 9: 12 turns
    Lap: docked in 31 turns, with an extra lap
      turn 11 cost 7; best: (1, 0)
      turn 12 cost 2; best: (2, 0) (2, 1)
      turn 15 cost 1; best: (0, -1) (0, 0)
      turn 16 cost 2; best: (0, -1)
      turn 17 cost 3; best: (0, -1) (1, -1)
      turn 18 cost 4; best: (0, 0)
    Short lap: docked in 33 turns, with an extra lap
      turn 2 cost 2; best: (-2, -2) (-2, -1)
      turn 11 cost 2; best: (-2, -1) (-2, 0)
      turn 12 cost 3; best: (-2, 0)
      turn 14 cost 4; best: (-1, 0) (-1, 1)
      turn 16 cost 4; best: (-1, 1) (0, 1)
      turn 18 cost 2; best: (0, 1)
      turn 19 cost 4; best: (1, 1)
    Two laps: docked in 50 turns, with an extra lap
      turn 11 cost 7; best: (1, 0)
      turn 12 cost 2; best: (2, 0) (2, 1)
      turn 15 cost 1; best: (0, -1) (0, 0)
      turn 16 cost 2; best: (0, -1)
      turn 17 cost 3; best: (0, -1) (1, -1)
      turn 18 cost 4; best: (0, 0)
      turn 30 cost 7; best: (1, 0)
      turn 31 cost 2; best: (2, 0) (2, 1)
      turn 34 cost 1; best: (0, -1) (0, 0)
      turn 35 cost 2; best: (0, -1)
      turn 36 cost 3; best: (0, -1) (1, -1)
      turn 37 cost 4; best: (0, 0)

    """
}

test "going around and then back again is no lap" {
  file = """
    small calm sea, seed 58
    Lap: (1, 1) (2, 2) (2, 3) (1, 4) (0, 3) (-1, 2) (-2, 1) (-3, 0) (-3, -1) (-3, -2) (-2, -3) (-1, -2) (-1, -2) (0, -1) (1, 0) (2, 1) (1, 0) (1, -1) (1, -2) (2, -1) (2, 0) (3, 1) (2, 2) (1, 2) (0, 3) (0, 3) (-1, 2) (-2, 1) (-3, 0) (-4, -1) (-3, -2) (-2, -1) (-1, 0) (0, 0)
    Turns back: (0, 1) (-1, 1) (0, 0) (1, -1) (1, 0) (2, 1) (2, 2) (1, 3) (0, 3) (0, 3) (-1, 2) (-2, 1) (-3, 0) (-4, -1) (-3, -2) (-2, -1) (-1, 0) (0, 0)
    Unwinds: (0, 1) (-1, 1) (-2, 1) (-2, 2) (-1, 1) (-1, 0) (-2, -1) (-1, 0) (0, 1) (1, 2) (2, 2) (2, 3) (3, 2) (4, 1) (3, 0) (2, -1) (1, -2) (0, -3) (-1, -2) (-2, -3) (-3, -2) (-2, -1) (-1, 0) (0, 0) (1, -1) (1, 0) (2, 1) (2, 2) (1, 3) (0, 3) (0, 3) (-1, 2) (-2, 1) (-3, 0) (-4, -1) (-3, -2) (-2, -1) (-1, 0) (0, 0)

    """

  expect marked(file) == """
    small calm sea, seed 58: 13 turns
    Lap: docked in 34 turns, with an extra lap
      turn 9 cost 1; best: (-4, -1)
      turn 11 cost 7; best: (-2, -1)
      turn 13 cost 3; best: (0, -1)
      turn 15 cost 2; best: (0, 0)
      turn 16 cost 4; best: (0, -1) (0, 0)
      turn 18 cost 2; best: (0, 0)
      turn 19 cost 2; best: (0, 0)
    Turns back: docked in 18 turns, the long way
      turn 1 cost 2; best: (1, 1)
      turn 2 cost 2; best: (1, 0) (1, 1)
      turn 3 cost 1; best: (-2, 1)
    Unwinds: docked in 39 turns, the short way
      turn 1 cost 2; best: (1, 1)
      turn 2 cost 2; best: (1, 0) (1, 1)
      turn 12 cost 4; best: (1, 2)
      turn 13 cost 2; best: (2, 2)
      turn 14 cost 4; best: (2, 1)
      turn 17 cost 1; best: (1, -1) (1, 0)
      turn 18 cost 4; best: (0, -1) (1, -1)
      turn 20 cost 4; best: (-1, -1)
      turn 21 cost 2; best: (-2, -2) (-1, -2)
      turn 24 cost 1; best: (-2, 1)

    """
}

test "passing or circling another island doesn't change a log's way" {
  file = """
    small calm sea, seed 105929
    Outside: (-1, 0) (-2, 0) (-2, 1) (-1, 2) (-1, 3) (0, 4) (1, 3) (2, 2) (3, 1) (3, 0) (2, 0) (1, 0) (0, 0)
    Inside: (0, 1) (-1, 1) (0, 2) (1, 2) (0, 2) (-1, 2) (-1, 1) (0, 1) (1, 1) (1, 1) (2, 0) (2, 1) (1, 1) (0, 0)
    Around the west island: (0, 1) (-1, 1) (0, 2) (1, 2) (0, 2) (-1, 2) (-2, 2) (-2, 1) (-1, 0) (-1, -1) (0, -2) (0, -3) (0, -3) (1, -2) (1, -1) (2, -1) (2, 0) (1, 0) (0, 1) (-1, 1) (0, 2) (1, 2) (0, 2) (-1, 2) (-1, 1) (0, 1) (1, 1) (1, 1) (2, 0) (2, 1) (1, 1) (0, 0)

    """

  expect marked(file) == """
    small calm sea, seed 105929: 12 turns
    Outside: docked in 13 turns, the short way
      turn 1 cost 1; best: (1, 0) (1, 1)
    Inside: docked in 14 turns, the short way
      turn 1 cost 1; best: (1, 0) (1, 1)
      turn 2 cost 1; best: (1, 0) (1, 1)
    Around the west island: docked in 32 turns, the short way
      turn 1 cost 1; best: (1, 0) (1, 1)
      turn 2 cost 1; best: (1, 0) (1, 1)
      turn 7 cost 1; best: (-1, 1) (-1, 2) (-1, 3)
      turn 8 cost 2; best: (-1, 1) (-1, 2)
      turn 10 cost 1; best: (0, 0) (0, 1)
      turn 11 cost 4; best: (0, 0)
      turn 12 cost 3; best: (0, -1)
      turn 13 cost 2; best: (0, -2)
      turn 16 cost 1; best: (0, 0)
      turn 18 cost 1; best: (3, 0) (3, 1)
      turn 19 cost 2; best: (2, 0) (2, 1)
      turn 20 cost 1; best: (1, 0) (1, 1)

    """
}

test "a log that breaks a rule is told which, and how to take that turn again" {
  file = """
    small sea, seed 9
    Hard: (-1, -1) (-2, -1) (0, 1) (-2, 0)
    Corner: (-1, -1) (-2, -1) (-2, -1)
    Jumps: (-1, -1) (-2, -1) (-3, -2) (-4, -3)
    Current: (-1, -1) (-2, -1) (-3, -2) (-4, -1) (-5, -1)
    Never brakes: (-1, -1) (-2, -1) (-3, -2) (-4, -1) (-4, -1) (-3, -1)
    Straight down: (0, -1) (0, -2) (0, -3) (0, -4) (0, -5)
    Huge: (999999999, -999999999)

    """

  expect marked(file) == """
    small sea, seed 9: 12 turns
    Hard: turn 3 steers by (2, 2)
      10 to go from turn 3; best: (-3, -2)
    Corner: turn 3 touches land between (16, 15) and (14, 14)
      10 to go from turn 3; best: (-3, -2)
    Jumps: turn 4 touches land between (13, 13) and (9, 10)
      9 to go from turn 4; best: (-4, -1)
    Current: turn 5 steers by (-2, 0) in current (1, 0)
      8 to go from turn 5; best: (-2, -1)
    Never brakes: turn 6 touches land between (5, 11) and (2, 10)
      turn 5 left no way to dock; best: (-2, -1)
    Straight down: turn 4 touches land between (19, 11) and (19, 7)
      turn 1 cost 1; best: (-1, -1)
      turn 2 cost 1; best: (-1, -2) (-1, -1) (-1, 0)
      11 to go from turn 4; best: (1, -2)
    Huge: turn 1 steers by (999999999, -999999999)
      12 to go from turn 1; best: (-1, -1)

    """
}

test "a log that runs out is told how to go on, if it can" {
  file = """
    small sea, seed 9
    Blank:
    Halfway: (-1, -1) (-2, -1) (-3, -2) (-4, -1) (-2, -1) (-1, -2) (0, -3) (1, -2)
    Still moving: (-1, -1) (-2, -1) (-3, -2) (-4, -1) (-2, -1) (-1, -2) (0, -2) (1, -3) (2, -2) (2, -1) (1, 0)
    Too fast: (-1, -1) (-2, -1) (-3, -2) (-4, -1) (-4, 0)

    """

  expect marked(file) == """
    small sea, seed 9: 12 turns
    Blank: unfinished at (19, 17)
      12 to go from turn 1; best: (-1, -1)
    Halfway: unfinished at (7, 4)
      4 to go from turn 9; best: (2, -2) (2, -1)
    Still moving: unfinished at (12, 1)
      1 to go from turn 12; best: (0, 0)
    Too fast: unfinished at (5, 12)
      turn 5 left no way to dock; best: (-2, -1)

    """
}

test "each heading picks its own maze" {
  file = """
    medium sea, seed 7
    Ann: (0, -1) (1, -1) (2, -2) (1, -3) (0, -4) (1, -3) (1, -2) (2, -1) (3, 0) (4, 1) (5, 1) (3, 1) (2, 2) (1, 3) (0, 2) (-1, 1) (-1, 0) (0, 0)
    Ben: (0, -1) (0, -1) (0, -1) (1, 0) (2, 1) (3, 1) (3, 1) (2, 0) (2, -1) (3, -1) (2, -1) (1, 0) (0, 1) (1, 1) (2, 1) (2, 0) (1, -1) (0, -2) (0, -2) (-1, -1) (0, 0)
    small sea, seed 1
    small sea, seed -3
    Ann: (-1, 0)
    small sea, seed 9
    Ann: (-1, 0)

    """

  expect marked(file) == """
    medium sea, seed 7: 18 turns
    Ann: docked in 18 turns, the long way
    Ben: docked in 21 turns, the short way
      turn 2 cost 1; best: (1, -2) (1, -1)
      turn 3 cost 1; best: (1, -2) (1, -1)
      turn 4 cost 1; best: (1, -2) (1, -1)
    small sea, seed 1: 14 turns
    small sea, seed -3: 13 turns
    Ann: unfinished at (2, 17)
      12 to go from turn 2; best: (-1, -1)
    small sea, seed 9: 12 turns
    Ann: unfinished at (18, 17)
      turn 1 cost 1; best: (-1, -1)
      12 to go from turn 2; best: (-2, -1) (-1, -1)

    """
}

test "the file's order is kept when a heading comes back" {
  file = "small sea, seed 9\nAnn:\nsmall sea, seed 1\nsmall sea, seed 9\nBen: (-1, -1)\n"
  expect marked(file) == """
    small sea, seed 9: 12 turns
    Ann: unfinished at (19, 17)
      12 to go from turn 1; best: (-1, -1)
    small sea, seed 1: 14 turns
    small sea, seed 9: 12 turns
    Ben: unfinished at (18, 16)
      11 to go from turn 2; best: (-2, -2) (-2, -1)

    """
}

test "a calm heading's logs are marked in calm water" {
  file = """
    small calm sea, seed 58
    Quick: (1, 1) (2, 2) (2, 3) (1, 4) (0, 3) (-1, 2) (-2, 1) (-3, 0) (-4, -1) (-3, -2) (-2, -1) (-1, 0) (0, 0)
    Late: (0, 0) (1, 1) (2, 2) (2, 3) (1, 4) (0, 3) (-1, 2) (-2, 1) (-3, 0) (-4, -1) (-3, -2) (-2, -1) (-1, 0) (0, 0)
    Short: (0, 1) (-1, 1) (-2, 1) (-2, 2) (-1, 1) (-1, 0) (-2, -1) (-1, 0) (0, 1) (1, 1) (1, 1) (1, 2) (0, 1) (-1, 1) (-1, 0) (-1, 0) (0, 0)
    Blank:

    """

  expect marked(file) == """
    small calm sea, seed 58: 13 turns
    Quick: docked in 13 turns, the long way
    Late: docked in 14 turns, the long way
      turn 1 cost 1; best: (1, 1)
    Short: docked in 17 turns, the short way
      turn 1 cost 2; best: (1, 1)
      turn 2 cost 2; best: (1, 0) (1, 1)
    Blank: unfinished at (11, 1)
      13 to go from turn 1; best: (1, 1)

    """
}

test "one file may mix calm and ordinary headings for one seed" {
  file = """
    small sea, seed 58
    Ann: (1, 1) (2, 2) (2, 2) (1, 3) (0, 4) (-1, 3) (-1, 1) (-1, -1) (-2, 0) (-3, -1) (-3, -1) (-2, -1) (-2, 0) (-1, 0) (0, 0)
    Ben: (1, 1) (2, 2) (2, 3) (1, 4) (0, 3) (-1, 2) (-2, 1) (-3, 0) (-4, -1) (-3, -2) (-2, -1) (-1, 0) (0, 0)
    small calm sea, seed 58
    Ann: (1, 1) (2, 2) (2, 2) (1, 3) (0, 4) (-1, 3) (-1, 1) (-1, -1) (-2, 0) (-3, -1) (-3, -1) (-2, -1) (-2, 0) (-1, 0) (0, 0)
    Ben: (1, 1) (2, 2) (2, 3) (1, 4) (0, 3) (-1, 2) (-2, 1) (-3, 0) (-4, -1) (-3, -2) (-2, -1) (-1, 0) (0, 0)
    small sea, seed 58
    Cy:

    """

  expect marked(file) == """
    small sea, seed 58: 15 turns
    Ann: docked in 15 turns, the long way
    Ben: turn 6 steers by (-2, 0) in current (1, -1)
      turn 4 cost 1; best: (1, 3)
      11 to go from turn 6; best: (1, 2)
    small calm sea, seed 58: 13 turns
    Ann: turn 7 steers by (0, -2)
      turn 3 cost 1; best: (2, 3)
      turn 5 left no way to dock; best: (0, 2) (0, 3)
    Ben: docked in 13 turns, the long way
    small sea, seed 58: 15 turns
    Cy: unfinished at (11, 1)
      15 to go from turn 1; best: (1, 1)

    """
}

test "a calm maze may take more turns than the ordinary one" {
  set_time_limit(120s)
  file = """
    small sea, seed 82
    small calm sea, seed 82
    Ann: (0, -1) (1, 0) (2, 1) (1, 2) (1, 3) (1, 4) (1, 3) (2, 2) (3, 1) (3, 0) (2, -1) (1, -2) (0, -3) (0, -2) (1, -2) (1, -1) (0, 0)
    small calm sea, seed -7
    medium sea, seed 11
    medium calm sea, seed 11
    Ben: (1, -1) (2, 0) (3, 0) (3, -1) (4, -2) (3, -3)

    """

  expect marked(file) == """
    small sea, seed 82: 15 turns
    small calm sea, seed 82: 17 turns
    Ann: docked in 17 turns, the long way
    small calm sea, seed -7: 14 turns
    medium sea, seed 11: 16 turns
    medium calm sea, seed 11: 17 turns
    Ben: unfinished at (22, 16)
      11 to go from turn 7; best: (2, -3)

    """
}
