import ./hunt
import ./samples { calm_maze }

test "the puzzle gives the number of turns" {
  made = hunt.make(3, :small)
  expect svg(made, "a name").contains("It can be done in {made.long_way.size - 1} turns")
}

test "a log for more turns than usual still has only two bands, inside the margins" {
  columns = each(30, 31, 34)
  drawn = blank_log(columns).into_text()
  expect drawn.contains(">{columns}<") and not drawn.contains(">{columns + 1}<")
  expect drawn.count(">Turn<") == 2
  for rect in drawn.split_text("<rect x=\"").list()[1..] {
    [x, _, _, _, width, ..] = rect.split('"').list() else panic("a cell has a place and a size")
    expect x.to_int() is some(left)
      and width.to_int() is some(w)
      and left + w <= sheet.margin + sheet.text_width
  }
}

test "the examples have nine dots each, and the current lifts them" {
  drawn = examples(false).into_text()
  expect drawn.count("h0") == 18
  expect drawn.contains("d=\"M100,-60h0") and drawn.contains("d=\"M100,-80h0")
}

test "the puzzle doesn't give the answer away" {
  made = hunt.make(3, :small)
  expect svg(made, "").count("class=\"solid\"") == examples(false).text().count("class=\"solid\"")
}

test "the puzzle states each rule that the number of turns depends on" {
  printed = svg(hunt.make(3, :small), "")
  for rule in [
    "At speed (3, −1) it moves 3 right and 1 down.",
    "It starts at rest",
    "repeat the last move",
    "changing each number by up to 1.",
    "If a move starts on a blue arrow",
    "(1, 0) for →, (1, 1) for ↗",
    "The push stays in the move",
    "It may not touch land, not even at a corner.",
    "Your last move must be (0, 0), on the anchor. It counts as a turn.",
  ] {
    expect printed.contains(rule)
  }
}

test "a calm puzzle has the other rules, numbered 1 to 5, and one example" {
  printed = svg(calm_maze(58), "")
  for rule in [
    ">1.  The boat sits",
    ">2.  It starts at rest",
    ">3.  Each turn, repeat",
    ">4.  Draw each move",
    ">5.  Slow down in time!",
    "It can be done in 13 turns",
  ] {
    expect printed.contains(rule)
  }

  expect not printed.contains(">6.  ") and printed.count("h0") == 9
}
