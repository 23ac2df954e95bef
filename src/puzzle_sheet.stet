// Lays out the student's sheet: the chart, the rules with their examples, and a log to fill in.
import markup
import ./chart { Chart }
import ./grid { Vector }
import ./log_table { log_table, turns_per_band }
import ./maze { Maze }
import ./picture
import ./sheet { fitted_chart, page, paragraph, text_top }
import ./tile { Tile }

// Returns the puzzle as an SVG file. `name` says which maze it is, so that its key can be made.
pub fn svg(maze: Maze, name: Str) -> Text {
  goal = "Sail from the boat to the anchor, and stop there. It can be done in {maze.turns()} turns, and no fewer."
  is_calm = maze.is_calm()
  page(
    "A Maze With Momentum",
    name,
    goal,
    "{fitted_chart(maze, "")}{paragraph(rules(is_calm))}{examples(is_calm)}{blank_log(blank_log_turns(maze))}",
  )
}

const blank_turns = 2 * turns_per_band

fn blank_log_turns(maze: Maze) -> Int {
  // The best course on either side fits.
  claim result >= maze.long_way.size - 1 and result >= maze.short_way.size - 1

  max(room_for_answer(maze.turns()), maze.short_way_turns())
}

// A calm maze may take more turns than its size's range, and still needs a couple to spare.
fn room_for_answer(turns: Int) -> Int { max(blank_turns, turns + 2) }

fn blank_log(turns: Int) -> Html {
  log_table(["Speed", "Position"], List.filled(turns, []), 928, 26)
}

fn rules(is_calm: Bool) -> List<Text> {
  var lines: List<Text> = [
    "1.  The boat sits where grid lines cross. At speed (3, −1) it moves 3 right and 1 down.",
    "2.  It starts at rest, as if its last move was (0, 0).",
    "3.  Each turn, repeat the last move. You may steer by changing each number by up to 1.",
  ]

  if not is_calm { lines += rule_for_currents }
  next = if is_calm { 4 } else { 5 }
  lines + [
    "{next}.  Draw each move as a straight line. It may not touch land, not even at a corner.",
    "{next + 1}.  Slow down in time! Your last move must be (0, 0), on the anchor. It counts as a turn.",
    "",
    "Which way around the lighthouse is quicker?",
  ]
}

const rule_for_currents: List<Text> = [
  "4.  If a move starts on a blue arrow, the current adds a push: (1, 0) for →, (1, 1) for ↗.",
  "     The push stays in the move when you repeat it. Passing over an arrow does nothing.",
]

// Shows a move in calm water and, if the sea has currents, the same move in one.
fn examples(is_calm: Bool) -> Html {
  calm = Chart { width: 7, height: 6, rows: List.filled(6, List.filled(7, Tile.water)) }
  left = example(calm, 556, "After the move (2, 1),", "go to any dot.")
  if is_calm { return "<g id='calm'>{left}</g>" }

  pushed = Chart { ..calm, currents: Map.of_pairs([(Vector(3, 2), Vector(0, 1))]) }
  right = example(pushed, 688, "This current adds (0, 1),", "so the dots shift up.")
  "<g id='calm'>{left}</g><g id='pushed'>{right}</g>"
}

fn example(sea: Chart, x: Int, first_line: Str, second_line: Str) -> Html {
  """
    <g transform="translate({x},{text_top + 88})" font-size="10.5" text-anchor="middle">
    <g transform="scale(0.8)">{picture.choices(sea, Vector(1, 1), Vector(3, 2))}</g>
    <text x="56" y="16">{first_line}</text><text x="56" y="30">{second_line}</text>
    </g>

    """
}
