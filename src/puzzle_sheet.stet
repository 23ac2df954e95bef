// Lays out the student's sheet: the chart, the rules with their examples, and a log to fill in.
import markup
import ./chart { Chart }
import ./grid { Vector }
import ./log_table { log_table }
import ./maze { Maze }
import ./picture
import ./sheet { below_notes, fitted_chart, page, paragraph, text_top }
import ./tile { Tile }

// Returns the puzzle as an SVG file. `name` says which maze it is, so that its key can be made.
pub fn svg(maze: Maze, name: Str) -> Text {
  goal = "Sail from the boat to the anchor, and stop there. It can be done in {maze.turns()} turns, and no fewer."
  is_calm = maze.is_calm()
  drawn = fitted_chart(maze, "")
  notes = paragraph(instructions(is_calm))
  log = blank_log(blank_log_turns(maze))
  page("A Maze With Momentum", name, goal, "{drawn}{notes}{examples(is_calm)}{log}")
}

// A calm maze's answer may be beyond its size's range of turns, and so may any maze's short way.
fn blank_log_turns(maze: Maze) -> Int {
  // The best course on either side fits.
  claim result >= maze.long_way.size - 1 and result >= maze.short_way.size - 1

  // There are two turns to spare after the answer, and the log is no wider than it has to be.
  claim result >= 30 and result >= maze.turns() + 2
  claim result == 30 or result == maze.turns() + 2 or result == maze.short_way_turns()

  (usual_turns, spare_turns) = (30, 2)
  max(usual_turns, max(maze.turns() + spare_turns, maze.short_way_turns()))
}

// A calm puzzle has fewer rules, but its log is in the same place.
const log_top = below_notes(instructions(is_calm: false).size)

// This leaves as much room for a pencil as there is. The log ends at the page's bottom margin.
const log_row_height = 26

fn blank_log(turns: Int) -> Html {
  log_table(["Speed", "Position"], List.filled(turns, []), log_top, log_row_height)
}

// Returns the lines of the numbered rules, and of the question that follows them.
fn instructions(is_calm: Bool) -> List<Text> {
  var lines = List<Text>()
  for i, rule in rules(is_calm) {
    lines.push("{i + 1}.  {rule[0]}")
    lines += rule[1..].map(line => "     {line}")
  }

  lines + ["", "Which way around the lighthouse is quicker?"]
}

// Returns each rule as its lines.
fn rules(is_calm: Bool) -> List<List<Text>> {
  var shown: List<List<Text>> = [
    ["The boat sits where grid lines cross. At speed (3, −1) it moves 3 right and 1 down."],
    ["It starts at rest, as if its last move was (0, 0)."],
    ["Each turn, repeat the last move. You may steer by changing each number by up to 1."],
  ]

  if not is_calm { shown.push(rule_for_currents) }
  shown + [
    ["Draw each move as a straight line. It may not touch land, not even at a corner."],
    ["Slow down in time! Your last move must be (0, 0), on the anchor. It counts as a turn."],
  ]
}

const rule_for_currents: List<Text> = [
  "If a move starts on a blue arrow, the current adds a push: (1, 0) for →, (1, 1) for ↗.",
  "The push stays in the move when you repeat it. Passing over an arrow does nothing.",
]

// Draws the small pictures beside the rules, which show where a boat may go next.
fn examples(is_calm: Bool) -> Html {
  var shown: List<Html> = [plain_example()]
  if not is_calm { shown.push(example_of_a_current()) }
  "{shown}"
}

// In each example, the boat has just made this move.
const example_from = Vector(1, 1)
const example_to = Vector(3, 2)

fn open_water() -> Chart {
  Chart { width: 7, height: 6, rows: List.filled(6, List.filled(7, Tile.water)) }
}

// Its id says that this picture has no current. It's on every puzzle, calm or not.
fn plain_example() -> Html {
  drawn = example(open_water(), 556, "After the move (2, 1),", "go to any dot.")
  "<g id='calm'>{drawn}</g>"
}

fn example_of_a_current() -> Html {
  sea = Chart { ..open_water(), currents: Map.of_pairs([(example_to, Vector(0, 1))]) }
  drawn = example(sea, 688, "This current adds (0, 1),", "so the dots shift up.")
  "<g id='pushed'>{drawn}</g>"
}

fn example(sea: Chart, x: Int, first_line: Str, second_line: Str) -> Html {
  """
    <g transform="translate({x},{text_top + 88})" font-size="10.5" text-anchor="middle">
    <g transform="scale(0.8)">{picture.choices(sea, example_from, example_to)}</g>
    <text x="56" y="16">{first_line}</text><text x="56" y="30">{second_line}</text>
    </g>

    """
}
