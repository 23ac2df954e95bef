// Lays out the teacher's sheet: the chart with both courses, notes on them, and the answer's log.
import markup
import ./channels { Channels }
import ./distance { per_square, track_length }
import ./grid { Vector, zero }
import ./labels
import ./log_table { log_table }
import ./maze { Maze }
import ./picture
import ./sailing
import ./sheet { below_notes, fitted_chart, page, paragraph }

// Returns the answer key as an SVG file.
pub fn svg(maze: Maze, name: Str) -> Text {
  lead = "The long way around takes {maze.turns()} turns. The short way takes {maze.short_way_turns()} at best."
  courses: Html = "{picture.course(maze.short_way, :dashed)}{picture.course(maze.long_way, :solid)}"
  notes = key_notes(maze)
  log = answer_log(maze, below_notes(notes.size))
  drawn = fitted_chart(maze, "{courses}{labels.turn_numbers(maze.long_way, maze.short_way)}")
  page("A Maze With Momentum: Key", name, lead, "{drawn}{paragraph(notes)}{log}")
}

fn key_notes(maze: Maze) -> List<Text> {
  (red, dashed) = (track_length(maze.long_way), track_length(maze.short_way))

  // In calm water, the short way's course may swing so wide that it's no shorter than the answer.
  swings_wide = not is_plainly_shorter(dashed, red)
  only = if swings_wide { "" } else { "only " }
  var notes: List<Text> = [
    "Solid red arrows: the quickest course, {squares(red)} squares long. Other courses may tie with it, but none is quicker.",
    "Dashed arrows: the quickest course on the other side of the lighthouse, {only}{squares(dashed)} squares long.",
  ]

  if swings_wide { notes.push(channels_note(channels.measure(maze))) }
  plus_current = if maze.is_calm() { "" } else { "plus the current, " }
  notes + [
    "A ring is a turn at rest. In the table, each speed is the one before it, {plus_current}plus the steering.",
    "The boat starts at {pair(maze.start)} with speed (0, 0), and each position is the one before it plus the speed.",
  ]
}

fn channels_note(lengths: Channels) -> Text {
  "The shortest line over water is {squares(lengths.short)} squares on the dashed side and {squares(lengths.long)} on the red. The dashed course swings wide of it."
}

table Row  | heading: Str {
  current  | "Current"
  steering | "Steering"
  speed    | "Speed"
  position | "Position"
}

fn Row.entry(self, turn: sailing.Turn) -> Text {
  match self {
    :current => if turn.push == zero { "" } else { pair(turn.push) }
    :steering => pair(turn.steer)
    :speed => pair(turn.move)
    :position => pair(turn.to)
  }
}

fn log_rows(is_calm: Bool) -> List<Row> {
  var shown = List<Row>()
  if not is_calm { shown.push(:current) }
  shown + [Row.steering, Row.speed, Row.position]
}

// With taller rows, a log that has all four would run into the page's bottom margin.
const log_row_height = 24

fn answer_log(maze: Maze, top: Int) -> Html {
  rows = log_rows(maze.is_calm())
  columns = sailing.log(maze.chart, maze.long_way).map(turn => rows.map(row => row.entry(turn)))
  log_table(rows.map(row => row.heading), columns, top, log_row_height)
}

// A printed page has a true minus sign. The marks are plain text, so marking.stet's `pair` doesn't.
fn pair(vector: Vector) -> Text { "({vector.x}, {vector.y})".replace("-", "−") }

fn squares(length: Int) -> Text { (F64(length) / F64(per_square)).to_fixed(1) }

// Whether a length is less than another by enough to show when they're printed.
fn is_plainly_shorter(length: Int, other: Int) -> Bool { other - length > per_square / 10 }
