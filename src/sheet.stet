// Lays out the printed pages.
import markup
import ./chart { Chart }
import ./distance { per_square, track_length }
import ./grid { Vector, zero }
import ./labels
import ./maze { Channels, Maze }
import ./picture { ink, unit }
import ./sailing
import ./tile { Tile }

// There are four units to the millimeter. The page fits both A4 and US Letter paper.
const page_width = 840
const page_height = 1116
const margin = 40
const text_width = page_width - 2 * margin
const chart_top = 96
const text_top = 758
const line_height = 18

// Returns the puzzle as an SVG file. `name` says which maze it is, so that its key can be made.
pub fn puzzle(maze: Maze, name: Str) -> Text {
  goal = "Sail from the boat to the anchor, and stop there. It can be done in {maze.turns()} turns, and no fewer."
  is_calm = maze.is_calm()
  page(
    "A Maze With Momentum",
    name,
    goal,
    "{fitted_chart(maze, "")}{paragraph(rules(is_calm))}{examples(is_calm)}{blank_log(blank_log_turns(maze))}",
  )
}

const blank_turns = 2 * turns_per_band

fn blank_log_turns(maze: Maze) -> Int {
  // The best course on either side fits.
  claim result >= maze.long_way.size - 1 and result >= maze.short_way.size - 1

  max(room_for_answer(maze.turns()), maze.short_way_turns())
}

// A calm maze may take more turns than its size's range, and still needs a couple to spare.
fn room_for_answer(turns: Int) -> Int { max(blank_turns, turns + 2) }

fn blank_log(turns: Int) -> Html {
  log_table(["Speed", "Position"], List.filled(turns, []), 928, 26)
}

fn rules(is_calm: Bool) -> List<Text> {
  var lines: List<Text> = [
    "1.  The boat sits where grid lines cross. At speed (3, −1) it moves 3 right and 1 down.",
    "2.  It starts at rest, as if its last move was (0, 0).",
    "3.  Each turn, repeat the last move. You may steer by changing each number by up to 1.",
  ]

  if not is_calm { lines += rule_for_currents }
  next = if is_calm { 4 } else { 5 }
  lines + [
    "{next}.  Draw each move as a straight line. It may not touch land, not even at a corner.",
    "{next + 1}.  Slow down in time! Your last move must be (0, 0), on the anchor. It counts as a turn.",
    "",
    "Which way around the lighthouse is quicker?",
  ]
}

const rule_for_currents: List<Text> = [
  "4.  If a move starts on a blue arrow, the current adds a push: (1, 0) for →, (1, 1) for ↗.",
  "     The push stays in the move when you repeat it. Passing over an arrow does nothing.",
]

// Returns the answer key as an SVG file.
pub fn key(maze: Maze, name: Str) -> Text {
  lead = "The long way around takes {maze.turns()} turns. The short way takes {maze.short_way_turns()} at best."
  courses: Html = "{picture.course(maze.short_way, :dashed)}{picture.course(maze.long_way, :solid)}"
  notes = key_notes(maze)
  log = answer_log(maze, text_top + line_height * notes.size + 8)
  drawn = fitted_chart(maze, "{courses}{labels.turn_numbers(maze.long_way, maze.short_way)}")
  page("A Maze With Momentum: Key", name, lead, "{drawn}{paragraph(notes)}{log}")
}

fn key_notes(maze: Maze) -> List<Text> {
  (red, dashed) = (track_length(maze.long_way), track_length(maze.short_way))

  // In calm water, the short way's course may swing so wide that it's no shorter than the answer.
  swings_wide = not is_plainly_shorter(dashed, red)
  only = if swings_wide { "" } else { "only " }
  var notes: List<Text> = [
    "Solid red arrows: the quickest course, {squares(red)} squares long. Other courses may tie with it, but none is quicker.",
    "Dashed arrows: the quickest course on the other side of the lighthouse, {only}{squares(dashed)} squares long.",
  ]

  if swings_wide { notes.push(channels_note(maze.channels())) }
  plus_current = if maze.is_calm() { "" } else { "plus the current, " }
  notes + [
    "A ring is a turn at rest. In the table, each speed is the one before it, {plus_current}plus the steering.",
    "The boat starts at {pair(maze.start)} with speed (0, 0), and each position is the one before it plus the speed.",
  ]
}

fn channels_note(channels: Channels) -> Text {
  "The shortest line over water is {squares(channels.short)} squares on the dashed side and {squares(channels.long)} on the red. The dashed course swings wide of it."
}

fn answer_log(maze: Maze, top: Int) -> Html {
  headings: [Str] = ["Current", "Steering", "Speed", "Position"]
  first_row = if maze.is_calm() { 1 } else { 0 }
  columns = sailing.log(maze.chart, maze.long_way).map(turn => copy log_column(turn)[first_row..])
  log_table(headings[first_row..], columns, top, 24)
}

fn log_column(turn: sailing.Turn) -> List<Text> {
  push = if turn.push == zero { "" } else { pair(turn.push) }
  [push, pair(turn.steer), pair(turn.move), pair(turn.to)]
}

fn pair(vector: Vector) -> Text { "({vector.x}, {vector.y})".replace("-", "−") }

fn squares(length: Int) -> Text { (F64(length) / F64(per_square)).to_fixed(1) }

// Whether a length is less than another by enough to show when they're printed.
fn is_plainly_shorter(length: Int, other: Int) -> Bool { other - length > per_square / 10 }

// Sets lines of text under the chart.
fn paragraph(lines: [Text]) -> Html {
  var rows = List<Html>()
  for i, line in lines {
    rows.push(
      "<text x='{margin}' y='{text_top + line_height * i}' xml:space='preserve'>{line}</text>\n"
    )
  }

  "<g id='notes'>{rows}</g>"
}

// Shows a move in calm water and, if the sea has currents, the same move in one.
fn examples(is_calm: Bool) -> Html {
  calm = Chart { width: 7, height: 6, rows: List.filled(6, List.filled(7, Tile.water)) }
  left = example(calm, 556, "After the move (2, 1),", "go to any dot.")
  if is_calm { return "<g id='calm'>{left}</g>" }

  pushed = Chart { ..calm, currents: Map.of_pairs([(Vector(3, 2), Vector(0, 1))]) }
  right = example(pushed, 688, "This current adds (0, 1),", "so the dots shift up.")
  "<g id='calm'>{left}</g><g id='pushed'>{right}</g>"
}

fn example(sea: Chart, x: Int, first_line: Str, second_line: Str) -> Html {
  """
    <g transform="translate({x},{text_top + 88})" font-size="10.5" text-anchor="middle">
    <g transform="scale(0.8)">{picture.choices(sea, Vector(1, 1), Vector(3, 2))}</g>
    <text x="56" y="16">{first_line}</text><text x="56" y="30">{second_line}</text>
    </g>

    """
}

const turns_per_band = 15
const heading_width = 70

// Draws a table with a column for each turn, which wraps onto two bands. A column may be empty.
fn log_table(headings: [Str], columns: [List<Text>], top: Int, row_height: Int) -> Html {
  // The page has no room for a third band.
  per_band = max(turns_per_band, columns.size.ceil_div(2))
  cell_width = (text_width - heading_width) / per_band
  number_height = 16
  band_height = number_height + headings.size * row_height + 12
  var cells = List<Html>()
  for i, column in columns {
    x = margin + heading_width + i % per_band * cell_width
    y = top + i / per_band * band_height
    cells.push(cell(x, y, cell_width, number_height, :heading, "{i + 1}"))
    for row in 0..headings.size {
      row_top = y + number_height + row * row_height
      cells.push(cell(x, row_top, cell_width, row_height, :entry, column.get(row) else ""))
    }

    if i % per_band == 0 {
      cells.push(cell(margin, y, heading_width, number_height, :heading, "Turn"))
      for row, heading in headings {
        row_top = y + number_height + row * row_height
        cells.push(cell(margin, row_top, heading_width, row_height, :heading, heading))
      }
    }
  }

  "<g id='log' font-size='10.5' text-anchor='middle'>{cells}</g>"
}

table Cell | fill: Str | weight: Str {
  heading  | "#e6eff5" | "bold"
  entry    | "#fff"    | "normal"
}

fn cell(x: Int, y: Int, width: Int, height: Int, kind: Cell, text: Str) -> Html {
  """
    <rect x="{x}" y="{y}" width="{width}" height="{height}" fill="{kind.fill}" stroke="#8aa3b5" stroke-width="0.6"/>
    <text class="{kind.name}" x="{x + width / 2}" y="{y + height / 2 + 4}" font-weight="{kind.weight}">{text}</text>

    """
}

fn page(title: Str, name: Str, lead: Str, body: Html) -> Text {
  content: Html = """
    <title>{title}: {name}</title>
    <rect width="{page_width}" height="{page_height}" fill="#fff"/>
    <text x="{margin}" y="60" font-family="Georgia, serif" font-size="28" font-weight="bold">{title}</text>
    <text x="{page_width - margin}" y="60" text-anchor="end">{name}</text>
    <text x="{margin}" y="83" font-size="14">{lead}</text>
    {body}
    """

  // The page has its own margins. A browser's would shrink it, and push it onto a second sheet.
  // Html allows no style inside an svg, so this much is plain text, and has no data in it.
  """
    <svg xmlns="http://www.w3.org/2000/svg" width="210mm" height="279mm" viewBox="0 0 {page_width} {page_height}" font-family="Helvetica, Arial, sans-serif" font-size="12" fill="{ink}">
    <style>@page \{ margin: 0 }</style>
    {content.xml()}
    </svg>

    """
}

// Scales the chart to the width of the page. `courses` is drawn under the boat and the dock.
fn fitted_chart(maze: Maze, courses: Html) -> Html {
  // There's a square of land on each side, and the axis takes up one more.
  scale = (F64(text_width) / F64((maze.chart.width + 3) * unit)).to_fixed(4)
  """
    <g id="sea" transform="translate({margin},{chart_top}) scale({scale}) translate({2 * unit},{(maze.chart.height + 1) * unit})">
    {picture.sea(maze.chart, maze.lighthouse)}
    {courses}
    {picture.boat(maze.start)}
    {picture.dock(maze.dock)}
    </g>
    """
}
