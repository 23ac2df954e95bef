// Draws a ship's log, which is blank on the puzzle and filled in on the key.
import markup
import ./sheet { margin, text_width }

// A short log's columns are no wider than if this many had to fit across the page.
const min_turns_per_band = 15

const heading_width = 70

// Draws a table with a column for each turn, which wraps onto two bands. A column may be empty.
pub fn log_table(headings: [Str], columns: [List<Text>], top: Int, row_height: Int) -> Html {
  // The page has no room for a third band.
  per_band = max(min_turns_per_band, columns.size.ceil_div(2))
  cell_width = (text_width - heading_width) / per_band
  number_height = 16
  band_height = number_height + headings.size * row_height + 12
  var cells = List<Html>()
  for i, column in columns {
    x = margin + heading_width + i % per_band * cell_width
    y = top + i / per_band * band_height
    cells.push(cell(x, y, cell_width, number_height, :heading, "{i + 1}"))
    for row in 0..headings.size {
      row_top = y + number_height + row * row_height
      cells.push(cell(x, row_top, cell_width, row_height, :entry, column.get(row) else ""))
    }

    if i % per_band == 0 {
      cells.push(cell(margin, y, heading_width, number_height, :heading, "Turn"))
      for row, heading in headings {
        row_top = y + number_height + row * row_height
        cells.push(cell(margin, row_top, heading_width, row_height, :heading, heading))
      }
    }
  }

  "<g id='log' font-size='10.5' text-anchor='middle'>{cells}</g>"
}

table Cell | fill: Str | weight: Str {
  heading  | "#e6eff5" | "bold"
  entry    | "#fff"    | "normal"
}

fn cell(x: Int, y: Int, width: Int, height: Int, kind: Cell, text: Str) -> Html {
  """
    <rect x="{x}" y="{y}" width="{width}" height="{height}" fill="{kind.fill}" stroke="#8aa3b5" stroke-width="0.6"/>
    <text class="{kind.name}" x="{x + width / 2}" y="{y + height / 2 + 4}" font-weight="{kind.weight}">{text}</text>

    """
}
