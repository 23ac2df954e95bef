// What the puzzle and the key share: a page with a title, a chart, and notes under the chart.
import markup
import ./maze { Maze }
import ./picture { ink, unit }

// There are four units to the millimeter. The page fits both A4 and US Letter paper.
const page_width = 840
const page_height = 1116
pub const margin = 40
pub const text_width = page_width - 2 * margin
const chart_top = 96
pub const text_top = 758
const line_height = 18

pub fn page(title: Str, name: Str, lead: Str, body: Html) -> Text {
  content: Html = """
    <title>{title}: {name}</title>
    <rect width="{page_width}" height="{page_height}" fill="#fff"/>
    <text x="{margin}" y="60" font-family="Georgia, serif" font-size="28" font-weight="bold">{title}</text>
    <text x="{page_width - margin}" y="60" text-anchor="end">{name}</text>
    <text x="{margin}" y="83" font-size="14">{lead}</text>
    {body}
    """

  // The page has its own margins. A browser's would shrink it, and push it onto a second sheet.
  // Html allows no style inside an svg, so this much is plain text, and has no data in it.
  """
    <svg xmlns="http://www.w3.org/2000/svg" width="210mm" height="279mm" viewBox="0 0 {page_width} {page_height}" font-family="Helvetica, Arial, sans-serif" font-size="12" fill="{ink}">
    <style>@page \{ margin: 0 }</style>
    {content.xml()}
    </svg>

    """
}

// Scales the chart to the width of the page. `courses` is drawn under the boat and the dock.
pub fn fitted_chart(maze: Maze, courses: Html) -> Html {
  // There's a square of land on each side, and the axis takes up one more.
  scale = (F64(text_width) / F64((maze.chart.width + 3) * unit)).to_fixed(4)
  """
    <g id="sea" transform="translate({margin},{chart_top}) scale({scale}) translate({2 * unit},{(maze.chart.height + 1) * unit})">
    {picture.sea(maze.chart, maze.lighthouse)}
    {courses}
    {picture.boat(maze.start)}
    {picture.dock(maze.dock)}
    </g>
    """
}

// Sets lines of text under the chart.
pub fn paragraph(lines: [Text]) -> Html {
  var rows = List<Html>()
  for i, line in lines {
    rows.push(
      "<text x='{margin}' y='{text_top + line_height * i}' xml:space='preserve'>{line}</text>\n"
    )
  }

  "<g id='notes'>{rows}</g>"
}

// Returns where a log can begin, under this many lines of text.
pub fn below_notes(lines: Int) -> Int { text_top + line_height * lines + 8 }
