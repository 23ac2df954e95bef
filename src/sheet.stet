// Lays out the printed pages.
import markup
import ./maze { Maze }
import ./picture { ink, unit }

// There are four units to the millimeter. The page fits both A4 and US Letter paper.
const page_width = 840
const page_height = 1116
const margin = 40
const text_width = page_width - 2 * margin
const chart_top = 96

// Returns the puzzle as an SVG file. `name` says which maze it is, so that its key can be made.
pub fn puzzle(maze: Maze, name: Str) -> Text {
  goal = "Sail from the boat to the anchor, and stop there. It can be done in {maze.turns()} turns, and no fewer."
  page("A Maze With Momentum", name, goal, chart(maze, ""))
}

fn page(title: Str, name: Str, lead: Str, body: Html) -> Text {
  svg: Html = """
    <svg xmlns="http://www.w3.org/2000/svg" width="210mm" height="279mm" viewBox="0 0 {page_width} {page_height}" font-family="Helvetica, Arial, sans-serif" font-size="12" fill="{ink}">
    <title>{title}: {name}</title>
    <rect width="{page_width}" height="{page_height}" fill="#fff"/>
    <text x="{margin}" y="60" font-family="Georgia, serif" font-size="28" font-weight="bold">{title}</text>
    <text x="{page_width - margin}" y="60" text-anchor="end">{name}</text>
    <text x="{margin}" y="83" font-size="14">{lead}</text>
    {body}
    </svg>

    """
  svg.xml()
}

// Scales the chart to the width of the page. `courses` is drawn under the boat and the dock.
fn chart(maze: Maze, courses: Html) -> Html {
  // There's a square of land on each side, and the axis takes up one more.
  scale = (F64(text_width) / F64((maze.chart.width + 3) * unit)).to_fixed(4)
  """
    <g transform="translate({margin},{chart_top}) scale({scale}) translate({2 * unit},{(maze.chart.height + 1) * unit})">
    {picture.sea(maze.chart, maze.lighthouse)}
    {courses}
    {picture.boat(maze.start)}
    {picture.dock(maze.dock)}
    </g>
    """
}
