// Lets a test draw a chart as text, and has the one chart that many tests share.
import ./chart { Chart }
import ./tile { Tile }

table tile_for(mark: Char) -> Tile {
  '#'  => :land
  'L'  => :southwest
  'J'  => :southeast
  'F'  => :northwest
  '7'  => :northeast
  else => :water
}

// Each character is a square, and north is at the top. A half square's letter has its shape.
pub fn sketch(lines: [Str]) -> Chart {
  rows = lines.reversed().map(line => line.char_list().map(mark => tile_for(mark)))
  Chart { width: lines[0].size, height: lines.size, rows }
}

// A canal with one lane of water, from (1, 1) to (11, 1).
pub fn canal() -> Chart { sketch(["............"; 2]) }
