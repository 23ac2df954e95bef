// Draws a chart in SVG. The point (0, 0) is at the origin, and north is up.
import markup
import random
import ./chart { Chart }
import ./grid { Vector, rectangle, zero }
import ./sailing
import ./tile { Fraction, Tile, is_aground, is_during_move }

// The side of a square, before the picture is scaled to fit its page.
pub const unit = 20

pub const ink = "#1d3247"

// Returns a point's SVG coordinates.
pub fn at(point: Vector) -> Text { "{point.x * unit},{-point.y * unit}" }

// Draws a chart and a square's width of the land around it, with numbered axes outside that.
pub fn sea(chart: Chart, lighthouse_point: Vector) -> Html {
  land = land_path(chart)
  shore = shore_path(chart)
  frame = frame_path(chart)
  """
    <clipPath id="inland"><path d="{land}"/></clipPath>
    <path id="water" d="{frame}" fill="#f3fafd"/>
    <path d="{shore}" fill="none" stroke="#dceff8" stroke-width="14" stroke-linecap="round"/>
    {current_tint(chart)}
    <path id="land" d="{land}" fill="#b5d398"/>
    <path d="{shore}" clip-path="url(#inland)" fill="none" stroke="#f0dfa8" stroke-width="11" stroke-linecap="round"/>
    {graph_paper(chart, 1)}
    {woods(chart, lighthouse_point)}
    <path id="shore" d="{shore}" fill="none" stroke="#6b5a36" stroke-width="1.3" stroke-linecap="round"/>
    <g class="currents">{chart.currents.map((point, push) => current_arrow(point, push))}</g>
    <path d="{frame}" fill="none" stroke="{ink}" stroke-width="1.6"/>
    {lighthouse(lighthouse_point)}
    {axes(chart)}
    """
}

fn polygon(corners: [Vector]) -> Text { "M{corners.map(point => at(point)).join("L")}Z" }

fn segment(from: Vector, to: Vector) -> Text { "M{at(from)}L{at(to)}" }

fn frame_path(chart: Chart) -> Text {
  east = chart.width + 1
  north = chart.height + 1
  polygon([Vector(-1, -1), Vector(east, -1), Vector(east, north), Vector(-1, north)])
}

// Whether the boat is on or in a convex shape, whose corners go counterclockwise, part of the way
// through a move. It is if no edge has it on the right.
spec fn is_on_shape(corners: [Vector], from: Vector, to: Vector, time: Fraction) -> Bool {
  corners.size > 0 and every i, corner in corners {
    next = corners[if i + 1 < corners.size { i + 1 } else { 0 }]
    x = (from.x - corner.x) * time.denominator + (to.x - from.x) * time.numerator
    y = (from.y - corner.y) * time.denominator + (to.y - from.y) * time.numerator
    (next.x - corner.x) * y >= (next.y - corner.y) * x
  }
}

// Returns the corners of a square's land, counterclockwise.
fn outline(tile: Tile, southwest: Vector) -> List<Vector> {
  // A move that looks clear is clear, and one that looks blocked is blocked.
  claim every from: Vector {
    every to: Vector {
      every time: Fraction {
        if is_during_move(time) {
          is_on_shape(result, from, to, time) == is_aground(tile, southwest, from, to, time)
        }
      }
    }
  }

  southeast = southwest.plus(Vector(1, 0))
  northeast = southwest.plus(Vector(1, 1))
  northwest = southwest.plus(Vector(0, 1))
  match tile {
    :water => []
    :land => [southwest, southeast, northeast, northwest]
    :southwest => [southwest, southeast, northwest]
    :southeast => [southwest, southeast, northeast]
    :northeast => [southeast, northeast, northwest]
    :northwest => [southwest, northeast, northwest]
  }
}

fn land_outlines(chart: Chart) -> List<List<Vector>> {
  rectangle(Vector(-1, -1), Vector(chart.width, chart.height))
    .map(corner => outline(chart.tile(corner), corner))
    .filter(corners => not corners.is_empty())
}

// The corners aren't rounded off, since a move that looks clear has to be clear.
fn land_path(chart: Chart) -> Text {
  land_outlines(chart).map(corners => polygon(corners)).join("")
}

// Two pieces of land go along their shared edge in opposite directions. What's unshared is shore.
fn shore_edges(chart: Chart) -> List<(Vector, Vector)> {
  var edges = Set<(Vector, Vector)>()
  for corners in land_outlines(chart) {
    for i, corner in corners { edges.add((corner, corners[(i + 1) % corners.size])) }
  }

  edges.keys().filter(((from, to)) => {
    not edges.has((to, from)) and 0 <= from.x <= chart.width and 0 <= from.y <= chart.height
  })
}

fn shore_path(chart: Chart) -> Text {
  shore_edges(chart).map(((from, to)) => segment(from, to)).join("")
}

// Every fifth line is heavier, to help with counting.
fn graph_paper(chart: Chart, border: Int) -> Html {
  var light = "", heavy = ""
  for x in 0..=chart.width {
    edit lines = if x % 5 == 0 { heavy } else { light }
    lines.add(segment(Vector(x, -border), Vector(x, chart.height + border)))
  }

  for y in 0..=chart.height {
    edit lines = if y % 5 == 0 { heavy } else { light }
    lines.add(segment(Vector(-border, y), Vector(chart.width + border, y)))
  }

  """
    <path class="grid" d="{light}" stroke="#35658a" stroke-opacity="0.33" stroke-width="0.5"/>
    <path class="grid" d="{heavy}" stroke="#35658a" stroke-opacity="0.45" stroke-width="0.9"/>
    """
}

fn axes(chart: Chart) -> Html {
  var labels = List<Html>()
  for x in 0..=chart.width {
    labels.push("<text x='{x * unit}' y='{unit + 11}'>{x}</text>")
  }

  for y in 0..=chart.height {
    labels.push("<text x='{-unit - 9}' y='{3 - y * unit}'>{y}</text>")
  }

  "<g id='axes' font-size='9' text-anchor='middle' fill='{ink}'>{labels}</g>"
}

// Plants trees on a third of the squares that are well inland, but not in the clearing.
fn woods(chart: Chart, clearing: Vector) -> List<Html> {
  var trees = List<Html>(), rng = random.new(0)
  for corner in rectangle(zero, Vector(chart.width - 1, chart.height - 1)) {
    is_inland = corner.neighbors().all(near => chart.tile(near) is :land)
    if is_inland and corner.minus(clearing).squared() > 2 and rng.below(3) == 0 {
      top = "{rng.between(7, 13)},{rng.between(-19, -15)}"
      trees.push("<path transform='translate({at(corner)})' d='M{top}{tree}' fill='#7ba768'/>")
    }
  }

  trees
}

const tree = "l4,6h-2l3.5,5h-4.5v3h-2v-3h-4.5l3.5,-5h-2z"

fn current_tint(chart: Chart) -> Html {
  squares = chart.currents.map((point, _) => "M{at(point)}m-10,-10h20v20h-20z").join("")
  "<path class='tint' d='{squares}' fill='#c2e3f7'/>"
}

// Returns the transform that puts a shape at `point`, with its x axis along `direction`.
fn facing(point: Vector, direction: Vector) -> Text {
  degrees = F64(-direction.y).atan2(F64(direction.x)).to_degrees()
  "translate({at(point)}) rotate({degrees.to_fixed(0)})"
}

// The arrow is centered on the point that pushes.
fn current_arrow(point: Vector, push: Vector) -> Html {
  "<path transform='{facing(point, push)}' d='M-6,-1h6v-3l7,4l-7,4v-3h-6z' fill='#1668b3'/>"
}

// How an arrow is drawn. `dashes` is an SVG dash pattern.
pub table Pen | color: Str | width: F64 | dashes: Str {
  solid       | "#c8261b"  | 2.0        | "none"
  dashed      | "#5b4a8a"  | 1.2        | "3 2.5"
}

// Draws a move. Its head stops `setback` short of `to`, to stay clear of a symbol there.
pub fn arrow(from: Vector, to: Vector, pen: Pen, setback: Int = 0) -> Html {
  """
    <path class="{pen.name}" d="{segment(from, to)}" stroke="{pen.color}" stroke-width="{pen.width}" stroke-dasharray="{pen.dashes}"/>
    <path class="{pen.name}-head" transform="{facing(to, to.minus(from))}" d="M{-setback},0l-8.5,-3.6l1.5,3.6l-1.5,3.6z" fill="{pen.color}"/>

    """
}

// Draws every move of a course. A turn at rest has no length, so it's a ring.
pub fn course(track: [Vector], pen: Pen) -> List<Html> {
  List.filled_by(track.size - 1, i => {
    (from, to) = (track[i], track[i + 1])
    if from == to {
      ring(to, if is_at_symbol(track, to) { 12 } else { 4 }, pen)
    } else {
      arrow(from, to, pen, setback_at(track, to))
    }
  })
}

fn is_at_symbol(track: [Vector], point: Vector) -> Bool {
  point == track[0] or point == track[track.size - 1]
}

fn setback_at(track: [Vector], point: Vector) -> Int {
  if is_at_symbol(track, point) { 9 } else { 0 }
}

// How far the middle of an arrowhead is from the point of a course that it leads to.
pub fn head_distance(track: [Vector], point: Vector) -> Int { setback_at(track, point) + 6 }

fn ring(point: Vector, radius: Int, pen: Pen) -> Html {
  """
    <circle class="{pen.name}" transform="translate({at(point)})" r="{radius}" fill="none" stroke="{pen.color}" stroke-width="{pen.width}" stroke-dasharray="{pen.dashes}"/>

    """
}

// Draws a move from `before` to `point`, its repeat, and a dot wherever the boat may go next.
pub fn choices(chart: Chart, before: Vector, point: Vector) -> Html {
  repeated = point.plus(point.minus(before))
  dots = sailing.next_points(chart, before, point).map(to => "M{at(to)}h0").join("")
  """
    {current_tint(chart)}
    {graph_paper(chart, 0)}
    {arrow(before, point, :solid)}
    {arrow(point, repeated, :dashed)}
    <g class="currents">{chart.currents.map((marked, push) => current_arrow(marked, push))}</g>
    <path class="choices" d="{dots}" stroke="{ink}" stroke-width="5.5" stroke-linecap="round"/>
    """
}

pub fn boat(point: Vector) -> Html {
  """
    <g class="boat" transform="translate({at(point)})">
    <circle r="9.5" fill="#fff" stroke="#1f7a4d" stroke-width="1.6"/>
    <path d="M-6.5,2.5h13l-3,4h-7zM0.6,-7.5l5,9h-5zM-0.6,-5v6.5h-4.4z" fill="#1f7a4d"/>
    </g>
    """
}

pub fn dock(point: Vector) -> Html {
  """
    <g class="dock" transform="translate({at(point)})" fill="none" stroke="#8a3b12" stroke-width="1.6" stroke-linecap="round">
    <circle r="9.5" fill="#ffe9a8"/>
    <circle cy="-5" r="1.5" stroke-width="1.2"/>
    <path d="M0,-3.3V6.3M-3,-1.3h6M-5.3,2q1,4.3 5.3,4.3t5.3,-4.3"/>
    </g>
    """
}

fn lighthouse(point: Vector) -> Html {
  """
    <g class="lighthouse" transform="translate({at(point)})" stroke="{ink}" stroke-width="0.9" stroke-linejoin="round">
    <path d="M0,-10.5l-17,-5v10zM0,-10.5l17,-5v10z" fill="#ffe066" stroke="none"/>
    <path d="M-6.5,15l2.5,-22h8l2.5,22z" fill="#fff"/>
    <path d="M-6,10.6l0.5,-4.4h11l0.5,4.4zM-5,1.8l0.5,-4.4h9l0.5,4.4zM-4.5,-13l4.5,-5l4.5,5z" fill="#d1392c"/>
    <path d="M-3,-13h6v6h-6zM-6,-7h12M-9,15h18" fill="#ffe066"/>
    </g>
    """
}
