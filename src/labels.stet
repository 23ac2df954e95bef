// Numbers the moves of a course, keeping the numbers off the arrowheads and off each other.
import markup
import ./grid { Vector, zero }
import ./picture { Pen, unit }

// A position in the picture, where y runs down.
data Spot { x: F64, y: F64 }

fn Spot.of(point: Vector) -> Spot { Spot { x: F64(point.x * unit), y: F64(-point.y * unit) } }

// Returns the spot that's `distance` away in a direction on the chart.
fn Spot.moved(self, direction: Vector, distance: F64) -> Spot {
  stretch = distance / F64(direction.squared()).sqrt()
  Spot { x: @x + F64(direction.x) * stretch, y: @y - F64(direction.y) * stretch }
}

// `other` is a course that's drawn on the same chart, with no numbers.
pub fn turn_numbers(track: [Vector], other: [Vector]) -> Html {
  var taken = track.map(point => Spot.of(point)) + heads(track) + heads(other)
  var numbers = List<Html>()
  for turn in 1..track.size {
    spot = best_spot("{turn}", track[turn - 1], track[turn], taken)
    taken.push(spot)
    numbers.push("<text x='{spot.x.to_fixed(1)}' y='{(spot.y + 3.5).to_fixed(1)}'>{turn}</text>")
  }

  """
    <g id="turns" font-size="10" font-weight="bold" text-anchor="middle" fill="{Pen.solid.color}" stroke="#fff" stroke-width="2.6" stroke-linejoin="round" paint-order="stroke">{numbers}</g>
    """
}

// A number goes beside its move's middle, or slides a little along it if neither side has room.
fn best_spot(number: Str, from: Vector, to: Vector, taken: [Spot]) -> Spot {
  var spots = spots_beside(from, to)
  if from != to and spots.all(spot => hides(number, spot, taken)) {
    spots = spots.flat_map(spot => [-6.0, 6.0].map(slide => spot.moved(to.minus(from), slide)))
  }

  spots.min_by(spot => (hides(number, spot, taken), crowding(spot, taken)))
    else panic("a move has two sides")
}

// Whether a number that's centered here, with its white outline, would cover a spot that's taken.
fn hides(number: Str, spot: Spot, taken: [Spot]) -> Bool {
  half_width = 2.8 * F64(number.size) + 1.5
  taken.any(other => (other.x - spot.x).abs() < half_width and (other.y - spot.y).abs() < 5.2)
}

// Returns the middle of each of a course's arrowheads.
fn heads(track: [Vector]) -> List<Spot> {
  var spots = List<Spot>()
  for turn in 1..track.size {
    to = track[turn]
    back = track[turn - 1].minus(to)
    if back != zero {
      spots.push(Spot.of(to).moved(back, F64(picture.head_distance(track, to))))
    }
  }

  spots
}

// Returns the spots on each side of a move's middle, or all around the ring of a turn at rest.
fn spots_beside(from: Vector, to: Vector) -> List<Spot> {
  move = to.minus(from)
  directions: List<Vector> = if move == zero {
    zero.around(1).filter(direction => direction != zero)
  } else {
    [Vector(-move.y, move.x), Vector(move.y, -move.x)]
  }

  distance = if move == zero { 20.0 } else { 10.0 }
  doubled = Spot.of(from.plus(to))
  middle = Spot { x: doubled.x / 2.0, y: doubled.y / 2.0 }
  directions.map(direction => middle.moved(direction, distance))
}

fn crowding(spot: Spot, taken: [Spot]) -> F64 {
  taken.sum(other => 1.0 / (1.0 + (other.x - spot.x).powi(2) + (other.y - spot.y).powi(2)))
}

test "a move that doubles back gets its number on the other side" {
  drawn = turn_numbers([Vector(0, 0), Vector(2, 0), Vector(0, 0)], []).into_text()
  expect drawn.contains("y='-6.5'>1<") and drawn.contains("y='13.5'>2<")
}
