// Numbers the moves of a course, keeping the numbers out of each other's way.
import markup
import ./grid { Vector, zero }
import ./picture { Pen, unit }

// A position in the picture, where y runs down.
data Spot { x: F64, y: F64 }

fn Spot.of(point: Vector) -> Spot { Spot { x: F64(point.x * unit), y: F64(-point.y * unit) } }

pub fn turn_numbers(track: [Vector]) -> Html {
  var taken = track.map(point => Spot.of(point)), numbers = List<Html>()
  for turn in 1..track.size {
    spots = spots_beside(track[turn - 1], track[turn])
    spot = spots.min_by(each => crowding(each, taken)) else panic("a move has two sides")
    taken.push(spot)
    numbers.push("<text x='{spot.x.to_fixed(1)}' y='{(spot.y + 3.5).to_fixed(1)}'>{turn}</text>")
  }

  """
    <g id="turns" font-size="10" font-weight="bold" text-anchor="middle" fill="{Pen.solid.color}" stroke="#fff" stroke-width="2.6" stroke-linejoin="round" paint-order="stroke">{numbers}</g>
    """
}

// Returns the spots on each side of a move's middle, or all around the ring of a turn at rest.
fn spots_beside(from: Vector, to: Vector) -> List<Spot> {
  move = to.minus(from)
  directions: List<Vector> = if move == zero {
    zero.around(1).filter(direction => direction != zero)
  } else {
    [Vector(-move.y, move.x), Vector(move.y, -move.x)]
  }

  distance = if move == zero { 20.0 } else { 10.0 }
  doubled = Spot.of(from.plus(to))
  directions.map(direction => {
    stretch = distance / F64(direction.squared()).sqrt()
    Spot {
      x: doubled.x / 2.0 + F64(direction.x) * stretch,
      y: doubled.y / 2.0 - F64(direction.y) * stretch,
    }
  })
}

fn crowding(spot: Spot, taken: [Spot]) -> F64 {
  taken.sum(other => 1.0 / (1.0 + (other.x - spot.x).powi(2) + (other.y - spot.y).powi(2)))
}

test "a move that doubles back gets its number on the other side" {
  drawn = turn_numbers([Vector(0, 0), Vector(2, 0), Vector(0, 0)]).into_text()
  expect drawn.contains("y='-6.5'>1<") and drawn.contains("y='13.5'>2<")
}
