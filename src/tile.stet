// The land in one square of the paper, and whether a straight move touches it. All of the
// arithmetic is exact, so a move that grazes a corner is never mistaken for one that misses it.
import ./grid { Vector }

// A half square of land is named for the corner that has its right angle.
pub type Tile = water | land | southwest | southeast | northwest | northeast

// The part of a move that has been sailed so far.
pub data Fraction { numerator: Int, denominator: Int }

pub spec fn is_during_move(time: Fraction) -> Bool {
  0 <= time.numerator <= time.denominator and time.denominator > 0
}

// Whether the boat is on this tile's land, shore included, part of the way through a move. `corner`
// is the square's southwest corner. Lengths are multiplied by the denominator to keep them whole.
pub spec fn is_aground(
  tile: Tile,
  corner: Vector,
  from: Vector,
  to: Vector,
  time: Fraction,
) -> Bool {
  side = time.denominator
  x = (from.x - corner.x) * side + (to.x - from.x) * time.numerator
  y = (from.y - corner.y) * side + (to.y - from.y) * time.numerator
  0 <= x <= side and 0 <= y <= side and match tile {
    :water => false
    :land => true
    :southwest => x + y <= side
    :northeast => x + y >= side
    :southeast => y <= x
    :northwest => y >= x
  }
}

// How far the boat is on the land's side of one straight edge. It's negative on the water's side.
data Depth { at_start: Int, gain: Int }

spec fn is_behind(depth: Depth, time: Fraction) -> Bool {
  depth.at_start * time.denominator + depth.gain * time.numerator >= 0
}

spec fn is_no_later(a: Fraction, b: Fraction) -> Bool {
  a.numerator * b.denominator <= b.numerator * a.denominator
}

fn Depth.is_reached(self, time: Fraction) -> Bool {
  claim result == is_behind(self, time)

  @at_start * time.denominator + @gain * time.numerator >= 0
}

// Returns the first time in a move at which the boat is behind all of these edges at once.
fn first_time_behind(edges: [Depth]) -> Fraction? {
  claim if result is some(time) {
    is_during_move(time) and every edge in edges { is_behind(edge, time) }
  }

  claim if result is none {
    every time: Fraction {
      not (is_during_move(time) and every edge in edges { is_behind(edge, time) })
    }
  }

  // That can only be the start, or the time at which it crosses the last of those it's heading for.
  var entry = Fraction { numerator: 0, denominator: 1 }
  for at, edge in edges {
    invariant entry.numerator >= 0 and entry.denominator > 0
    invariant every passed in edges[..at] { passed.gain <= 0 or is_behind(passed, entry) }
    invariant every time: Fraction {
      if is_during_move(time) and (every each in edges { is_behind(each, time) }) {
        is_no_later(entry, time)
      }
    }

    if edge.gain > 0 and not edge.is_reached(entry) {
      crossing = Fraction { numerator: -edge.at_start, denominator: edge.gain }
      entry = crossing
    }
  }

  if entry.numerator <= entry.denominator and edges.all(edge => edge.is_reached(entry)) {
    entry
  } else {
    none
  }
}

proof fn depth_changes_steadily(depth: Depth, early: Fraction, late: Fraction) {
  require early.denominator > 0, late.denominator > 0, is_no_later(early, late)

  about is_behind(depth, early), is_behind(depth, late)
  claim if depth.gain >= 0 and is_behind(depth, early) { is_behind(depth, late) }
  claim if depth.gain <= 0 and is_behind(depth, late) { is_behind(depth, early) }
}

// Returns a time at which a move touches this tile's land, or none if it never does.
pub fn Tile.time_aground(self, corner: Vector, from: Vector, to: Vector) -> Fraction? {
  claim if result is some(time) {
    is_during_move(time) and is_aground(self, corner, from, to, time)
  }

  claim if result is none {
    every time: Fraction {
      not (is_during_move(time) and is_aground(self, corner, from, to, time))
    }
  }

  start = from.minus(corner)
  move = to.minus(from)
  west = Depth { at_start: start.x, gain: move.x }
  east = Depth { at_start: 1 - start.x, gain: -move.x }
  south = Depth { at_start: start.y, gain: move.y }
  north = Depth { at_start: 1 - start.y, gain: -move.y }
  diagonal = match self {
    :water => return none
    :land => Depth { at_start: 0, gain: 0 }
    :southwest => Depth { at_start: 1 - start.x - start.y, gain: -move.x - move.y }
    :northeast => Depth { at_start: start.x + start.y - 1, gain: move.x + move.y }
    :southeast => Depth { at_start: start.x - start.y, gain: move.x - move.y }
    :northwest => Depth { at_start: start.y - start.x, gain: move.y - move.x }
  }

  first_time_behind([west, east, south, north, diagonal])
}
