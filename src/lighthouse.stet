// Tells which way a track goes around a lighthouse.
//
// Picture a beam that shines due north from it. Two tracks between the same points pass the
// lighthouse on the same side if both cross the beam an even number of times, or both an odd
// number.
import ./grid { Vector }

pub type Side = even | odd

pub fn Side.other(self) -> Side {
  claim result != self

  if self is :even { :odd } else { :even }
}

// The beam lies a hair east of the grid line, so that no move begins or ends on it.
pub spec fn crosses_beam(lighthouse: Vector, from: Vector, to: Vector) -> Bool {
  (west, east) = if from.x < to.x { (from, to) } else { (to, from) }
  west.x <= lighthouse.x < east.x
    and (east.x - west.x) * (lighthouse.y - west.y) < (east.y - west.y) * (lighthouse.x - west.x)
}

pub spec fn side_of(lighthouse: Vector, track: [Vector]) -> Side {
  if track.size < 2 { return :even }
  before = side_of(lighthouse, track[..track.size - 1])
  if crosses_beam(lighthouse, track[track.size - 2], track[track.size - 1]) {
    before.other()
  } else {
    before
  }
}

// How often a track crosses the beam clockwise, less how often it crosses it the other way.
pub spec fn winding_of(lighthouse: Vector, track: [Vector]) -> Int {
  if track.size < 2 { return 0 }
  (from, to) = (track[track.size - 2], track[track.size - 1])
  before = winding_of(lighthouse, track[..track.size - 1])
  if not crosses_beam(lighthouse, from, to) { return before }
  if from.x < to.x { before + 1 } else { before - 1 }
}

// Returns a track's side once it has made one more move.
pub fn Side.after(self, lighthouse: Vector, from: Vector, to: Vector) -> Side {
  claim (result != self) == crosses_beam(lighthouse, from, to)

  if (from.x <= lighthouse.x) == (to.x <= lighthouse.x) { return self }
  move = to.minus(from)
  leftward = move.cross(lighthouse.minus(from))
  is_north = if move.x > 0 { leftward < 0 } else { leftward > 0 }
  if is_north { @other() } else { self }
}

pub fn side_taken(lighthouse: Vector, track: [Vector]) -> Side {
  claim result == side_of(lighthouse, track)

  var side = Side.even
  for turn in 1..track.size { side = side.after(lighthouse, track[turn - 1], track[turn]) }

  side
}

test "only a move that passes north of the lighthouse changes sides" {
  light = Vector(5, 5)
  expect Side.even.after(light, Vector(3, 7), Vector(7, 4)) == :odd
  expect Side.odd.after(light, Vector(7, 4), Vector(3, 7)) == :even
  expect Side.even.after(light, Vector(3, 6), Vector(7, 3)) == :even
  expect Side.even.after(light, Vector(6, 9), Vector(8, 9)) == :even
}

test "a move that stops due north of the lighthouse is counted once" {
  light = Vector(5, 5)
  halfway = Side.even.after(light, Vector(3, 7), Vector(5, 7))
  expect halfway.after(light, Vector(5, 7), Vector(7, 7)) == :odd
}
