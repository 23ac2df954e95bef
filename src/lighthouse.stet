// Tells which way a track goes around a lighthouse.
//
// Picture a beam that shines due north from it. Two tracks between the same points pass the
// lighthouse on the same side if both cross the beam an even number of times, or both an odd
// number. That's enough for a search, but it takes a track's winding to tell if it made a lap.
import ./grid { Vector }

pub type Side = even | odd

pub fn Side.other(self) -> Side {
  claim result != self

  if self is :even { :odd } else { :even }
}

// The beam lies a hair east of the grid line, so that no move begins or ends on it.
pub spec fn crosses_beam(lighthouse: Vector, from: Vector, to: Vector) -> Bool {
  (west, east) = if from.x < to.x { (from, to) } else { (to, from) }
  west.x <= lighthouse.x < east.x
    and (east.x - west.x) * (lighthouse.y - west.y) < (east.y - west.y) * (lighthouse.x - west.x)
}

pub spec fn side_of(lighthouse: Vector, track: [Vector]) -> Side {
  if track.size < 2 { return :even }
  before = side_of(lighthouse, track[..track.size - 1])
  if crosses_beam(lighthouse, track[track.size - 2], track[track.size - 1]) {
    before.other()
  } else {
    before
  }
}

// How often a track crosses the beam clockwise, less how often it crosses it the other way.
pub spec fn winding_of(lighthouse: Vector, track: [Vector]) -> Int {
  if track.size < 2 { return 0 }
  (from, to) = (track[track.size - 2], track[track.size - 1])
  before = winding_of(lighthouse, track[..track.size - 1])
  if not crosses_beam(lighthouse, from, to) { return before }
  if from.x < to.x { before + 1 } else { before - 1 }
}

// Tracks that wind alike are on the same side. But so are two that differ by two laps.
pub proof fn winding_gives_the_side(lighthouse: Vector, track: [Vector]) {
  decreases track.size
  claim (side_of(lighthouse, track) is :even) == (winding_of(lighthouse, track) % 2 == 0)

  if track.size >= 2 { winding_gives_the_side(lighthouse, track[..track.size - 1]) }
}

fn is_crossing(lighthouse: Vector, from: Vector, to: Vector) -> Bool {
  claim result == crosses_beam(lighthouse, from, to)

  if (from.x <= lighthouse.x) == (to.x <= lighthouse.x) { return false }
  move = to.minus(from)
  leftward = move.cross(lighthouse.minus(from))
  if move.x > 0 { leftward < 0 } else { leftward > 0 }
}

// Returns a track's side once it has made one more move.
pub fn Side.after(self, lighthouse: Vector, from: Vector, to: Vector) -> Side {
  claim (result != self) == crosses_beam(lighthouse, from, to)

  if is_crossing(lighthouse, from, to) { @other() } else { self }
}

pub fn count_winding(lighthouse: Vector, track: [Vector]) -> Int {
  claim result == winding_of(lighthouse, track)

  var winding = 0
  for turn in 1..track.size {
    (from, to) = (track[turn - 1], track[turn])
    if is_crossing(lighthouse, from, to) { winding += (to.x - from.x).sign() }
  }

  winding
}

test "only a move that passes north of the lighthouse changes sides" {
  light = Vector(5, 5)
  expect Side.even.after(light, Vector(3, 7), Vector(7, 4)) == :odd
  expect Side.odd.after(light, Vector(7, 4), Vector(3, 7)) == :even
  expect Side.even.after(light, Vector(3, 6), Vector(7, 3)) == :even
  expect Side.even.after(light, Vector(6, 9), Vector(8, 9)) == :even
}

test "a move that stops due north of the lighthouse is counted once" {
  light = Vector(5, 5)
  halfway = Side.even.after(light, Vector(3, 7), Vector(5, 7))
  expect halfway.after(light, Vector(5, 7), Vector(7, 7)) == :odd
}

test "each lap winds by one, and going back unwinds it" {
  light = Vector(5, 5)
  lap: List<Vector> = [Vector(3, 7), Vector(5, 7), Vector(8, 6), Vector(5, 2), Vector(3, 7)]
  expect count_winding(light, lap) == 1 and count_winding(light, lap + lap) == 2
  expect count_winding(light, lap.reversed()) == -1
  part = lap[..each(0..6)]
  expect count_winding(light, part + part.reversed()) == 0
}
