// The rules of sailing. A track lists where the boat is at the start and after each turn.
import ./chart { Chart, is_on_chart, moves_end_on_the_chart, stays_afloat }
import ./grid { Vector }

// Whether a boat whose last move was from `before` to `at` may go on to `to`.
pub spec fn is_legal_move(chart: Chart, before: Vector, at: Vector, to: Vector) -> Bool {
  keeps_momentum(chart, before, at, to) and stays_afloat(chart, at, to)
}

pub spec fn keeps_momentum(chart: Chart, before: Vector, at: Vector, to: Vector) -> Bool {
  push = chart.push(at)
  -1 <= (to.x - at.x) - (at.x - before.x) - push.x <= 1
    and -1 <= (to.y - at.y) - (at.y - before.y) - push.y <= 1
}

pub spec fn is_move(from: Vector, speed: Vector, to: Vector) -> Bool {
  to.x == from.x + speed.x and to.y == from.y + speed.y
}

// Where the boat was a turn earlier. It starts at rest, as if it had been there all along.
pub spec fn point_before(track: [Vector], turn: Int) -> Vector {
  require 0 <= turn < track.size

  track[max(turn - 1, 0)]
}

pub spec fn is_legal_track(chart: Chart, track: [Vector]) -> Bool {
  track.size > 0 and every turn in 1..track.size {
    is_legal_move(chart, point_before(track, turn - 1), track[turn - 1], track[turn])
  }
}

// A course is a legal track from the start that finishes at rest on the dock.
pub spec fn is_course(chart: Chart, start: Vector, dock: Vector, track: [Vector]) -> Bool {
  is_legal_track(chart, track)
    and track[0] == start
    and track[track.size - 1] == dock
    and point_before(track, track.size - 1) == dock
}

// No course goes around the outside of the chart, where a student couldn't follow it.
// This is a promise in README.md, so it stays, though no other proof calls it.
pub proof fn courses_stay_on_the_chart(chart: Chart, start: Vector, dock: Vector, track: [Vector]) {
  require is_course(chart, start, dock, track)
  claim every turn in 1..track.size { is_on_chart(chart, track[turn]) } by {
    moves_end_on_the_chart(chart, track[turn - 1], track[turn])
  }
}

// Returns the nine points that the boat can steer for next, whether or not land is in the way.
pub fn next_points(chart: Chart, before: Vector, at: Vector) -> [Vector; 9] {
  claim every to: Vector { result.has(to) == keeps_momentum(chart, before, at, to) }

  drift = at.plus(at.minus(before)).plus(chart.push(at))
  var points = [drift; 9]
  for i, steer in steers { points[i] = drift.plus(steer) }
  points
}

// Holding steady is first, so that a search tries it before any turn of the wheel.
const steers = [
  Vector { x: 0, y: 0 },
  Vector { x: 1, y: 0 },
  Vector { x: 0, y: 1 },
  Vector { x: -1, y: 0 },
  Vector { x: 0, y: -1 },
  Vector { x: 1, y: 1 },
  Vector { x: -1, y: 1 },
  Vector { x: -1, y: -1 },
  Vector { x: 1, y: -1 },
]

// One line of a ship's log: `move` is the last turn's move, plus `push`, plus `steer`.
pub data Turn { from: Vector, push: Vector, steer: Vector, move: Vector, to: Vector }

pub fn Turn.new(chart: Chart, before: Vector, from: Vector, to: Vector) -> Turn {
  push = chart.push(from)
  move = to.minus(from)
  Turn { from, push, steer: move.minus(from.minus(before)).minus(push), move, to }
}

// Returns where a track's last move began and ended. With no moves, the boat is at rest.
pub fn last_move(track: [Vector]) -> (Vector, Vector) {
  require track.size > 0

  (track[max(track.size - 2, 0)], track[track.size - 1])
}

pub fn log(chart: Chart, track: [Vector]) -> List<Turn> {
  require track.size > 0
  claim result.size == track.size - 1
  claim every i, turn in result {
    turn.from == track[i]
      and turn.to == track[i + 1]
      and turn.push == chart.push(turn.from)
      and turn.move.x == turn.to.x - turn.from.x
      and turn.move.y == turn.to.y - turn.from.y
  }

  claim every i, turn in result {
    last = if i == 0 { grid.zero } else { result[i - 1].move }
    turn.move.x == last.x + turn.push.x + turn.steer.x
      and turn.move.y == last.y + turn.push.y + turn.steer.y
  }

  claim if is_legal_track(chart, track) {
    every turn in result { -1 <= turn.steer.x <= 1 and -1 <= turn.steer.y <= 1 }
  }

  List.filled_by(track.size - 1, i => Turn(chart, track[max(i - 1, 0)], track[i], track[i + 1]))
}
