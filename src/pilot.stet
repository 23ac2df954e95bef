// Knows the quickest way to the dock from any position and speed.
//
// The rules of sailing are the same when time runs backward, so one survey that starts at the dock
// finds every way there. A boat is given by its last move, from `before` to `at`, which has to have
// been clear of land.
import ./chart { Chart, moves_begin_on_water, moves_can_be_reversed, stays_afloat }
import ./grid { Vector, zero }
import ./sailing { is_course, is_legal_move, is_legal_track, is_move, next_points, point_before }
import ./search { Survey, legal_moves_are_reached, reached_moves_lead_back }

pub type Pilot { pub readonly chart: Chart, pub readonly dock: Vector, from_dock: Survey }
  claim identical(@from_dock.chart, @chart) and @from_dock.start == @dock
  claim stays_afloat(@chart, @dock, @dock)

pub fn Pilot.new(chart: Chart, dock: Vector) -> Pilot {
  proved require stays_afloat(chart, dock, dock)
  claim identical(result.chart, chart) and result.dock == dock

  // A survey tells a lighthouse's two sides apart, but a pilot may take either, so any point will
  // do. No boat can go around the chart's corner, which leaves just one side to search.
  Pilot { chart, dock, from_dock: Survey(chart, lighthouse: zero, start: dock) }
}

// Returns the fewest turns in which a boat could dock, or none if it can't.
pub fn Pilot.turns_to_go(self, before: Vector, at: Vector) -> Int? {
  @from_dock.fewest_turns(before: at, at: before)
}

// The turns to go once a track has made this many turns.
pub spec fn to_go_after(pilot: Pilot, track: [Vector], turns: Int) -> Int? {
  require 0 <= turns < track.size

  pilot.turns_to_go(point_before(track, turns), track[turns])
}

pub spec fn is_best_move(pilot: Pilot, before: Vector, at: Vector, to: Vector) -> Bool {
  is_legal_move(pilot.chart, before, at, to)
    and pilot.turns_to_go(before, at) is some(to_go)
    and pilot.turns_to_go(at, to) is some(left)
    and left == to_go - 1
}

// Whether these are the speeds of all the best moves, and of no others.
pub spec fn are_best_speeds(pilot: Pilot, before: Vector, at: Vector, speeds: [Vector]) -> Bool {
  (every speed in speeds {
    any to: Vector {
      is_move(at, speed, to) and is_best_move(pilot, before, at, to)
    }
  })
    and every to: Vector {
      if is_best_move(pilot, before, at, to) {
        any speed in speeds { is_move(at, speed, to) }
      }
    }
}

// Returns the legal speeds that lower the turns to go by one, lowest first.
pub fn Pilot.best_speeds(self, before: Vector, at: Vector) -> List<Vector> {
  claim are_best_speeds(self, before, at, result)

  to_go = @turns_to_go(before, at) else return []
  next_points(@chart, before, at)
    .filter(to => @turns_to_go(at, to) == to_go - 1 and @chart.is_clear(at, to))
    .map(to => to.minus(at))
    .sorted_by(speed => (speed.x, speed.y))
}

// A boat has no turns to go just when it's at rest on the dock.
pub proof fn only_a_docked_boat_is_done(pilot: Pilot, before: Vector, at: Vector) {
  claim (pilot.turns_to_go(before, at) == 0) == (before == pilot.dock and at == pilot.dock)
  claim if pilot.turns_to_go(before, at) is some(to_go) { to_go >= 0 }
}

// No turn gains more than one, and none gives back a way to dock that was lost.
pub proof fn no_turn_gains_time(pilot: Pilot, before: Vector, at: Vector, to: Vector) {
  require stays_afloat(pilot.chart, before, at), is_legal_move(pilot.chart, before, at, to)
  claim if pilot.turns_to_go(at, to) is some(left) {
    pilot.turns_to_go(before, at) is some(to_go) and to_go <= left + 1
  }

  if pilot.turns_to_go(at, to) is some(left) {
    moves_can_be_reversed(pilot.chart, before, at)
    legal_moves_are_reached(pilot.from_dock, to, at, before, left)
  }
}

// The advice never runs out before the dock.
pub proof fn there_is_a_best_move(pilot: Pilot, before: Vector, at: Vector, to_go: Int) {
  require pilot.turns_to_go(before, at) == to_go, to_go > 0
  claim any to: Vector { is_best_move(pilot, before, at, to) }

  reached_moves_lead_back(pilot.from_dock, at, before, to_go)
  prove every to: Vector {
    if is_legal_move(pilot.chart, to, at, before)
        and pilot.turns_to_go(at, to) is some(left)
        and left < to_go {
      is_best_move(pilot, before, at, to)
    }
  } by {
    if pilot.turns_to_go(at, to) is some(left) {
      moves_can_be_reversed(pilot.chart, to, at)
      legal_moves_are_reached(pilot.from_dock, to, at, before, left)
    }
  }
}

// A boat that only makes best moves after this turn docks in exactly its turns to go.
// This is a promise in README.md, so it stays, though no other proof calls it.
pub proof fn best_moves_dock_on_time(pilot: Pilot, track: [Vector], turns: Int, to_go: Int) {
  require 0 <= turns < track.size, to_go_after(pilot, track, turns) == to_go
  require every turn in turns + 1..track.size {
    is_best_move(pilot, point_before(track, turn - 1), track[turn - 1], track[turn])
  }

  decreases track.size - turns

  spec last = track.size - 1
  claim to_go_after(pilot, track, last) is some(left) and left == to_go - (last - turns)
  claim (last - turns == to_go)
    == (track[last] == pilot.dock and point_before(track, last) == pilot.dock)

  if turns < last { best_moves_dock_on_time(pilot, track, turns + 1, to_go - 1) }
}

// From any turn of any course, the rest of it takes at least the turns to go.
pub proof fn nothing_docks_sooner(pilot: Pilot, start: Vector, course: [Vector], turns: Int) {
  require is_course(pilot.chart, start, pilot.dock, course), 0 <= turns < course.size
  decreases course.size - turns
  claim to_go_after(pilot, course, turns) is some(to_go) and turns + to_go <= course.size - 1

  if turns < course.size - 1 {
    nothing_docks_sooner(pilot, start, course, turns + 1)
    no_turn_of_a_track_gains_time(pilot, course, turns + 1)
  }
}

// A move that no course could have bettered is never left out of the advice.
// This is a promise in README.md, so it stays, though no other proof calls it.
pub proof fn a_quickest_finish_is_advised(
  pilot: Pilot,
  start: Vector,
  course: [Vector],
  turn: Int,
) {
  require is_course(pilot.chart, start, pilot.dock, course), 0 < turn < course.size
  require to_go_after(pilot, course, turn - 1) is some(to_go) and to_go == course.size - turn
  claim is_best_move(pilot, point_before(course, turn - 1), course[turn - 1], course[turn])

  nothing_docks_sooner(pilot, start, course, turn)
  no_turn_of_a_track_gains_time(pilot, course, turn)
}

pub proof fn no_turn_of_a_track_gains_time(pilot: Pilot, track: [Vector], turn: Int) {
  require is_legal_track(pilot.chart, track), 0 < turn < track.size
  claim if to_go_after(pilot, track, turn) is some(left) {
    to_go_after(pilot, track, turn - 1) is some(to_go) and to_go <= left + 1
  }

  moves_begin_on_water(pilot.chart, track[turn - 1], track[turn])
  no_turn_gains_time(pilot, point_before(track, turn - 1), track[turn - 1], track[turn])
}
