// Sails a student's log by the sheet's rules.
import ./chart { Chart, stays_afloat }
import ./grid { Vector }
import ./sailing { Turn, is_course, is_legal_track, is_move, keeps_momentum, point_before }

// A turn that breaks a rule isn't made, so it's kept here and not in the track.
pub type Ending = docked | oversteered(Turn) | aground(Turn) | unfinished

pub data Voyage { track: List<Vector>, ending: Ending }

// Whether a track's moves are the first of these speeds.
pub spec fn follows(track: [Vector], speeds: [Vector]) -> Bool {
  0 < track.size <= speeds.size + 1
    and every turn in 1..track.size { is_move(track[turn - 1], speeds[turn - 1], track[turn]) }
}

// Whether `turn` has the right numbers for the log's next speed.
spec fn is_next_turn(chart: Chart, track: [Vector], speeds: [Vector], turn: Turn) -> Bool {
  if not (0 < track.size <= speeds.size) { return false }
  before = point_before(track, track.size - 1)
  turn.from == track[track.size - 1]
    and turn.move == speeds[track.size - 1]
    and is_move(turn.from, turn.move, turn.to)
    and turn.push == chart.push(turn.from)
    and turn.move.x == (turn.from.x - before.x) + turn.push.x + turn.steer.x
    and turn.move.y == (turn.from.y - before.y) + turn.push.y + turn.steer.y
}

// Makes these moves until the boat is at rest on the dock, breaks a rule or has none left.
pub fn sail(chart: Chart, start: Vector, dock: Vector, speeds: [Vector]) -> Voyage {
  claim is_legal_track(chart, result.track) and result.track[0] == start
  claim follows(result.track, speeds)

  // A log is docked exactly when its first speeds make a course, and it stops at the first such.
  claim (result.ending is :docked) == is_course(chart, start, dock, result.track)
  claim every course: List<Vector> {
    if is_course(chart, start, dock, course) and follows(course, speeds) {
      result.ending is :docked and result.track.size <= course.size
    }
  } by {
    same_speeds_make_the_same_track(result.track, course, speeds)
  }

  // Nobody is blamed for a rule that they kept.
  claim match result.ending {
    :docked => true
    :unfinished => result.track.size == speeds.size + 1
    :oversteered(turn) | :aground(turn) => {
      before = point_before(result.track, result.track.size - 1)
      is_next_turn(chart, result.track, speeds, turn)
        and keeps_momentum(chart, before, turn.from, turn.to) == (result.ending is :aground(_))
        and (result.ending is :oversteered(_) or not stays_afloat(chart, turn.from, turn.to))
    }
  }

  var track: List<Vector> = [start]
  loop {
    // The boat hasn't been at rest on the dock at any earlier turn.
    invariant every i in 0..track.size - 1 { track[i] != dock or point_before(track, i) != dock }

    (before, at) = sailing.last_move(track)
    if before == dock and at == dock { return Voyage { track, ending: :docked } }
    speed = speeds.get(track.size - 1) else return Voyage { track, ending: :unfinished }
    turn = Turn(chart, before, at, at.plus(speed))
    if turn.steer.x.abs() > 1 or turn.steer.y.abs() > 1 {
      return Voyage { track, ending: :oversteered(turn) }
    }

    if not chart.is_clear(at, turn.to) { return Voyage { track, ending: :aground(turn) } }
    track.push(turn.to)
  }
}

proof fn same_speeds_make_the_same_track(a: [Vector], b: [Vector], speeds: [Vector]) {
  require follows(a, speeds), follows(b, speeds), a[0] == b[0]
  decreases a.size
  claim every i in 0..min(a.size, b.size) { a[i] == b[i] }

  if a.size > 1 { same_speeds_make_the_same_track(a[..a.size - 1], b, speeds) }
}
