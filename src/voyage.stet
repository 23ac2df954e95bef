// Sails a student's log by the sheet's rules.
import ./chart { Chart }
import ./grid { Vector }
import ./sailing { Turn }

// A turn that breaks a rule isn't made, so it's kept here and not in the track.
pub type Ending = docked | oversteered(Turn) | aground(Turn) | unfinished

pub data Voyage { track: List<Vector>, ending: Ending }

// Makes these moves until the boat is at rest on the dock, breaks a rule or has none left.
pub fn sail(chart: Chart, start: Vector, dock: Vector, speeds: [Vector]) -> Voyage {
  var track: List<Vector> = [start]
  loop {
    (before, at) = sailing.last_move(track)
    if before == dock and at == dock { return Voyage { track, ending: :docked } }
    speed = speeds.get(track.size - 1) else return Voyage { track, ending: :unfinished }
    turn = Turn(chart, before, at, at.plus(speed))
    if turn.steer.x.abs() > 1 or turn.steer.y.abs() > 1 {
      return Voyage { track, ending: :oversteered(turn) }
    }

    if not chart.is_clear(at, turn.to) { return Voyage { track, ending: :aground(turn) } }
    track.push(turn.to)
  }
}
