// Says where a track lost time, and what would have been best there.
import ./grid { Vector }
import ./pilot { Pilot }
import ./sailing { last_move }

pub type Finding = cost(Int) | no_way_to_dock | to_go(Int)

// Turns are counted from 1.
pub data Note { turn: Int, finding: Finding, best: List<Vector> }

// Returns the notes on a legal track's turns, and on the turn that would come next.
pub fn notes(pilot: Pilot, track: [Vector]) -> List<Note> {
  var found = List<Note>()
  for turn in 1..=track.size {
    if note_on(pilot, track, turn) is some(note) { found.push(note) }
  }

  found
}

fn note_on(pilot: Pilot, track: [Vector], turn: Int) -> Note? {
  require 1 <= turn <= track.size

  (before, at) = last_move(track[..turn])
  to_go = try pilot.turns_to_go(before, at)
  finding: Finding = if turn == track.size {
    :to_go(to_go)
  } else if pilot.turns_to_go(at, track[turn]) is some(left) {
    :cost(1 + left - to_go)
  } else {
    :no_way_to_dock
  }

  if finding is :cost(0) | :to_go(0) { return none }
  Note { turn, finding, best: pilot.best_speeds(before, at) }
}
