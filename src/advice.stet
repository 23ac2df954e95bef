// Says where a track lost time, and what would have been best there.
import ./grid { Vector }
import ./pilot { Pilot, are_best_speeds, no_turn_of_a_track_gains_time, to_go_after }
import ./sailing { is_legal_track, last_move, point_before }

pub type Finding = cost(Int) | no_way_to_dock | to_go(Int)

// Turns are counted from 1.
pub data Note { turn: Int, finding: Finding, best: List<Vector> }

pub spec fn is_true(pilot: Pilot, track: [Vector], note: Note) -> Bool {
  if not (1 <= note.turn <= track.size) { return false }
  made = note.turn - 1
  to_go = to_go_after(pilot, track, made) else return false
  are_best_speeds(pilot, point_before(track, made), track[made], note.best) and match note.finding {
    :cost(cost) => note.turn < track.size
      and to_go_after(pilot, track, note.turn) is some(left)
      and cost == 1 + left - to_go
      and cost != 0
    :no_way_to_dock => note.turn < track.size and to_go_after(pilot, track, note.turn) is none
    :to_go(turns) => note.turn == track.size and turns == to_go and turns != 0
  }
}

// Whether the boat could still dock before this turn, and then made no best move.
pub spec fn needs_note(pilot: Pilot, track: [Vector], turn: Int) -> Bool {
  require 1 <= turn <= track.size

  to_go = to_go_after(pilot, track, turn - 1) else return false
  if turn == track.size { return to_go != 0 }
  not (to_go_after(pilot, track, turn) is some(left) and left == to_go - 1)
}

pub spec fn cost_of(note: Note) -> Int {
  if note.finding is :cost(cost) { cost } else { 0 }
}

// Returns the notes on a legal track's turns, and on the turn that would come next.
pub fn notes(pilot: Pilot, track: [Vector]) -> List<Note> {
  proved require is_legal_track(pilot.chart, track)
  claim every note in result { is_true(pilot, track, note) }
  claim every turn in 1..track.size + 1 {
    if needs_note(pilot, track, turn) {
      any note in result { note.turn == turn }
    }
  }

  claim every i in 1..result.size { result[i - 1].turn < result[i].turn }

  // No turn wins time back, and the costs are all of the time that was lost.
  claim every note in result { cost_of(note) >= 0 }
  claim if to_go_after(pilot, track, track.size - 1) is some(left) {
    to_go_after(pilot, track, 0) is some(fewest)
      and result.sum(note => cost_of(note)) == (track.size - 1) + left - fewest
  }

  var found = List<Note>()
  for turn in 1..track.size + 1 {
    invariant every note in found {
      is_true(pilot, track, note) and note.turn < turn and cost_of(note) >= 0
    }

    invariant if to_go_after(pilot, track, min(turn, track.size) - 1) is some(left) {
      to_go_after(pilot, track, 0) is some(fewest)
        and found.sum(note => cost_of(note)) == (min(turn, track.size) - 1) + left - fewest
    }

    proof if turn < track.size { no_turn_of_a_track_gains_time(pilot, track, turn) }
    if note_on(pilot, track, turn) is some(note) { found.push(note) }
  }

  found
}

fn note_on(pilot: Pilot, track: [Vector], turn: Int) -> Note? {
  require 1 <= turn <= track.size
  claim (result is not none) == needs_note(pilot, track, turn)
  claim if result is some(note) { note.turn == turn and is_true(pilot, track, note) }

  (before, at) = last_move(track[..turn])
  to_go = try pilot.turns_to_go(before, at)
  finding: Finding = if turn == track.size {
    :to_go(to_go)
  } else if pilot.turns_to_go(at, track[turn]) is some(left) {
    :cost(1 + left - to_go)
  } else {
    :no_way_to_dock
  }

  if finding is :cost(0) | :to_go(0) { return none }
  Note { turn, finding, best: pilot.best_speeds(before, at) }
}
