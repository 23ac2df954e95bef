import ./sketch { canal }

// Follows a track along the canal, to a dock at (10, 1).
fn canal_notes(xs: [Int]) -> List<Note> {
  notes(Pilot(canal(), Vector(10, 1)), xs.map(x => Vector(x, 1)))
}

fn note(turn: Int, finding: Finding, best: [Int]) -> Note {
  Note { turn, finding, best: best.map(x => Vector(x, 0)) }
}

test "a quickest course has no notes" { expect canal_notes([1, 2, 4, 7, 9, 10, 10]) == [] }

test "each turn that loses time has its cost" {
  expect canal_notes([7, 7, 8, 10, 11, 11, 10, 10])
    == [note(1, :cost(1), [1]), note(3, :cost(2), [1])]
}

test "a boat that could still dock is told how, last" {
  expect canal_notes([1]) == [note(1, :to_go(6), [1])]
  expect canal_notes([9, 9, 10]) == [note(1, :cost(1), [1]), note(3, :to_go(1), [0])]
}

test "no note follows the turn that left no way to dock" {
  expect canal_notes([3, 4, 6, 9, 11]) == [note(3, :no_way_to_dock, [1, 2])]
}
