// Knows the quickest way to the dock from any position and speed.
//
// The rules of sailing are the same when time runs backward, so one survey that starts at the dock
// finds every way there. A boat is given by its last move, which was from `before` to `at`.
import ./chart { Chart }
import ./grid { Vector }
import ./sailing { next_points }
import ./search { Survey }

pub type Pilot { pub readonly chart: Chart, pub readonly dock: Vector, from_dock: Survey }

pub fn Pilot.new(chart: Chart, lighthouse: Vector, dock: Vector) -> Pilot {
  Pilot { chart, dock, from_dock: Survey(chart, lighthouse, dock) }
}

// Returns the fewest turns in which a boat could dock, or none if it can't.
pub fn Pilot.turns_to_go(self, before: Vector, at: Vector) -> Int? {
  @from_dock.fewest_turns(before: at, at: before)
}

// Returns the legal speeds that lower the turns to go by one, lowest first.
pub fn Pilot.best_speeds(self, before: Vector, at: Vector) -> List<Vector> {
  to_go = @turns_to_go(before, at) else return []
  next_points(@chart, before, at)
    .filter(to => @turns_to_go(at, to) == to_go - 1 and @chart.is_clear(at, to))
    .map(to => to.minus(at))
    .sorted_by(speed => (speed.x, speed.y))
}
