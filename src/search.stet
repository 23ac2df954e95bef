// Finds the quickest courses, by a breadth-first search of every position and speed.
import ./chart { Chart }
import ./grid { Vector }
import ./lighthouse { Side, crosses_beam, side_of }
import ./sailing { is_course, is_legal_move, is_legal_track, next_points, point_before }

// All that matters about a track's past. The boat's speed is `at` minus `before`.
data Boat { before: Vector, at: Vector, side: Side }

data Visit { turns: Int, previous: Boat }

// Every state that a boat can reach from `start`, and the quickest way there.
pub type Survey {
  pub readonly chart: Chart,
  pub readonly lighthouse: Vector,
  pub readonly start: Vector,
  visits: Map<Boat, Visit>,
}
  claim leads_back(@chart, @lighthouse, @start, @visits)
  claim every boat, _ in @visits { is_explored(@chart, @lighthouse, @visits, boat) }

fn at_rest(point: Vector, side: Side) -> Boat { Boat { before: point, at: point, side } }

spec fn is_step(chart: Chart, lighthouse: Vector, boat: Boat, next: Boat) -> Bool {
  next.before == boat.at
    and is_legal_move(chart, boat.before, boat.at, next.at)
    and (next.side != boat.side) == crosses_beam(lighthouse, boat.at, next.at)
}

// Each visit is one legal turn after an earlier one, all the way back to the start.
spec fn leads_back(
  chart: Chart,
  lighthouse: Vector,
  start: Vector,
  visits: Map<Boat, Visit>,
) -> Bool {
  visits.get(at_rest(start, :even)) is some(first)
    and first.turns == 0
    and every boat, visit in visits {
      boat == at_rest(start, :even)
        or (visit.turns > 0
          and visits.get(visit.previous) is some(earlier)
          and earlier.turns == visit.turns - 1
          and is_step(chart, lighthouse, visit.previous, boat))
    }
}

spec fn is_within(visits: Map<Boat, Visit>, boat: Boat, turns: Int) -> Bool {
  visits.get(boat) is some(visit) and visit.turns <= turns
}

// Wherever this boat can go next has been visited, at most one turn later.
spec fn is_explored(
  chart: Chart,
  lighthouse: Vector,
  visits: Map<Boat, Visit>,
  boat: Boat,
) -> Bool {
  visits.get(boat) is some(visit) and every next: Boat {
    if is_step(chart, lighthouse, boat, next) { is_within(visits, next, visit.turns + 1) }
  }
}

pub fn Survey.new(chart: Chart, lighthouse: Vector, start: Vector) -> Survey {
  claim identical(result.chart, chart) and result.lighthouse == lighthouse and result.start == start

  origin = at_rest(start, :even)
  var visits = Map<Boat, Visit>(), wave: List<Boat> = [origin], turns = 0
  visits[origin] = Visit { turns, previous: origin }
  while not wave.is_empty() {
    invariant turns >= 0 and leads_back(chart, lighthouse, start, visits)
    invariant every boat in wave { visits.get(boat) is some(visit) and visit.turns == turns }
    invariant every boat, visit in visits {
      visit.turns <= turns and (wave.has(boat) or is_explored(chart, lighthouse, visits, boat))
    }

    var next_wave = List<Boat>()
    for done, boat in wave {
      invariant leads_back(chart, lighthouse, start, visits)
      invariant every each in wave { visits.get(each) is some(visit) and visit.turns == turns }
      invariant every each in next_wave {
        visits.get(each) is some(visit) and visit.turns == turns + 1
      }

      invariant every each, visit in visits {
        visit.turns <= turns + 1
          and (wave[done..].has(each)
            or next_wave.has(each)
            or is_explored(chart, lighthouse, visits, each))
      }

      explore(chart, lighthouse, boat, edit visits, edit next_wave)
    }

    wave = next_wave
    turns += 1
  }

  Survey { chart, lighthouse, start, visits }
}

// Visits each new state that's one turn from `boat`, and adds it to `found`.
fn explore(
  chart: Chart,
  lighthouse: Vector,
  boat: Boat,
  edit visits: Map<Boat, Visit>,
  edit found: List<Boat>,
) {
  proved require visits.has(boat)
  claim every each, visit in old visits { visits.get(each) == visit }
  claim every each, visit in visits {
    (old visits).has(each)
      or (visit.previous == boat
        and visit.turns == (old visits)[boat].turns + 1
        and is_step(chart, lighthouse, boat, each))
  }

  claim every each: Boat {
    found.has(each) == ((old found).has(each) or (visits.has(each) and not (old visits).has(each)))
  }

  claim every next: Boat {
    if is_step(chart, lighthouse, boat, next) { visits.has(next) }
  }

  turns = visits[boat].turns + 1
  points = next_points(chart, boat.before, boat.at)
  for done, to in points {
    invariant every each: Boat {
      if is_step(chart, lighthouse, boat, each) { visits.has(each) or points[done..].has(each.at) }
    }

    next = Boat { before: boat.at, at: to, side: boat.side.after(lighthouse, boat.at, to) }

    // Looking for land is the slow part, so it comes last.
    if not visits.has(next) and chart.is_clear(boat.at, to) {
      visits[next] = Visit { turns, previous: boat }
      found.push(next)
    }
  }
}

// Returns a course to `dock` on this side of the lighthouse, in the fewest possible turns.
pub fn Survey.quickest(self, dock: Vector, side: Side) -> List<Vector>? {
  claim if result is some(course) {
    is_course(@chart, @start, dock, course) and side_of(@lighthouse, course) == side
  }

  claim every rival: List<Vector> {
    if is_course(@chart, @start, dock, rival) and side_of(@lighthouse, rival) == side {
      result is some(course) and course.size <= rival.size
    }
  }

  docked = at_rest(dock, side)
  prove every rival: List<Vector> {
    if is_course(@chart, @start, dock, rival) and side_of(@lighthouse, rival) == side {
      is_within(@visits, docked, rival.size - 1)
    }
  } by {
    no_track_is_missed(self, rival, docked)
  }

  if @visits.has(docked) { @track_to(docked) } else { none }
}

// Returns the fewest turns in a track that ends with this move, on either side of the lighthouse.
pub fn Survey.fewest_turns(self, before: Vector, at: Vector) -> Int? {
  even = @visits.get(Boat { before, at, side: :even })?.turns
  odd = @visits.get(Boat { before, at, side: :odd })?.turns
  if even is some(a) and odd is some(b) { min(a, b) } else { even else odd }
}

// A move that was reached is the start, or a legal turn after one that was reached sooner.
pub proof fn reached_moves_lead_back(survey: Survey, at: Vector, to: Vector, turns: Int) {
  require survey.fewest_turns(at, to) == turns
  claim turns >= 0 and (turns == 0) == (at == survey.start and to == survey.start)
  claim turns == 0 or any before: Vector {
    is_legal_move(survey.chart, before, at, to)
      and survey.fewest_turns(before, at) is some(earlier)
      and earlier < turns
  }

  visit = survey.visits[quickest_boat(survey, at, to)]
  prove turns == 0
    or (survey.fewest_turns(visit.previous.before, at) is some(earlier) and earlier < turns)
}

// Each legal turn after a move that was reached is reached too, at most one turn later.
pub proof fn legal_moves_are_reached(
  survey: Survey,
  before: Vector,
  at: Vector,
  to: Vector,
  turns: Int,
) {
  require survey.fewest_turns(before, at) == turns, is_legal_move(survey.chart, before, at, to)
  claim survey.fewest_turns(at, to) is some(later) and later <= turns + 1

  boat = quickest_boat(survey, before, at)
  side = if crosses_beam(survey.lighthouse, at, to) { boat.side.other() } else { boat.side }
  prove is_step(survey.chart, survey.lighthouse, boat, Boat { before: at, at: to, side })
}

spec fn quickest_boat(survey: Survey, before: Vector, at: Vector) -> Boat {
  even = Boat { before, at, side: :even }
  if survey.visits.get(even)?.turns == survey.fewest_turns(before, at) {
    even
  } else {
    Boat { ..even, side: :odd }
  }
}

spec fn ends_as(lighthouse: Vector, track: [Vector], boat: Boat) -> Bool {
  track.size > 0
    and track[track.size - 1] == boat.at
    and point_before(track, track.size - 1) == boat.before
    and side_of(lighthouse, track) == boat.side
}

fn Survey.track_to(self, boat: Boat) -> List<Vector> {
  proved require @visits.has(boat)
  claim is_legal_track(@chart, result)
    and result[0] == @start
    and ends_as(@lighthouse, result, boat)
  claim result.size == @visits[boat].turns + 1

  visit = @visits[boat]
  if visit.turns == 0 { return [boat.at] }
  var track = @track_to(visit.previous)
  track.push(boat.at)
  track
}

// By induction on the track: the search met its last state, and took no more turns to get there.
proof fn no_track_is_missed(survey: Survey, track: [Vector], boat: Boat) {
  require is_legal_track(survey.chart, track), track[0] == survey.start
  require ends_as(survey.lighthouse, track, boat)
  decreases track.size
  claim is_within(survey.visits, boat, track.size - 1)

  if track.size > 1 {
    earlier = track[..track.size - 1]
    previous = Boat {
      before: point_before(earlier, earlier.size - 1),
      at: boat.before,
      side: side_of(survey.lighthouse, earlier),
    }

    no_track_is_missed(survey, earlier, previous)
  }
}
