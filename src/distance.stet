// Measures distances over water, for a boat with no momentum and no currents. That's the way that
// looks best to someone who has yet to steer.
import ./chart { Chart, stays_afloat }
import ./grid { Vector, zero }
import ./lighthouse { Side, crosses_beam, side_of }

// Lengths are in thousandths of a square.
pub const per_square = 1000

// The square root, rounded down.
spec fn root(n: Int) -> Int {
  decreases n
  claim result >= 0 and if n >= 0 { result * result <= n < (result + 1) * (result + 1) }

  if n <= 0 { return 0 }
  even = 2 * root(n / 4)
  if (even + 1) * (even + 1) <= n { even + 1 } else { even }
}

// By Pythagoras, rounded down to a thousandth.
spec fn distance_between(from: Vector, to: Vector) -> Int {
  root(((to.x - from.x) * (to.x - from.x) + (to.y - from.y) * (to.y - from.y)) * 1_000_000)
}

pub spec fn length_of(track: [Vector]) -> Int {
  if track.size < 2 { return 0 }
  length_of(track[..track.size - 1])
    + distance_between(track[track.size - 2], track[track.size - 1])
}

fn length(from: Vector, to: Vector) -> Int {
  claim result == distance_between(from, to)

  (to.minus(from).squared() * per_square * per_square).isqrt()
}

pub fn track_length(track: [Vector]) -> Int {
  claim result == length_of(track)

  var total = 0
  for turn in 1..track.size { total += length(track[turn - 1], track[turn]) }

  total
}

// These cover any heading to within about 1%.
const legs: List<Vector> = zero.around(3).filter(leg => leg.x.gcd(leg.y) == 1)

// A line goes over water from point to point of the grid, in legs of up to three squares each way.
pub spec data Line { points: List<Vector> }

spec fn is_leg(chart: Chart, from: Vector, to: Vector) -> Bool {
  stays_afloat(chart, from, to)
    and any leg in legs { to.x == from.x + leg.x and to.y == from.y + leg.y }
}

// Where a line ends, and which side of the lighthouse it took.
pub data End { point: Vector, side: Side }

pub spec fn leads_to(
  chart: Chart,
  lighthouse: Vector,
  start: Vector,
  line: Line,
  end: End,
) -> Bool {
  points = line.points
  points.size > 0
    and points[0] == start
    and points[points.size - 1] == end.point
    and side_of(lighthouse, points) == end.side
    and every i in 1..points.size { is_leg(chart, points[i - 1], points[i]) }
}

// Whether some line to this end has exactly this length.
pub spec fn has_line(
  chart: Chart,
  lighthouse: Vector,
  start: Vector,
  end: End,
  distance: Int,
) -> Bool {
  any line: Line {
    leads_to(chart, lighthouse, start, line, end) and length_of(line.points) == distance
  }
}

// Each length is that of some line, and no line to the same end is shorter or left out.
pub spec fn are_shortest(
  chart: Chart,
  lighthouse: Vector,
  start: Vector,
  lengths: Map<End, Int>,
) -> Bool {
  (every end, distance in lengths { has_line(chart, lighthouse, start, end, distance) })
    and every line: Line {
      every end: End {
        if leads_to(chart, lighthouse, start, line, end) {
          lengths.get(end) is some(distance) and distance <= length_of(line.points)
        }
      }
    }
}

// A line only has to miss the land, whatever the currents are.
pub proof fn lines_ignore_currents(
  a: Chart,
  b: Chart,
  lighthouse: Vector,
  start: Vector,
  end: End,
) {
  require a.width == b.width, a.height == b.height, identical(a.rows, b.rows)
  claim every line: Line {
    leads_to(a, lighthouse, start, line, end) == leads_to(b, lighthouse, start, line, end)
  }

  claim every distance: Int {
    has_line(a, lighthouse, start, end, distance) == has_line(b, lighthouse, start, end, distance)
  }

  prove every from: Vector {
    every to: Vector { stays_afloat(a, from, to) == stays_afloat(b, from, to) }
  }
}

data Lead { distance: Int, end: End }

fn is_nearer(a: Lead, b: Lead) -> Bool { a.distance < b.distance }

spec fn is_step(chart: Chart, lighthouse: Vector, from: End, to: End) -> Bool {
  is_leg(chart, from.point, to.point)
    and (to.side != from.side) == crosses_beam(lighthouse, from.point, to.point)
}

spec fn is_within(shortest: Map<End, Int>, end: End, distance: Int) -> Bool {
  shortest.get(end) is some(found) and found <= distance
}

// An end has been measured at no more than this distance, or a lead that's as good is waiting.
spec fn is_in_hand(shortest: Map<End, Int>, leads: [Lead], end: End, distance: Int) -> Bool {
  is_within(shortest, end, distance)
    or any lead in leads { lead.end == end and lead.distance <= distance }
}

// Returns the length of the shortest line from `start` to each point, on each side of the
// lighthouse, by Dijkstra's method.
pub fn shortest_lines(chart: Chart, lighthouse: Vector, start: Vector) -> Map<End, Int> {
  claim are_shortest(chart, lighthouse, start, result)

  origin = End { point: start, side: :even }
  var shortest = Map<End, Int>(), leads = Heap<Lead>()
  leads.push(Lead { distance: 0, end: origin }, is_nearer)
  proof line_exists(chart, lighthouse, start, Line { points: [start] }, origin)
  while leads.pop(is_nearer) is some(lead) {
    invariant is_heap(leads.items(), is_nearer)
    invariant every each in leads.items() {
      has_line(chart, lighthouse, start, each.end, each.distance)
    }

    invariant every end, distance in shortest { has_line(chart, lighthouse, start, end, distance) }
    invariant every _, distance in shortest {
      every each in leads.items() { distance <= each.distance }
    }

    invariant is_in_hand(shortest, leads.items(), origin, 0)
    invariant every end, distance in shortest {
      every next: End {
        if is_step(chart, lighthouse, end, next) {
          is_in_hand(
            shortest,
            leads.items(),
            next,
            distance + distance_between(end.point, next.point),
          )
        }
      }
    }

    if shortest.has(lead.end) { continue }
    shortest[lead.end] = lead.distance
    follow(chart, lighthouse, lead, shortest, edit leads)
  }

  prove every line: Line {
    every end: End {
      if leads_to(chart, lighthouse, start, line, end) {
        is_within(shortest, end, length_of(line.points))
      }
    }
  } by {
    no_line_is_missed(chart, lighthouse, start, shortest, line, end)
  }

  shortest
}

// Adds a lead for each end that's one leg from this one, and hasn't been measured.
fn follow(
  chart: Chart,
  lighthouse: Vector,
  lead: Lead,
  shortest: Map<End, Int>,
  edit leads: Heap<Lead>,
) {
  proved require is_heap(leads.items(), is_nearer)
  claim is_heap(leads.items(), is_nearer)
  claim every each in (old leads).items() { leads.items().has(each) }
  claim every each in leads.items() {
    (old leads).items().has(each)
      or (is_step(chart, lighthouse, lead.end, each.end)
        and each.distance == lead.distance + distance_between(lead.end.point, each.end.point))
  }

  claim every next: End {
    if is_step(chart, lighthouse, lead.end, next) {
      shortest.has(next) or any each in leads.items() {
        each.end == next
          and each.distance == lead.distance + distance_between(lead.end.point, next.point)
      }
    }
  }

  from = lead.end.point
  for done, leg in legs {
    invariant is_heap(leads.items(), is_nearer)
    invariant every next: End {
      if is_step(chart, lighthouse, lead.end, next) {
        shortest.has(next)
          or (any left in legs[done..] {
            next.point.x == from.x + left.x and next.point.y == from.y + left.y
          })
          or any each in leads.items() {
            each.end == next and each.distance == lead.distance + distance_between(from, next.point)
          }
      }
    }

    to = from.plus(leg)
    end = End { point: to, side: lead.end.side.after(lighthouse, from, to) }
    if not shortest.has(end) and chart.is_clear(from, to) {
      leads.push(Lead { distance: lead.distance + length(from, to), end }, is_nearer)
    }
  }
}

proof fn line_exists(chart: Chart, lighthouse: Vector, start: Vector, line: Line, end: End) {
  require leads_to(chart, lighthouse, start, line, end)
  claim has_line(chart, lighthouse, start, end, length_of(line.points))
}

proof fn line_goes_on(
  chart: Chart,
  lighthouse: Vector,
  start: Vector,
  end: End,
  distance: Int,
  next: End,
) {
  require has_line(chart, lighthouse, start, end, distance), is_step(chart, lighthouse, end, next)

  about has_line(chart, lighthouse, start, end, distance), is_step(chart, lighthouse, end, next)
  claim has_line(chart, lighthouse, start, next, distance + distance_between(end.point, next.point))

  prove every line: Line {
    if leads_to(chart, lighthouse, start, line, end) and length_of(line.points) == distance {
      has_line(chart, lighthouse, start, next, distance + distance_between(end.point, next.point))
    }
  } by {
    line_exists(chart, lighthouse, start, Line { points: line.points + [next.point] }, next)
  }
}

// By induction on the line: if no leg is a shortcut to what was measured, no line is.
proof fn no_line_is_missed(
  chart: Chart,
  lighthouse: Vector,
  start: Vector,
  shortest: Map<End, Int>,
  line: Line,
  end: End,
) {
  require is_within(shortest, End { point: start, side: :even }, 0)
  require every from, distance in shortest {
    every next: End {
      if is_step(chart, lighthouse, from, next) {
        is_within(shortest, next, distance + distance_between(from.point, next.point))
      }
    }
  }

  decreases line.points.size
  claim if leads_to(chart, lighthouse, start, line, end) {
    is_within(shortest, end, length_of(line.points))
  }

  if line.points.size > 1 {
    earlier = line.points[..line.points.size - 1]
    previous = End { point: earlier[earlier.size - 1], side: side_of(lighthouse, earlier) }
    no_line_is_missed(chart, lighthouse, start, shortest, Line { points: earlier }, previous)
    prove if leads_to(chart, lighthouse, start, line, end) {
      leads_to(chart, lighthouse, start, Line { points: earlier }, previous)
        and is_step(chart, lighthouse, previous, end)
    }
  }
}
