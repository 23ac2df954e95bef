// Measures distances over water, for a boat with no momentum and no currents. That's the way that
// looks best to someone who has yet to steer.
import ./chart { Chart }
import ./grid { Vector, zero }
import ./lighthouse { Side }

// Lengths are in thousandths of a square.
pub const per_square = 1000

// The square root, rounded down.
spec fn root(n: Int) -> Int {
  decreases n
  claim result >= 0 and if n >= 0 { result * result <= n < (result + 1) * (result + 1) }

  if n <= 0 { return 0 }
  even = 2 * root(n / 4)
  if (even + 1) * (even + 1) <= n { even + 1 } else { even }
}

// By Pythagoras, rounded down to a thousandth.
spec fn distance_between(from: Vector, to: Vector) -> Int {
  root(((to.x - from.x) * (to.x - from.x) + (to.y - from.y) * (to.y - from.y)) * 1_000_000)
}

pub spec fn length_of(track: [Vector]) -> Int {
  if track.size < 2 { return 0 }
  length_of(track[..track.size - 1])
    + distance_between(track[track.size - 2], track[track.size - 1])
}

fn length(from: Vector, to: Vector) -> Int {
  claim result == distance_between(from, to)

  (to.minus(from).squared() * per_square * per_square).isqrt()
}

pub fn track_length(track: [Vector]) -> Int {
  claim result == length_of(track)

  var total = 0
  for turn in 1..track.size {
    invariant total == length_of(track[..min(turn, track.size)])

    total += length(track[turn - 1], track[turn])
  }

  total
}

data Lead { distance: Int, point: Vector, side: Side }

fn is_nearer(a: Lead, b: Lead) -> Bool { a.distance < b.distance }

// Returns the length of the shortest line from `start` to each point, on each side of the
// lighthouse. A line is made of legs of up to three squares each way, which covers any heading to
// within about 1%.
pub fn shortest_lines(chart: Chart, lighthouse: Vector, start: Vector) -> Map<(Vector, Side), Int> {
  legs = zero.around(3).filter(leg => leg.x.gcd(leg.y) == 1)
  var shortest = Map<(Vector, Side), Int>(), leads = Heap<Lead>()
  leads.push(Lead { distance: 0, point: start, side: :even }, is_nearer)
  while leads.pop(is_nearer) is some(lead) {
    if shortest.has((lead.point, lead.side)) { continue }
    shortest[(lead.point, lead.side)] = lead.distance
    for leg in legs {
      point = lead.point.plus(leg)
      side = lead.side.after(lighthouse, lead.point, point)
      if not shortest.has((point, side)) and chart.is_clear(lead.point, point) {
        leads.push(
          Lead { distance: lead.distance + length(lead.point, point), point, side },
          is_nearer,
        )
      }
    }
  }

  shortest
}
