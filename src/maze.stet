// Makes a maze: grows a sea, and hunts it for a start and a dock where the longer way is quicker.
import random { Rng }
import ./channels { has_longer_channel }
import ./chart { Chart, stays_afloat }
import ./currents { has_unit_pushes }
import ./distance { End, are_shortest, length_of, shortest_lines, track_length }
import ./grid { Vector, zero }
import ./islands { Archipelago, is_inland }
import ./lighthouse { Side, side_of }
import ./sailing { is_course }
import ./search { Survey }

// `max_turns` leaves a few spare lines in the log that's printed under the chart.
pub table Scale | width: Size | height: Size | currents: Size | min_turns: Int | max_turns: Int {
  small         | 22          | 18           | 2              | 10             | 16
  medium        | 29          | 24           | 4              | 15             | 22
  large         | 37          | 30           | 6              | 20             | 28
}

// With the currents, the long way is at least this much longer, so that anyone can see that it is.
const min_detour_percent = 15

// And it saves at least this many turns.
const min_turns_saved = 2

const starts_to_compare = 8

pub type Maze {
  pub readonly chart: Chart,
  pub readonly lighthouse: Vector,
  pub readonly start: Vector,
  pub readonly dock: Vector,
  pub readonly long_way: List<Vector>,   // The answer.
  pub readonly short_way: List<Vector>,  // The quickest course on the other side.
  pub readonly long_side: Side,
}
  claim is_course(@chart, @start, @dock, @long_way) and is_course(@chart, @start, @dock, @short_way)
  claim side_of(@lighthouse, @long_way) == @long_side
  claim side_of(@lighthouse, @short_way) != @long_side

  // The long way takes fewer turns.
  claim @short_way.size > @long_way.size

  // No course beats the answer, and none on the other side beats the short way.
  claim every rival: List<Vector> {
    if is_course(@chart, @start, @dock, rival) {
      rival.size >= @long_way.size
        and (side_of(@lighthouse, rival) == @long_side or rival.size >= @short_way.size)
    }
  }

pub fn Maze.new(
  survey: Survey,
  dock: Vector,
  long_side: Side,
  take long_way: List<Vector>,
  take short_way: List<Vector>,
) -> Maze {
  proved require is_quickest(survey, dock, long_side, long_way)
  proved require is_quickest(survey, dock, long_side.other(), short_way)
  proved require short_way.size > long_way.size

  Maze {
    chart: survey.chart,
    lighthouse: survey.lighthouse,
    start: survey.start,
    dock,
    long_way,
    short_way,
    long_side,
  }
}

// Whether a track is a course on this side of the lighthouse, and no other there is quicker.
pub spec fn is_quickest(survey: Survey, dock: Vector, side: Side, track: [Vector]) -> Bool {
  is_course(survey.chart, survey.start, dock, track)
    and side_of(survey.lighthouse, track) == side
    and every rival: List<Vector> {
      if is_course(survey.chart, survey.start, dock, rival)
          and side_of(survey.lighthouse, rival) == side {
        rival.size >= track.size
      }
    }
}

// The answer is 15% longer than the short way, and saves two turns. In calm water it may not.
spec fn has_wide_margins(maze: Maze) -> Bool {
  length_of(maze.long_way) * 100 >= length_of(maze.short_way) * 115
    and maze.short_way.size >= maze.long_way.size + 2
}

// Returns the maze with this dock, if the quicker side of the lighthouse has the longer course.
fn Maze.of(survey: Survey, dock: Vector) -> Maze? {
  claim if result is some(maze) {
    identical(maze.chart, survey.chart)
      and maze.lighthouse == survey.lighthouse
      and maze.start == survey.start
      and maze.dock == dock
      and has_wide_margins(maze)
  }

  even = try survey.quickest(dock, :even)
  odd = try survey.quickest(dock, :odd)
  long_side: Side = if even.size < odd.size { :even } else { :odd }
  (long_way, short_way) = if long_side is :even { (even, odd) } else { (odd, even) }
  if short_way.size < long_way.size + min_turns_saved { return none }
  if not is_detour(track_length(long_way), track_length(short_way)) { return none }
  Maze(survey, dock, long_side, long_way, short_way)
}

fn is_detour(long: Int, short: Int) -> Bool { long * 100 >= short * (100 + min_detour_percent) }

pub fn Maze.short_side(self) -> Side {
  claim result == side_of(@lighthouse, @short_way)

  @long_side.other()
}

// The number that's printed on the puzzle.
pub fn Maze.turns(self) -> Int {
  claim is_course(@chart, @start, @dock, @long_way) and @long_way.size == result + 1
  claim every rival: List<Vector> {
    if is_course(@chart, @start, @dock, rival) { rival.size - 1 >= result }
  }

  @long_way.size - 1
}

pub fn Maze.short_way_turns(self) -> Int {
  claim is_course(@chart, @start, @dock, @short_way) and @short_way.size == result + 1
  claim every rival: List<Vector> {
    if is_course(@chart, @start, @dock, rival) and side_of(@lighthouse, rival) == @short_side() {
      rival.size - 1 >= result > @turns()
    }
  }

  @short_way.size - 1
}

// The same seed and scale always make the same maze.
pub fn make(seed: Int, scale: Scale) -> Maze {
  claim result.chart.width == scale.width and result.chart.height == scale.height
  claim scale.min_turns <= result.turns() <= scale.max_turns
  claim has_wide_margins(result) and has_longer_channel(result)
  claim is_sheltered(result.chart, result.start) and is_sheltered(result.chart, result.dock)
  claim has_unit_pushes(result.chart)

  // The two ways are on either side of an island, and not of a spot in open water.
  claim is_inland(result.chart, result.lighthouse)

  // The answer is pushed at least once.
  claim any turn in 0..result.turns() { result.chart.push(result.long_way[turn]) != zero }

  var rng = random.new(seed)
  loop {
    Archipelago { chart: bare, lighthouse } = islands.grow(scale.width, scale.height, edit rng)
    var chart = bare
    currents.add(edit chart, scale.currents, edit rng)
    berths = chart.water().filter(point => is_berth(chart, point))

    // A start that's far out leaves room for a long course.
    starts = rng.sample(berths, starts_to_compare)
    start = starts.max_by(point => point.minus(lighthouse).squared()) else continue
    if best_maze(Survey(chart, lighthouse, start), berths, scale) is some(maze) { return maze }
  }
}

// Whether two mazes have the same land, lighthouse, boat and dock.
pub spec fn is_same_sea(a: Maze, b: Maze) -> Bool {
  a.chart.width == b.chart.width
    and a.chart.height == b.chart.height
    and a.chart.rows == b.chart.rows
    and a.lighthouse == b.lighthouse
    and a.start == b.start
    and a.dock == b.dock
}

pub fn Maze.is_calm(self) -> Bool {
  claim result == (@chart.currents.size == 0)

  @chart.currents.is_empty()
}

// The start and the dock are by a shore, and away from the currents.
spec fn is_sheltered(chart: Chart, point: Vector) -> Bool {
  (every marked, _ in chart.currents {
    (marked.x - point.x).abs() > 1 or (marked.y - point.y).abs() > 1
  })
    and any shore: Vector {
      (shore.x - point.x).abs() + (shore.y - point.y).abs() == 1
        and not stays_afloat(chart, shore, shore)
    }
}

fn is_berth(chart: Chart, point: Vector) -> Bool {
  claim if result { is_sheltered(chart, point) }

  point.around(1).all(near => not chart.currents.has(near))
    and point.neighbors().any(near => not chart.is_water(near))
}

// Picks the dock at which the long way saves the most turns.
fn best_maze(survey: Survey, docks: [Vector], scale: Scale) -> Maze? {
  claim if result is some(maze) {
    identical(maze.chart, survey.chart)
      and maze.lighthouse == survey.lighthouse
      and maze.start == survey.start
      and docks.has(maze.dock)
      and scale.min_turns <= maze.turns() <= scale.max_turns
      and maze.meets_current()
      and has_wide_margins(maze)
      and has_longer_channel(maze)
  }

  mazes = docks.filter_map(dock => Maze.of(survey, dock)).filter(maze => {
    scale.min_turns <= maze.turns() <= scale.max_turns and maze.meets_current()
  })

  prove every maze in mazes {
    identical(maze.chart, survey.chart)
      and maze.lighthouse == survey.lighthouse
      and maze.start == survey.start
  }

  if mazes.is_empty() { return none }  // Most surveys end here, and needn't be measured.
  lines = shortest_lines(survey.chart, survey.lighthouse, survey.start)
  mazes
    .filter(maze => maze.looks_longer(lines))
    .max_by(maze => maze.short_way_turns() - maze.turns())
}

fn Maze.meets_current(self) -> Bool { @long_way.any(point => @chart.currents.has(point)) }

// A course can be longer just because it swings wide. This asks if its channel is longer too.
fn Maze.looks_longer(self, lines: Map<End, Int>) -> Bool {
  claim if result and are_shortest(@chart, @lighthouse, @start, lines) { has_longer_channel(self) }

  found = channels.look_up(self, lines) else return false
  is_detour(found.long, found.short)
}
