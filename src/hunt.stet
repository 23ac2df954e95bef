// Makes a maze: grows a sea, and hunts it for a start and a dock where the longer way is quicker.
import random { Rng }
import ./channels { has_longer_channel }
import ./chart { Chart, stays_afloat }
import ./currents { has_unit_pushes }
import ./distance { End, are_shortest, length_of, shortest_lines, track_length }
import ./grid { Vector, zero }
import ./islands { Archipelago, is_inland }
import ./lighthouse { Side }
import ./maze { Maze }
import ./search { Survey }

// The hunt goes on until the answer takes from `min_turns` to `max_turns`, with the currents.
pub table Scale | width: Size | height: Size | currents: Size | min_turns: Int | max_turns: Int {
  small         | 22          | 18           | 2              | 10             | 16
  medium        | 29          | 24           | 4              | 15             | 22
  large         | 37          | 30           | 6              | 20             | 28
}

// With the currents, the long way is at least this much longer, so that anyone can see that it is.
const min_detour_percent = 15

// And it saves at least this many turns.
const min_turns_saved = 2

const starts_to_compare = 8

// The same seed and scale always make the same maze. Teachers make keys for old sheets, so no
// change to the hunt, or to the numbers above, may give a seed another one.
pub fn make(seed: Int, scale: Scale) -> Maze {
  claim result.chart.width == scale.width and result.chart.height == scale.height
  claim scale.min_turns <= result.turns() <= scale.max_turns
  claim has_wide_margins(result) and has_longer_channel(result)
  claim is_sheltered(result.chart, result.start) and is_sheltered(result.chart, result.dock)
  claim has_unit_pushes(result.chart)

  // The two ways are on either side of an island, and not of a spot in open water.
  claim is_inland(result.chart, result.lighthouse)

  // The answer is pushed at least once.
  claim any turn in 0..result.turns() { result.chart.push(result.long_way[turn]) != zero }

  var rng = random.new(seed)
  loop {
    Archipelago { chart: bare, lighthouse } = islands.grow(scale.width, scale.height, edit rng)
    var chart = bare
    currents.add(edit chart, scale.currents, edit rng)
    berths = chart.water().filter(point => is_berth(chart, point))

    // A start that's far out leaves room for a long course.
    starts = rng.sample(berths, starts_to_compare)
    start = starts.max_by(point => point.minus(lighthouse).squared()) else continue
    if best_maze(Survey(chart, lighthouse, start), berths, scale) is some(maze) { return maze }
  }
}

// The start and the dock are by a shore, and away from the currents.
spec fn is_sheltered(chart: Chart, point: Vector) -> Bool {
  (every marked, _ in chart.currents {
    (marked.x - point.x).abs() > 1 or (marked.y - point.y).abs() > 1
  })
    and any shore: Vector {
      (shore.x - point.x).abs() + (shore.y - point.y).abs() == 1
        and not stays_afloat(chart, shore, shore)
    }
}

fn is_berth(chart: Chart, point: Vector) -> Bool {
  claim if result { is_sheltered(chart, point) }

  point.around(1).all(near => not chart.currents.has(near))
    and point.neighbors().any(near => not chart.is_water(near))
}

// Picks the dock at which the long way saves the most turns.
fn best_maze(survey: Survey, docks: [Vector], scale: Scale) -> Maze? {
  claim if result is some(maze) {
    identical(maze.chart, survey.chart)
      and maze.lighthouse == survey.lighthouse
      and maze.start == survey.start
      and docks.has(maze.dock)
      and scale.min_turns <= maze.turns() <= scale.max_turns
      and meets_current(maze)
      and has_wide_margins(maze)
      and has_longer_channel(maze)
  }

  mazes = docks.filter_map(dock => maze_with_dock(survey, dock)).filter(maze => {
    scale.min_turns <= maze.turns() <= scale.max_turns and meets_current(maze)
  })

  prove every maze in mazes {
    identical(maze.chart, survey.chart)
      and maze.lighthouse == survey.lighthouse
      and maze.start == survey.start
  }

  if mazes.is_empty() { return none }  // Most surveys end here, and needn't be measured.
  lines = shortest_lines(survey.chart, survey.lighthouse, survey.start)
  mazes
    .filter(maze => looks_longer(maze, lines))
    .max_by(maze => maze.short_way_turns() - maze.turns())
}

// The answer is 15% longer than the short way, and saves two turns. In calm water it may not.
spec fn has_wide_margins(maze: Maze) -> Bool {
  length_of(maze.long_way) * 100 >= length_of(maze.short_way) * 115
    and maze.short_way.size >= maze.long_way.size + 2
}

// Returns the maze with this dock, if the quicker side of the lighthouse has the longer course.
fn maze_with_dock(survey: Survey, dock: Vector) -> Maze? {
  claim if result is some(maze) {
    identical(maze.chart, survey.chart)
      and maze.lighthouse == survey.lighthouse
      and maze.start == survey.start
      and maze.dock == dock
      and has_wide_margins(maze)
  }

  even = try survey.quickest(dock, :even)
  odd = try survey.quickest(dock, :odd)
  long_side: Side = if even.size < odd.size { :even } else { :odd }
  (long_way, short_way) = if long_side is :even { (even, odd) } else { (odd, even) }
  if short_way.size < long_way.size + min_turns_saved { return none }
  if not is_detour(track_length(long_way), track_length(short_way)) { return none }
  Maze(survey, dock, long_side, long_way, short_way)
}

fn is_detour(long: Int, short: Int) -> Bool { long * 100 >= short * (100 + min_detour_percent) }

fn meets_current(maze: Maze) -> Bool { maze.long_way.any(point => maze.chart.currents.has(point)) }

// A course can be longer just because it swings wide. This asks if its channel is longer too.
fn looks_longer(maze: Maze, lines: Map<End, Int>) -> Bool {
  claim if result and are_shortest(maze.chart, maze.lighthouse, maze.start, lines) {
    has_longer_channel(maze)
  }

  found = channels.look_up(maze, lines) else return false
  is_detour(found.long, found.short)
}
