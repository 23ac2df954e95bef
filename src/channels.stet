// Measures a maze's two channels, which decide which way around the lighthouse is the longer.
//
// A side's channel is its shortest line over water, from the boat to the dock.
import ./distance {
  End, Line, are_shortest, has_line, leads_to, length_of, lines_ignore_currents, shortest_lines,
}
import ./lighthouse { Side }
import ./maze { Maze }

// The channels' lengths, on the long way's side and on the short way's.
pub data Channels { long: Int, short: Int }

// Whether this is the length of a side's channel.
spec fn is_channel(maze: Maze, side: Side, length: Int) -> Bool {
  end = End { point: maze.dock, side }
  has_line(maze.chart, maze.lighthouse, maze.start, end, length) and every line: Line {
    if leads_to(maze.chart, maze.lighthouse, maze.start, line, end) {
      length_of(line.points) >= length
    }
  }
}

// Some line on the short way's side is so short that every line on the answer's is 15% longer.
pub spec fn has_longer_channel(maze: Maze) -> Bool {
  long_end = End { point: maze.dock, side: maze.long_side }
  short_end = End { point: maze.dock, side: maze.short_side() }
  any short: Int {
    has_line(maze.chart, maze.lighthouse, maze.start, short_end, short) and every long: Line {
      if leads_to(maze.chart, maze.lighthouse, maze.start, long, long_end) {
        length_of(long.points) * 100 >= short * 115
      }
    }
  }
}

pub fn measure(maze: Maze) -> Channels {
  claim is_channel(maze, maze.long_side, result.long)
    and is_channel(maze, maze.short_side(), result.short)

  // The figures never contradict the lesson.
  claim if has_longer_channel(maze) { result.long * 100 >= result.short * 115 }

  look_up(maze, shortest_lines(maze.chart, maze.lighthouse, maze.start))
    else panic("a maze is only made if both of its channels were found")
}

// Finds the channels among the shortest lines from the maze's start, which many docks can share.
pub fn look_up(maze: Maze, lines: Map<End, Int>) -> Channels? {
  claim if result is some(found) and are_shortest(maze.chart, maze.lighthouse, maze.start, lines) {
    is_channel(maze, maze.long_side, found.long)
      and is_channel(maze, maze.short_side(), found.short)
  }

  long = try lines.get(End { point: maze.dock, side: maze.long_side })
  short = try lines.get(End { point: maze.dock, side: maze.short_side() })
  Channels { long, short }
}

pub proof fn channels_ignore_currents(maze: Maze, calm: Maze) {
  require identical(calm.chart, maze.chart.without_currents()), calm.long_side == maze.long_side
  require calm.lighthouse == maze.lighthouse, calm.start == maze.start, calm.dock == maze.dock
  claim if has_longer_channel(maze) { has_longer_channel(calm) }

  long_end = End { point: maze.dock, side: maze.long_side }
  short_end = End { point: maze.dock, side: maze.short_side() }
  lines_ignore_currents(maze.chart, calm.chart, maze.lighthouse, maze.start, long_end)
  lines_ignore_currents(maze.chart, calm.chart, maze.lighthouse, maze.start, short_end)
}
