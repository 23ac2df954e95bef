// Takes a maze's currents away, for a first lesson.
import ./channels { channels_ignore_currents, has_longer_channel }
import ./grid { Vector }
import ./lighthouse { Side, side_of }
import ./maze { Maze, is_same_sea }
import ./sailing { is_course }
import ./search { Survey }

// Returns the same maze without its currents, if its longer way is still the quicker one.
pub fn in_calm_water(maze: Maze) -> Maze? {
  claim if result is some(calm) {
    is_same_sea(calm, maze) and calm.is_calm() and calm.long_side == maze.long_side
  }

  // The answer's channel is as much longer as it was.
  claim if result is some(calm) and has_longer_channel(maze) { has_longer_channel(calm) }

  // No maze is refused whose long way can be sailed in fewer turns than its short way.
  claim every long: List<Vector> {
    every short: List<Vector> {
      if result is none
          and is_calm_course(maze, long, maze.long_side)
          and is_calm_course(maze, short, maze.short_side()) {
        any rival: List<Vector> {
          is_calm_course(maze, rival, maze.short_side()) and rival.size <= long.size
        }
      }
    }
  }

  survey = Survey(maze.chart.without_currents(), maze.lighthouse, maze.start)
  long_way = try survey.quickest(maze.dock, maze.long_side)
  short_way = try survey.quickest(maze.dock, maze.short_side())
  if short_way.size <= long_way.size { return none }
  calm = Maze(survey, maze.dock, maze.long_side, long_way, short_way)
  proof channels_ignore_currents(maze, calm)
  calm
}

spec fn is_calm_course(maze: Maze, track: [Vector], side: Side) -> Bool {
  is_course(maze.chart.without_currents(), maze.start, maze.dock, track)
    and side_of(maze.lighthouse, track) == side
}
