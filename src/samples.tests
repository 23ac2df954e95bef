// Real mazes, for the tests of several modules.
import ./maze { Maze, Scale }

// The test has to pick a seed that has a calm maze.
pub fn calm_maze(seed: Int, scale: Scale = :small) -> Maze {
  maze.make(seed, scale).in_calm_water() else panic("seed {seed} has a calm maze")
}
