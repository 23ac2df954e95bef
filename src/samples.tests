// Real mazes, for the tests of several modules.
import ./calm_water { in_calm_water }
import ./hunt { Scale }
import ./maze { Maze }

// The test has to pick a seed that has a calm maze.
pub fn calm_maze(seed: Int, scale: Scale = :small) -> Maze {
  in_calm_water(hunt.make(seed, scale)) else panic("seed {seed} has a calm maze")
}
