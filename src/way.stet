// Tells which way around the lighthouse a student's track went.
import ./grid { Vector }
import ./lighthouse { count_winding, side_of, winding_gives_the_side, winding_of }
import ./maze { Maze }

pub type Way = long | short | extra_lap

// Says which of the key's courses a track winds around the lighthouse like, if either.
pub fn way_of(maze: Maze, track: [Vector]) -> Way {
  spec winding = winding_of(maze.lighthouse, track)
  claim (result is :long) == (winding == winding_of(maze.lighthouse, maze.long_way))
  claim (result is :short) == (winding == winding_of(maze.lighthouse, maze.short_way))

  // The search goes by sides, so this is what shows that no such track beats the key's short way.
  claim if result is :short { side_of(maze.lighthouse, track) == maze.short_side() }

  // The key's courses are on different sides, so they wind differently, and no track is like both.
  proof winding_gives_the_side(maze.lighthouse, maze.long_way)
  proof winding_gives_the_side(maze.lighthouse, maze.short_way)

  counted = count_winding(maze.lighthouse, track)
  if counted == count_winding(maze.lighthouse, maze.long_way) { return :long }
  if counted == count_winding(maze.lighthouse, maze.short_way) { :short } else { :extra_lap }
}
