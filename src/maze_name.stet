// A maze's name is all that it takes to make the maze again. It's printed on both sheets, gives
// their files' names, and is a heading in a class's file.
import ./calm_water { in_calm_water }
import ./hunt { Scale }
import ./maze { Maze, is_same_sea }

pub data MazeName { scale: Scale, seed: Int, is_calm: Bool = false }

// Such as `small calm sea, seed 58`.
pub fn MazeName.text(self) -> Text { "{@kind(" ")} sea, seed {@seed}" }

// Such as `small-calm-58`.
pub fn MazeName.file_stem(self) -> Text { "{@kind("-")}-{@seed}" }

fn MazeName.kind(self, separator: Str) -> Text {
  if @is_calm { "{@scale.name}{separator}calm" } else { @scale.name }
}

// Reads a name that's worded exactly as on a sheet.
pub fn parse(text: Str) -> MazeName? {
  (kind, some(seed)) = text.cut_text(" sea, seed ") else return none
  (size, second_word) = kind.cut(' ')
  name = MazeName {
    scale: try Scale.from_name(size),
    seed: try seed.to_int(),
    is_calm: second_word is not none,
  }

  // This refuses any other second word, and a seed that's spelled as +9 or 09.
  if name.text() == text { name } else { none }
}

pub data NoCalmMaze {}

// What a user is told of a NoCalmMaze, whether its name came from the options or a class's file.
pub const no_calm_maze: LogLine =
  "this seed has no calm maze, as its longer way isn't quicker in calm water"

pub fn MazeName.make_maze(self) -> Maze {
  claim if fails { @is_calm }
  claim if succeeds { result.is_calm() == @is_calm }
  claim if succeeds { is_same_sea(result, hunt.make(@seed, @scale)) }

  ordinary = hunt.make(@seed, @scale)
  if not @is_calm { return ordinary }
  in_calm_water(ordinary) else fail NoCalmMaze {}
}
