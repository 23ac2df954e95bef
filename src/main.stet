import cli
import io
import system
import ./class_file { BadFile }
import ./hunt { Scale }
import ./key_sheet
import ./marking
import ./maze { Maze, is_same_sea }
import ./maze_name { MazeName, NoCalmMaze }
import ./puzzle_sheet

// Makes a sea maze for a boat that keeps its speed, and prints it as SVG.
data Options {
  seed: Int?,       // which maze to make (default: a new one)
  size: Scale?,     // how big a sea, medium by default
  calm: Bool,       // take the currents away, for a first lesson (not every seed allows it)
  key: Bool,        // print the answer key in place of the puzzle
  save: cli.File?,  // save both sheets in this folder, and print their names
  mark: cli.File?,  // mark the students' logs in this file, in place of making a sheet
}
  where not key or save is none, "--save writes the key too, so leave out --key",
    mark is none or (seed is none and size is none and not calm and not key and save is none),
    "the file's headings pick the mazes, so --mark takes no other option"

Options is cli.Cli {
  size as "--size", save as "--save FOLDER", mark as "--mark FILE"
}

// A fresh seed is short enough to copy from a printed sheet.
const fresh_seeds = 1_000_000

fn run(options: Options) {
  // Printing to a closed pipe ends the program, so no sheet is still to be saved by then.
  claim before io.save(_, _) { io.with_stdout never called and io.write_stdout never called }
  claim never uses files except [io.read, io.make_folders, io.save]

  // These fail if their output is lost, and a plain print doesn't.
  claim never uses Console except [io.with_stdout, io.write_stdout]

  if options.mark is some(file) { mark_class(file.path()) } else { make_sheets(options) }
}

fn make_sheets(options: Options) {
  claim never uses files except [io.make_folders, io.save]

  (name, made) = choose_maze(options)
  if options.save is some(folder) {
    save_both(made, name, folder)
  } else {
    svg = if options.key {
      key_sheet.svg(made, name.text())
    } else {
      puzzle_sheet.svg(made, name.text())
    }

    io.with_stdout(add => add(svg))
  }
}

// A fresh seed is drawn again if it has no calm maze, but the user's own is never swapped.
fn choose_maze(options: Options) -> (MazeName, Maze) {
  claim if succeeds { result.1.is_calm() == options.calm }
  claim if succeeds and options.seed is some(seed) { result.0.seed == seed }
  claim if succeeds {
    is_same_sea(result.1, hunt.make(result.0.seed, result.0.scale))
  }

  claim if fails { options.calm and options.seed is not none }

  scale = options.size else Scale.medium
  loop {
    seed = options.seed else Random.below(fresh_seeds)
    name = MazeName { scale, seed, is_calm: options.calm }
    made = name.make_maze() catch e {
      if options.seed is none { continue }
      fail e
    }

    return (name, made)
  }
}

fn save_both(made: Maze, name: MazeName, folder: cli.File) {
  (puzzle, key) = ("{name.file_stem()}.svg", "{name.file_stem()}-key.svg")
  io.make_folders(folder.path())
  io.save("{folder.path()}/{puzzle}", puzzle_sheet.svg(made, name.text()))
  io.save("{folder.path()}/{key}", key_sheet.svg(made, name.text())) catch e {
    // The puzzle stays, so it's listed. If that fails too, the missing key is what to report.
    io.write_stdout(listing(folder, puzzle)) catch _ {}
    fail e
  }

  io.with_stdout(add => for file in [puzzle, key] { add(listing(folder, file)) })
}

// Returns a saved file's line of output. A folder's name needn't be UTF-8.
fn listing(folder: cli.File, file: Str) -> List<u8> {
  system.raw_name_bytes("{folder.text().trim_suffix("/")}/{file}\n")
}

fn mark_class(file: Path) {
  claim never uses files except [io.read]

  report = marking.report(class_file.parse(io.read(file)))
  io.with_stdout(add => add(report))
}

fn read_options() -> Options {
  if repeated_option() is some(option) {
    fail cli.invalid("sea-maze", "{system.unquoted_line(option)} was given twice")
  }

  cli.read<Options>("sea-maze")
}

// Returns the first option that's given twice. The cli library can refuse repeats, but it would
// still allow a repeated flag, as in `--key --key`.
fn repeated_option() -> Text? {
  var given = List<Text>()
  for word in Env.args() {
    option: Text = if word == "-h" { "--help" } else { word.cut('=').0 }

    // A value never begins with two dashes, unless it's joined to its option, as in `--save=--x`.
    if not option.starts_with("--") { continue }
    if given.has(option) { return option }
    given.push(option)
  }

  none
}

fn main() -> u8 {
  options = read_options() catch e { return cli.report(e) }
  run(options) catch e {
    match e {
      io.Error(error) => Log.line("sea-maze: {error}")
      NoCalmMaze(_) =>
        Log.line("sea-maze: {maze_name.no_calm_maze}; try another, or leave out --seed")
      BadFile(bad) => for line in bad.lines {
        Log.line("sea-maze: line {line.number}: {line.problem.message}")
      }
    }

    return 1
  }

  0
}
