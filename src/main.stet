import cli
import io
import ./maze { Scale }
import ./sheet

// Makes a sea maze for a boat that keeps its speed, and prints it as SVG.
data Options {
  seed: Int?,             // which maze to make (default: a new one)
  size: Scale = :medium,  // how big a sea
  key: Bool,              // print the answer key in place of the puzzle
}

Options is cli.Cli { size as "--size" }

// A fresh seed is short enough to copy from a printed sheet.
const fresh_seeds = 1_000_000

fn main() -> u8 {
  options = cli.read<Options>("sea-maze") catch e { return cli.report(e) }
  seed = options.seed else Random.below(fresh_seeds)
  made = maze.make(seed, options.size)
  name = "{options.size.name} sea, seed {seed}"
  svg = if options.key { sheet.key(made, name) } else { sheet.puzzle(made, name) }
  io.with_stdout(add => add(svg)) catch e { return io.report(1, "sea-maze: {e}") }

  0
}
