// These tests run the real main on a simulated machine.
import server/scenarios { CommandResult, read_file, run_command, start_command, write_file }
import ./samples { calm_maze }

fn with_tool(scene: fn()) { scenarios.run(main, autostart: false, scene) }

test "it prints the maze for a seed" with scenarios {
  with_tool(() => {
    printed = run_command("--size small --seed 3")
    expect printed.exit_code == 0 and printed.stderr == ""
    expect printed.stdout == puzzle_sheet.svg(hunt.make(3, :small), "small sea, seed 3")
  })
}

test "--key prints the same maze's key" with scenarios {
  with_tool(() => {
    expect run_command("--size small --seed 3 --key")
      == CommandResult { stdout: key_sheet.svg(hunt.make(3, :small), "small sea, seed 3") }
  })
}

test "--save writes the puzzle and its key, in a folder that it makes" with scenarios {
  with_tool(() => {
    made = hunt.make(3, :small)
    expect run_command("--size small --seed 3 --save out")
      == CommandResult { stdout: "out/small-3.svg\nout/small-3-key.svg\n" }
    expect read_file("out/small-3.svg") == puzzle_sheet.svg(made, "small sea, seed 3")
    expect read_file("out/small-3-key.svg") == key_sheet.svg(made, "small sea, seed 3")
  })
}

test "a negative seed keeps its sign, on both sheets and in their files' names" with scenarios {
  with_tool(() => {
    expect run_command("--size small --seed=-7 --save class/week-1/")
      == CommandResult { stdout: "class/week-1/small--7.svg\nclass/week-1/small--7-key.svg\n" }
    for (file, title) in [("small--7", "Momentum"), ("small--7-key", "Momentum: Key")] {
      expect read_file("class/week-1/{file}.svg") is some(svg)
        and svg.contains("{title}: small sea, seed -7</title>")
        and svg.contains(">small sea, seed -7</text>")
    }
  })
}

test "--save replaces the sheets that were there, and leaves other files alone" with scenarios {
  with_tool(() => {
    made = hunt.make(3, :small)
    for name in ["small-3", "small-3-key", "small-4"] { write_file("out/{name}.svg", "old") }
    expect run_command("--size small --seed 3 --save out/")
      == CommandResult { stdout: "out/small-3.svg\nout/small-3-key.svg\n" }
    expect read_file("out/small-3.svg") == puzzle_sheet.svg(made, "small sea, seed 3")
    expect read_file("out/small-3-key.svg") == key_sheet.svg(made, "small sea, seed 3")
    expect read_file("out/small-4.svg") == "old"
  })
}

test "a key that can't be saved is a failure, and isn't listed" with scenarios {
  with_tool(() => {
    write_file("out/small-3-key.svg/in-the-way", "")
    failed = run_command("--size small --seed 3 --save out")
    expect failed.exit_code == 1 and failed.stdout == "out/small-3.svg\n"
    expect failed.stderr.contains("small-3-key.svg")
    expect read_file("out/small-3.svg")
      == puzzle_sheet.svg(hunt.make(3, :small), "small sea, seed 3")
  })
}

test "a save that fails says so, and harms nothing" with scenarios {
  with_tool(() => {
    write_file("out", "not a folder")
    failed = run_command("--size small --seed 3 --save out")
    expect failed.exit_code == 1 and failed.stdout == "" and failed.stderr.contains("out")
    expect read_file("out") == "not a folder"
  })
}

test "a wrong option makes no maze" with scenarios {
  with_tool(() => {
    refused = run_command(
      each(
        "--size huge",
        "--seed x",
        "--seed 9223372036854775808",
        "extra",
        "--key --save out",
        "--calm --key --save out",
      )
    )
    expect refused.exit_code == 2 and refused.stdout == "" and refused.stderr != ""
  })
}

test "--key with --save is refused, and saves nothing" with scenarios {
  with_tool(() => {
    refused = run_command("--size small --seed 3 --key --save out")
    expect refused.exit_code == 2 and refused.stdout == "" and refused.stderr.contains("--key")
    for name in ["small-3", "small-3-key"] { expect read_file("out/{name}.svg") is none }
  })
}

test "an option that's given twice is wrong, even with the same value" with scenarios {
  with_tool(() => {
    write_file("a.txt", "small sea, seed 9\nAnn:\n")
    write_file("b.txt", "small sea, seed 58\nBen:\n")
    (option, arguments) = each(
      ("--mark", "--mark a.txt --mark b.txt"),
      ("--mark", "--mark a.txt --mark a.txt"),
      ("--seed", "--size small --seed 1 --seed 2 --save mazes"),
      ("--seed", "--seed=2 --size small --seed 2"),
      ("--size", "--size small --size small --seed 2 --save mazes"),
      ("--save", "--size small --seed 2 --save others --save mazes"),
      ("--calm", "--calm --size small --seed 58 --calm"),
      ("--key", "--size small --seed 2 --key --key"),
      ("--help", "--help -h"),
    )
    refused = run_command(arguments)
    expect refused.exit_code == 2 and refused.stdout == ""
    expect refused.stderr.contains("{option} was given twice")
    for folder in ["mazes", "others"] { expect read_file("{folder}/small-2.svg") is none }
  })
}

test "two options may have the same value, even one that looks like an option" with scenarios {
  with_tool(() => {
    expect run_command("--size small --seed 2 --save 2")
      == CommandResult { stdout: "2/small-2.svg\n2/small-2-key.svg\n" }
    expect run_command("--size small --seed 2 --save=--seed")
      == CommandResult { stdout: "--seed/small-2.svg\n--seed/small-2-key.svg\n" }
  })
}

// Returns a good value for an option, by the word that follows it in the help. A flag has none.
table value_for(word: Str) -> Str {
  "N"      => "2"
  "NAME"   => "small"
  "FOLDER" => "mazes"
  "FILE"   => "class.txt"
  else     => ""
}

test "no option that the help lists can be given twice" with scenarios {
  with_tool(() => {
    write_file("class.txt", "")
    help = run_command("--help").stdout
    lines = help.lines().filter(line => line.starts_with("  --"))
    expect lines.size >= 6
    for line in lines {
      [option, word, ..] = line.words().list() else panic("an option has its help")
      once = "{option} {value_for(word)}"
      expect run_command("{once} {once}") == CommandResult {
        exit_code: 2,
        stderr: "sea-maze: {option} was given twice (see --help)\n",
      }
    }
  })
}

test "a reader that goes away ends the tool with 141" with scenarios {
  with_tool(() => {
    process = start_command("--size small --seed 3")
    process.close_output()
    expect process.wait_for_exit(1m) == 141
  })
}

test "--save writes both sheets even if nobody reads their names" with scenarios {
  with_tool(() => {
    process = start_command("--size small --seed 3 --save out")
    process.close_output()
    expect process.wait_for_exit(1m) == 141
    expect read_file("out/small-3.svg") is not none
    expect read_file("out/small-3-key.svg") is not none
  })
}

test "a key that can't be saved is reported even if nobody reads the names" with scenarios {
  with_tool(() => {
    write_file("out/small-3-key.svg/in-the-way", "")
    process = start_command("--size small --seed 3 --save out")
    process.close_output()
    expect process.wait_for_exit(1m) == 1 and process.stderr().contains("small-3-key.svg")
  })
}

test "--calm prints the puzzle or the key for calm water" with scenarios {
  with_tool(() => {
    made = calm_maze(58)
    expect run_command("--calm --size small --seed 58")
      == CommandResult { stdout: puzzle_sheet.svg(made, "small calm sea, seed 58") }
    expect run_command("--calm --size small --seed 58 --key")
      == CommandResult { stdout: key_sheet.svg(made, "small calm sea, seed 58") }
  })
}

test "--calm --save leaves the seed's ordinary sheets alone" with scenarios {
  with_tool(() => {
    made = calm_maze(58)
    ordinary = ["lesson/small-58.svg", "lesson/small-58-key.svg"]
    for name in ordinary { write_file(name, "old") }
    expect run_command("--calm --size small --seed 58 --save lesson")
      == CommandResult { stdout: "lesson/small-calm-58.svg\nlesson/small-calm-58-key.svg\n" }
    expect read_file("lesson/small-calm-58.svg")
      == puzzle_sheet.svg(made, "small calm sea, seed 58")
    expect read_file("lesson/small-calm-58-key.svg")
      == key_sheet.svg(made, "small calm sea, seed 58")
    for name in ordinary { expect read_file(name) == "old" }
  })
}

test "a seed whose dashed course swings wide isn't refused" with scenarios {
  with_tool(() => {
    expect run_command("--calm --size small --seed 105929 --save lesson") == CommandResult {
      stdout: "lesson/small-calm-105929.svg\nlesson/small-calm-105929-key.svg\n",
    }
  })
}

test "a calm sea is medium by default" with scenarios {
  set_time_limit(120s)
  with_tool(() => {
    expect run_command("--seed 11 --calm --save lesson")
      == CommandResult { stdout: "lesson/medium-calm-11.svg\nlesson/medium-calm-11-key.svg\n" }
  })
}

test "--calm refuses a seed whose long way wouldn't be quicker, and saves nothing" with scenarios {
  with_tool(() => {
    expect run_command(
      "--calm --size small {each("--seed 9", "--seed 9 --key", "--seed 25 --save out")}"
    )
      == CommandResult {
        exit_code: 1,
        stderr: "sea-maze: this seed has no calm maze, as its longer way isn't quicker in calm water; try another, or leave out --seed\n",
      }

    for name in ["small-calm-25", "small-calm-25-key"] {
      expect read_file("out/{name}.svg") is none
    }
  })
}

test "a fresh seed is drawn again until it has a calm maze" {
  for seed in [9, 25, 58] { Random.below.answer_next(seed) }
  options = Options { seed: none, size: :small, calm: true, key: false, save: none, mark: none }
  expect choose_maze(options)
    == (MazeName { scale: :small, seed: 58, is_calm: true }, calm_maze(58))
}

test "the help shows --calm" with scenarios {
  with_tool(() => { expect run_command("--help").stdout.contains("--calm") })
}

test "--mark prints the marks, and exits with 0 however the students did" with scenarios {
  with_tool(() => {
    write_file(
      "class.txt",
      "\u{feff}  small sea, seed 9 \r\n\r\n\tZoë O'Neil :(−1,−1)( -2 ,\t−1 )  (-3,-2) \r\nTable 4, left: (-0, 00)",
    )
    marks = """
      small sea, seed 9: 12 turns
      Zoë O'Neil: unfinished at (13, 13)
        9 to go from turn 4; best: (-4, -1)
      Table 4, left: unfinished at (19, 17)
        turn 1 cost 1; best: (-1, -1)
        12 to go from turn 2; best: (-1, -1)

      """
    expect run_command("--mark class.txt") == CommandResult { stdout: marks }
  })
}

test "an empty or blank file prints nothing" with scenarios {
  with_tool(() => {
    write_file("class.txt", each("", "\n \t\r\n"))
    expect run_command("--mark class.txt") == CommandResult {}
  })
}

const like_a_heading =
  "a heading is written like `small sea, seed 9`, with no colon, and a name can't look like one"

test "every bad line is named, and nothing is marked" with scenarios {
  with_tool(() => {
    write_file(
      "class.txt",
      "small sea, seed 9\nAnn: (-1, -1)\n\nBen: (0, -1) (0.5, -2)\nsmall sea, seed 10:\nCy: (0, -1)\n",
    )
    expected = "expected a heading, like `small sea, seed 9`, or a log, like `Ann: (0, -1)`"
    expect run_command("--mark class.txt") == CommandResult {
      exit_code: 1,
      stderr: "sea-maze: line 4: {expected}\nsea-maze: line 5: {like_a_heading}\n",
    }
  })
}

test "a mistyped heading is a bad line, and not a student" with scenarios {
  with_tool(() => {
    (file, number) = each(
      (
        "small sea, seed 58\nAnn: (1, 1)\nSmall calm sea, seed 58:\nBen: (1, 1) (2, 2) (2, 3) (1, 4) (0, 3) (-1, 2) (-2, 1) (-3, 0) (-4, -1) (-3, -2) (-2, -1) (-1, 0) (0, 0)\n",
        3,
      ),
      ("small sea, seed 9\nAnn: (-1, -1)\n\nBen (SEED no. 58): (1, 1)\n", 4),
    )
    write_file("class.txt", file)
    expect run_command("--mark class.txt")
      == CommandResult { exit_code: 1, stderr: "sea-maze: line {number}: {like_a_heading}\n" }
  })
}

test "a student may be called Seed, or have a number" with scenarios {
  with_tool(() => {
    write_file(
      "class.txt",
      "small sea, seed 9\nTom Seed: (-1, -1)\n7B Tom Seed:\nChelsea 2: (-1, -1) (-2, -1)\n",
    )
    marks = """
      small sea, seed 9: 12 turns
      Tom Seed: unfinished at (18, 16)
        11 to go from turn 2; best: (-2, -2) (-2, -1)
      7B Tom Seed: unfinished at (19, 17)
        12 to go from turn 1; best: (-1, -1)
      Chelsea 2: unfinished at (16, 15)
        10 to go from turn 3; best: (-3, -2)

      """
    expect run_command("--mark class.txt") == CommandResult { stdout: marks }
  })
}

test "a log with no heading above it is a bad line" with scenarios {
  with_tool(() => {
    write_file("class.txt", "Ann: (-1, -1)\nsmall sea, seed 9\n")
    expect run_command("--mark class.txt") == CommandResult {
      exit_code: 1,
      stderr: "sea-maze: line 1: this log has no heading above it\n",
    }
  })
}

test "a calm heading with its words out of order is a bad line" with scenarios {
  with_tool(() => {
    write_file("class.txt", "small calm sea, seed 58\nAnn:\ncalm small sea, seed 58\nBen:\n")
    failed = run_command("--mark class.txt")
    expect failed.exit_code == 1 and failed.stdout == ""
    expect failed.stderr.starts_with("sea-maze: line 3: ") and failed.stderr.count("\n") == 1
  })
}

test "each calm heading that has no maze is named, and nothing is marked" with scenarios {
  with_tool(() => {
    write_file(
      "class.txt",
      "small sea, seed 9\nAnn:\nsmall calm sea, seed 9\n\nsmall calm sea, seed 25\nsmall calm sea, seed 9\n",
    )
    why = "this seed has no calm maze, as its longer way isn't quicker in calm water"
    expect run_command("--mark class.txt") == CommandResult {
      exit_code: 1,
      stderr: "sea-maze: line 3: {why}\nsea-maze: line 5: {why}\nsea-maze: line 6: {why}\n",
    }
  })
}

test "a calm heading that has no maze is named, even below a log that could be marked"
    with scenarios {
  with_tool(() => {
    write_file("class.txt", "small sea, seed 9\nAnn: (-1, -1)\n\nsmall calm sea, seed 9\nBen:\n")
    failed = run_command("--mark class.txt")
    expect failed.exit_code == 1 and failed.stdout == "" and failed.stderr.contains("line 4")
  })
}

test "a class's file that can't be read is a failure" with scenarios {
  with_tool(() => {
    write_file("folder/class.txt", "")
    name = each("missing.txt", "folder")
    failed = run_command("--mark {name}")
    expect failed.exit_code == 1 and failed.stdout == "" and failed.stderr.contains(name)
  })
}

test "--mark takes no other option, even at its default" with scenarios {
  with_tool(() => {
    write_file("class.txt", "small sea, seed 9\n")
    refused = run_command(
      "--mark class.txt {each("--seed 9", "--size medium", "--calm", "--key", "--save out")}"
    )
    expect refused.exit_code == 2 and refused.stdout == "" and refused.stderr.contains("--mark")
  })
}
