// These tests run the real main on a simulated machine.
import server/scenarios { CommandResult, read_file, run_command, start_command, write_file }

fn with_tool(scene: fn()) { scenarios.run(main, autostart: false, scene) }

test "it prints the maze for a seed" with scenarios {
  with_tool(() => {
    printed = run_command("--size small --seed 3")
    expect printed.exit_code == 0 and printed.stderr == ""
    expect printed.stdout == sheet.puzzle(maze.make(3, :small), "small sea, seed 3")
  })
}

test "--key prints the same maze's key" with scenarios {
  with_tool(() => {
    expect run_command("--size small --seed 3 --key")
      == CommandResult { stdout: sheet.key(maze.make(3, :small), "small sea, seed 3") }
  })
}

test "--save writes the puzzle and its key, in a folder that it makes" with scenarios {
  with_tool(() => {
    made = maze.make(3, :small)
    expect run_command("--size small --seed 3 --save out")
      == CommandResult { stdout: "out/small-3.svg\nout/small-3-key.svg\n" }
    expect read_file("out/small-3.svg") == sheet.puzzle(made, "small sea, seed 3")
    expect read_file("out/small-3-key.svg") == sheet.key(made, "small sea, seed 3")
  })
}

test "--save replaces the sheets that were there, and leaves other files alone" with scenarios {
  with_tool(() => {
    made = maze.make(3, :small)
    for name in ["small-3", "small-3-key", "small-4"] { write_file("out/{name}.svg", "old") }
    expect run_command("--size small --seed 3 --save out/")
      == CommandResult { stdout: "out/small-3.svg\nout/small-3-key.svg\n" }
    expect read_file("out/small-3.svg") == sheet.puzzle(made, "small sea, seed 3")
    expect read_file("out/small-3-key.svg") == sheet.key(made, "small sea, seed 3")
    expect read_file("out/small-4.svg") == "old"
  })
}

test "a key that can't be saved is a failure, and isn't listed" with scenarios {
  with_tool(() => {
    write_file("out/small-3-key.svg/in-the-way", "")
    failed = run_command("--size small --seed 3 --save out")
    expect failed.exit_code == 1 and failed.stdout == "out/small-3.svg\n"
    expect failed.stderr.contains("small-3-key.svg")
  })
}

test "a save that fails says so, and harms nothing" with scenarios {
  with_tool(() => {
    write_file("out", "not a folder")
    failed = run_command("--size small --seed 3 --save out")
    expect failed.exit_code == 1 and failed.stdout == "" and failed.stderr.contains("out")
    expect read_file("out") == "not a folder"
  })
}

test "a wrong option makes no maze" with scenarios {
  with_tool(() => {
    refused = run_command(
      each("--size huge", "--seed x", "--seed 9223372036854775808", "extra", "--key --save out")
    )
    expect refused.exit_code == 2 and refused.stdout == "" and refused.stderr != ""
  })
}

test "a reader that goes away ends the tool with 141" with scenarios {
  with_tool(() => {
    process = start_command("--size small --seed 3")
    process.close_output()
    expect process.wait_for_exit(1m) == 141
  })
}

test "--save writes both sheets even if nobody reads their names" with scenarios {
  with_tool(() => {
    process = start_command("--size small --seed 3 --save out")
    process.close_output()
    expect process.wait_for_exit(1m) == 141
    expect read_file("out/small-3.svg") is not none
    expect read_file("out/small-3-key.svg") is not none
  })
}

test "a key that can't be saved is reported even if nobody reads the names" with scenarios {
  with_tool(() => {
    write_file("out/small-3-key.svg/in-the-way", "")
    process = start_command("--size small --seed 3 --save out")
    process.close_output()
    expect process.wait_for_exit(1m) == 1 and process.stderr().contains("small-3-key.svg")
  })
}
