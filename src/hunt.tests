import ./grid
import ./sailing
import ./sketch { sketch }

const readme: [u8] = embed "../README.md"

test "the README gives each size's squares and turns" {
  scale = each(Scale.all)
  expect readme.split('\n').any(row => {
    row.starts_with("| `{scale.name}`")
      and row.ends_with(
        "| {scale.width} × {scale.height} | {scale.min_turns} to {scale.max_turns} |"
      )
  })
}

test "a maze has a fair number of turns, and the answer meets a current" {
  set_time_limit(120s)
  scale = each(Scale.all)
  maze = make(each(2, 4), scale)
  expect scale.min_turns <= maze.turns() <= scale.max_turns
  expect sailing.log(maze.chart, maze.long_way).any(turn => turn.push != grid.zero)
  expect maze.start != maze.dock
  expect not maze.chart.currents.has(maze.start) and not maze.chart.currents.has(maze.dock)
}

test "the seed decides the maze" {
  expect make(3, :small) == make(3, :small) and make(3, :small).chart != make(0, :small).chart
}

test "a sea where the short way is also the quick way makes no maze" {
  chart = sketch([
    ".........",
    ".........",
    "...###...",
    "...###...",
    ".........",
    ".........",
  ])

  expect maze_with_dock(Survey(chart, Vector(4, 3), Vector(1, 1)), Vector(8, 1)) is none
}

test "the long way's channel has to be 15% longer than the other one" {
  maze = make(3, :small)
  long_end = End { point: maze.dock, side: maze.long_side }
  short_end = End { point: maze.dock, side: maze.short_side() }
  expect looks_longer(maze, Map.of_pairs([(long_end, 23_000), (short_end, 20_000)]))
  for too_short in [22_999, 20_000, 10_000] {
    expect not looks_longer(maze, Map.of_pairs([(long_end, too_short), (short_end, 20_000)]))
  }

  expect not looks_longer(maze, Map.of_pairs([(long_end, 23_000)]))
  expect not looks_longer(maze, Map.of_pairs([(short_end, 20_000)]))
}
