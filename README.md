# A Maze With Momentum

`sea-maze` makes pencil puzzles for students who are meeting vectors. A boat on squared paper keeps
its speed from turn to turn: each move repeats the one before, changed by at most one square each
way, and marked currents add a push. It has to miss the islands, and slow down in time to stop on
the dock. In every maze, the longer way around the lighthouse is the quicker one.

The puzzle is one SVG page, for A4 or US Letter, with the chart, the rules, the fewest turns and a
log to fill in. The key plots every move as an arrow and lists the speeds. It also shows the best
that can be done the short way.

## Running it

    stet build -o sea-maze

    ./sea-maze --save mazes                    # a new maze and its key, in the folder mazes
    ./sea-maze --seed 7 > maze.svg             # the puzzle for a seed
    ./sea-maze --seed 7 --key > key.svg        # its key
    ./sea-maze --size small --save mazes

| `--size` | Squares | Turns |
|-|-|-|
| `small` | 22 × 18 | 10 to 16 |
| `medium`, the default | 29 × 24 | 15 to 22 |
| `large` | 37 × 30 | 20 to 28 |

Each sheet shows its size and seed, which make the same maze again. A large maze takes a second or
a few, and the others much less. The exit code is 2 for a wrong option, and 1 if writing fails.

## What's proved

For every maze that it makes:
- No move of either course touches land anywhere along its length, not even at a corner.
- Each move is the one before, plus the current, changed by at most one square each way. The boat
  starts at rest, and finishes at rest on the dock. Positions and speeds are whole numbers by type.
- The number of turns is the true minimum, with the currents included: the answer takes that many,
  and no legal course at any speed takes fewer.
- Every course on the other side of the lighthouse takes at least two turns more, and the key's
  short way is the quickest of them. A course's side is whether it passes due north of the
  lighthouse an odd or an even number of times.

The answer is also at least 15% longer than the short way. That's checked before a maze is accepted,
and measuring the lengths is only tested.

## What's only tested

- That the sheets show the land, currents, courses and numbers that were proved.
  test/sail_the_sheets.py reads them back from the SVG, and solves each maze again by its own means.
- That the islands and currents are well formed, and that the long way's channel is itself longer.
- That a seed leads to a maze at all. The program grows new seas until one has a good course.
- The command line, and saving.
