# A Maze With Momentum

`sea-maze` makes pencil puzzles for students who are meeting vectors. A boat on squared paper keeps
its speed from turn to turn: each move repeats the one before, changed by at most one square each
way, and marked currents add a push. It has to miss the islands, and slow down in time to stop on
the dock. In every maze, the longer way around the lighthouse is the quicker one.

The puzzle is one SVG page, for A4 or US Letter, with the chart, the rules, the fewest turns and a
log to fill in. The key plots every move as an arrow and lists the speeds. It also shows the best
that can be done the short way.

## Running it

    stet build -o sea-maze

    ./sea-maze --save mazes                    # a new maze and its key, in the folder mazes
    ./sea-maze --seed 7 > maze.svg             # the puzzle for a seed
    ./sea-maze --seed 7 --key > key.svg        # its key
    ./sea-maze --size small --save mazes

| `--size` | Squares | Turns |
|-|-|-|
| `small` | 22 × 18 | 10 to 16 |
| `medium`, the default | 29 × 24 | 15 to 22 |
| `large` | 37 × 30 | 20 to 28 |

Each sheet shows its size and seed, which make the same maze again. A large maze takes about a
second, or now and then ten, and the others much less. The exit code is 2 for a wrong option, and 1
if a sheet or its name can't be written.

## What's proved

For every maze that it makes:
- No move of either course touches land anywhere along its length, not even at a corner. No legal
  move ends off the chart.
- Each move is the one before, plus the current, changed by at most one square each way. The boat
  starts at rest, and finishes at rest on the dock. Positions and speeds are whole numbers by type.
- The number of turns is the true minimum, with the currents included: the answer takes that many,
  and no legal course at any speed takes fewer.
- Every course on the other side of the lighthouse takes at least two turns more, and the key's
  short way is the quickest of them. A course's side is whether it passes due north of the
  lighthouse an odd or an even number of times. The lighthouse stands inland.
- The sea has its size's squares, and each current pushes one square across, up or down, or both.
- The start and the dock are beside a shore, and not on or next to a current.

The program checks these before it accepts a maze, and it's proved that no maze that breaks one
gets through:
- The answer is at least 15% longer than the short way.
- Its channel is longer too: every line over water on the answer's side is at least 15% longer than
  the shortest one on the other side. A line runs between points of the grid, in legs of up to three
  squares each way. In both rules, each move or leg is rounded down to a thousandth of a square.
- The number of turns is in its size's range, and a current pushes the answer at least once.

It's also proved that `--save` prints nothing until it has finished saving, so a closed pipe can't
leave a puzzle without its key.

The proofs about a maze stop before any SVG is written. They reach the corners of each square's
land, which enclose exactly what a boat can hit, and the numbers for the key's log, which add up
turn by turn. They don't show that the program finishes, or that it can't panic. Overflow, indexes
and a chart's having rows of the right size are checked at run time wherever the compiler hasn't
proved them.

## What's only tested

- That the sheets show what was proved. test/sail_the_sheets.py works out where each mark is on the
  page, and solves 14 mazes again by its own means. It checks the land, the shoreline, the currents,
  the grid and its numbers, each arrow and its head, the turns' numbers, the log, the figures in the
  text and the two examples, and that no turn's number hides an arrowhead. It doesn't render the
  page or know how wide a sentence is, so how the sheets look is left to the eye. The printed rules
  are only compared with their expected wording.
- That a sheet fits one page of A4 or US Letter. If Chromium is installed, test/print.sh prints
  both sheets on US Letter too.
- That the answer's side is also the longer one for a string that's pulled tight around the land.
- That the list of legs is complete, that a sea has no lakes, and that no current pushes straight
  onto land.
- That a seed leads to a maze at all. The program grows new seas until one has a good course.
- That a seed keeps its maze as the program changes, for one seed of each size.
- That the table above has the program's sizes and ranges.
- The command line, and the rest of saving.

To run it all, use `stet prove --thorough` and `stet test --thorough --scripts`.
