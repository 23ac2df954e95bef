# Notes

## Open questions about the spec
- **Does stopping take a turn?** Here it does. "At rest" means that the last move is (0, 0), made
  on the dock, and that move is counted. The puzzle's rules say so.
- **When does a current push?** Here, when a move starts on a marked point. The push becomes part
  of the move, so the next turn repeats it. Passing over a current does nothing.
- **What is a speed?** A move's length is seldom a whole number, so here a speed is a pair: squares
  east and squares north.
- **What is "the longer way around"?** Here each maze has a lighthouse, and a course passes it on
  one side or the other. The side with the shortest line from the start to the dock takes more turns.
  That line runs between points of the grid. A string that's pulled tight can cut through a winding
  strait, and by that measure the margin can be under 5% (small, seed 7457), with nothing to keep
  it above zero. Asking for 15% by string too would change the maze for one or two seeds in 100.
- **Must the currents change the number of turns?** Here they only have to push the answer once.
  About two mazes in three would have the same minimum in calm water (small, seed 0). Asking for
  more would change the maze for those seeds, and sheets already printed would lose their keys.

## Rules that must always hold
1. No move touches land anywhere along its length, not even at a corner.
2. Each move repeats the one before, plus the current's push, changed by at most one square each way.
3. The boat starts at rest, and finishes at rest on the dock.
4. Positions and speeds are whole numbers.
5. Nobody can beat the printed number of turns, currents included, and the key's course meets it.
6. The longer way around is quicker.
7. The sheets show exactly the land, the currents and the course that were searched.

## Other rules
- Land surrounds every sea, so a boat can't leave the chart.
- There is no speed limit.
- Land is whole squares and half squares, and its shore counts as land.
- A current pushes one square across, one up or down, or both. The answer is pushed at least once.
- The start and the dock are beside a shore, and not on or next to a current.
- If several courses tie for the fewest turns, the key shows one of them.
- Where the key's two courses make the same move, as in the last turn at rest, only the red one shows.
- A seed is any 64-bit whole number. A fresh one is below a million.
- `--save` makes its folder if need be, and writes SIZE-SEED.svg and SIZE-SEED-key.svg there,
  replacing any files with those names. It can't be combined with `--key`.
  If the key can't be written, the puzzle that was just saved stays and is listed, and the exit code
  is 1.
- A closed pipe ends the program quietly with 141, and a `--help` that can't be written with 101.
