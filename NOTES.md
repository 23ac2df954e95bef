# Notes

## Open questions about the spec
- **Does stopping take a turn?** Here it does. "At rest" means that the last move is (0, 0), made
  on the dock, and that move is counted. The puzzle's rules say so.
- **When does a current push?** Here, when a move starts on a marked point. The push becomes part
  of the move, so the next turn repeats it. Passing over a current does nothing.
- **What is a speed?** A move's length is seldom a whole number, so here a speed is a pair: squares
  east and squares north.
- **What is "the longer way around"?** Here each maze has a lighthouse, and a course passes it on
  one side or the other. The side with the shortest line from the start to the dock takes more turns.

## Rules that must always hold
1. No move touches land anywhere along its length, not even at a corner.
2. Each move repeats the one before, plus the current's push, changed by at most one square each way.
3. The boat starts at rest, and finishes at rest on the dock.
4. Positions and speeds are whole numbers.
5. Nobody can beat the printed number of turns, currents included, and the key's course meets it.
6. The longer way around is quicker.
7. The sheets show exactly the land, the currents and the course that were searched.

## Other rules
- Land surrounds every sea, so a boat can't leave the chart.
- There is no speed limit.
- Land is whole squares and half squares, and its shore counts as land.
- A current pushes one square across, one up or down, or both. The answer is pushed at least once.
- The start and the dock are beside a shore, and not on or next to a current.
- If several courses tie for the fewest turns, the key shows one of them.
- A seed is any 64-bit whole number. A fresh one is below a million.
- `--save` makes its folder if need be, and writes SIZE-SEED.svg and SIZE-SEED-key.svg there,
  replacing any files with those names. It can't be combined with `--key`.
  If the key can't be written, the puzzle that was just saved stays, and the exit code is 1.
