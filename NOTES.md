# Notes

## Open questions about the spec
- **Is `small sea, seed 09` a heading?** Here it isn't. A heading is exactly what a sheet prints, so
  its seed has no `+`, no leading zero and no `−`, and its words have no capitals or extra spaces.
- **May a class's file be in another encoding?** Here it's UTF-8. A line that isn't is named as a
  bad line, and nothing is marked.

## Rules that must always hold
1. No move touches land anywhere along its length, not even at a corner.
2. Each move repeats the one before, plus the current's push, changed by at most one square each way.
3. The boat starts at rest, and finishes at rest on the dock.
4. Positions and speeds are whole numbers.
5. Nobody can beat the printed number of turns, currents included, and the key's course meets it.
6. The longer way around is quicker.
7. The sheets show exactly the land, the currents and the course that were searched.
8. A log is called docked exactly when it follows the sheet's rules to rest on the dock.
9. The advice is true: following any best speeds docks in exactly the turns to go, nothing docks
   sooner, and no best speed is left out. So a docked log's costs add up to its turns beyond the
   printed minimum.
10. Every seed keeps its maze and its sheets.

## Other rules
- "At rest" means that the last move is (0, 0), made on the dock, and that move counts as a turn.
- A current pushes when a move starts on a marked point. The push becomes part of the move, so the
  next turn repeats it. Passing over a current does nothing.
- A speed is a pair: squares east and squares north.
- "The longer way around" is the side of the lighthouse whose shortest line from the start to the
  dock is longer. That line runs between points of the grid. By a string that's pulled tight, the
  margin can be under 5% (small, seed 7457).
- Land surrounds every sea, so a boat can't leave the chart.
- There is no speed limit.
- Land is whole squares and half squares, and its shore counts as land.
- A current pushes one square across, one up or down, or both. The answer is pushed at least once,
  but the minimum may be the same in calm water.
- The start and the dock are beside a shore, and not on or next to a current.
- If several courses tie for the fewest turns, the key shows one of them.
- Where the key's two courses make the same move, as in the last turn at rest, only the red one shows.
- A seed is any 64-bit whole number. A fresh one is below a million.
- `--save` makes its folder if need be, and writes SIZE-SEED.svg and SIZE-SEED-key.svg there,
  replacing any files with those names. It can't be combined with `--key`.
  If the key can't be written, the puzzle that was just saved stays and is listed, and the exit code
  is 1.
- A closed pipe ends the program quietly with 141, and a `--help` that can't be written with 101.

### Marking
- `--mark` can't be combined with `--seed`, `--size`, `--key` or `--save`.
- A name isn't empty or a heading, has no colon, and may repeat. It's printed as it was written.
- A speed's numbers have one to nine digits, perhaps after `-` or `−`. Minus is printed as `-`.
- Blank lines, Windows line ends, a leading byte order mark, and spaces and tabs around a heading,
  name, bracket or speed's number are ignored. Blank lines count in line numbers.
- Headings and logs are printed in the file's order. An empty file prints nothing.
- A log is sailed until it's at rest on the dock, breaks a rule or runs out. Later speeds aren't
  sailed, but they still have to be written as speeds. Steering is checked before land.
- A log's side of the lighthouse is told as the key's is, so a whole lap around it changes the side.
- A turn's cost is one, plus the turns to go after it, minus those before.
- No note follows the turn that left no way to dock, though the log is sailed on for its verdict.
- The turns to go of a log that broke a rule are from that turn, taken again.
- Best speeds are sorted by first number, then second, lowest first.
- Marking 300 logs on one maze takes little longer than one, even if its heading is repeated.
