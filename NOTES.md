# Notes

## Open questions about the spec
None.

## Rules that must always hold
1. No move touches land anywhere along its length, not even at a corner.
2. Each move repeats the one before, plus the current's push, changed by at most one square each way.
3. The boat starts at rest, and finishes at rest on the dock.
4. Positions and speeds are whole numbers.
5. Nobody can beat the printed number of turns, currents included, and the key's course meets it.
6. The longer way around is quicker, in calm water too.
7. The sheets show exactly the land, the currents and the course that were searched.
8. A log is called docked exactly when it follows the sheet's rules to rest on the dock.
9. The advice is true: following any best speeds docks in exactly the turns to go, nothing docks
   sooner, and no best speed is left out. So a docked log's costs add up to its turns beyond the
   printed minimum.
10. Every seed keeps its maze, and its sheets change only where the owner asks.
11. A calm sheet has the same land, lighthouse, boat and dock as the ordinary sheet of its size and
    seed, and no current.
12. A log is called the long way or the short way only if it went that way, with no extra lap.
13. The best course on either side fits in the puzzle's blank log.

## Other rules
- "At rest" means that the last move is (0, 0), made on the dock, and that move counts as a turn.
- A current pushes when a move starts on a marked point. The push becomes part of the move, so the
  next turn repeats it. Passing over a current does nothing.
- A speed is a pair: squares east and squares north.
- "The longer way around" is the side of the lighthouse whose shortest line from the start to the
  dock is longer. That line runs between points of the grid. By a string that's pulled tight, the
  margin can be under 5% (small, seed 7457).
- Land surrounds every sea, so a boat can't leave the chart.
- There is no speed limit.
- Land is whole squares and half squares, and its shore counts as land.
- A current pushes one square across, one up or down, or both. An ordinary maze's answer is pushed
  at least once, but the minimum may be the same in calm water.
- The start and the dock are beside a shore, and not on or next to a current.
- If several courses tie for the fewest turns, the key shows one of them.
- Where the key's two courses make the same move, as in the last turn at rest, only the red one shows.
  A red arrow may cover a different dashed move too.
- The blank log has 30 turns, or two more than the answer, or exactly the short way's, whichever is
  most. It widens to stay on the one page.
- A seed is any 64-bit whole number. A fresh one is below a million.
- `--save` makes its folder if need be, and writes SIZE-SEED.svg and SIZE-SEED-key.svg there,
  replacing any files with those names. It can't be combined with `--key`.
  If the key can't be written, the puzzle that was just saved stays and is listed, and the exit code
  is 1.
- An option that's given twice is wrong even with the same value, or with none. Nothing is then
  marked, printed or saved.
- A closed pipe ends the program quietly with 141, and a `--help` that can't be written with 101.

### Calm water
- A seed has a calm maze if both ways can be sailed in calm water, and the longer one is quicker by
  a turn or more. The ordinary margins, of two turns and a course that's 15% longer, aren't needed.
- `--calm` with any other seed prints and saves nothing, says why, and exits with 1. A fresh seed is
  drawn again until it has a calm maze.
- A calm maze's turns may be outside its size's range. The key's log widens to hold them.
- A calm sheet neither shows nor mentions currents. Its rules are numbered 1 to 5.
- The short way's course may swing so wide that it's no shorter than the answer (medium, seed 147).
  Unless it's more than a tenth of a square shorter, the key doesn't say "only" before its length,
  and the next note gives the two sides' shortest lines over water, to one decimal place.
- Its name is `SIZE calm sea, seed SEED`, and its files are SIZE-calm-SEED.svg and
  SIZE-calm-SEED-key.svg.

### Marking
- `--mark` can't be combined with `--seed`, `--size`, `--calm`, `--key` or `--save`.
- A class's file is UTF-8. A line that isn't is a bad line.
- A heading is exactly what a sheet prints, so its seed has no `+`, no leading zero and no `−`, and
  its words have no capitals or extra spaces. Calm and ordinary headings may be mixed.
- A calm heading whose seed has no calm maze is a bad line. That takes making the maze, so it's only
  named once the file has no other kind of bad line.
- A name isn't empty, has no colon, and may repeat. It's printed as it was written.
- A speed's numbers have one to nine digits, perhaps after `-` or `−`. Minus is printed as `-`.
- Blank lines, Windows line ends, a leading byte order mark, and spaces and tabs around a heading,
  name, bracket or speed's number are ignored. Blank lines count in line numbers.
- Headings and logs are printed in the file's order. An empty file prints nothing.
- A log is sailed until it's at rest on the dock, breaks a rule or runs out. Later speeds aren't
  sailed, but they still have to be written as speeds. Steering is checked before land.
- Only laps of the lighthouse count as extra laps. Going around another island doesn't.
- A turn's cost is one, plus the turns to go after it, minus those before.
- No note follows the turn that left no way to dock, though the log is sailed on for its verdict.
- The turns to go of a log that broke a rule are from that turn, taken again.
- Best speeds are sorted by first number, then second, lowest first.
- Marking 300 logs on one maze takes little longer than one, even if its heading is repeated.
