# Notes

## Open questions about the spec
None.

## Rules that must always hold
1. No move touches land anywhere along its length, not even at a corner. Land is whole squares and
   half squares, and its shore counts as land.
2. Each move repeats the one before, plus the current's push, changed by at most one square each way.
   There is no speed limit.
3. The boat starts at rest, and finishes at rest on the dock. That means that its last move is
   (0, 0), made on the dock, and that move counts as a turn.
4. Positions and speeds are whole numbers.
5. Nobody can beat the printed number of turns, currents included, and the key's course meets it.
6. The longer way around is quicker, in calm water too.
7. The sheets show exactly the land, the currents and the course that were searched.
8. The best course on either side fits in the puzzle's blank log.
9. A seed keeps its maze, since teachers make keys for old sheets.
10. A calm sheet has the same land, lighthouse, boat and dock as the ordinary sheet of its size and
    seed, and no current.
11. A log is called docked exactly when it follows the sheet's rules to rest on the dock.
12. A log is called the long way or the short way only if it went that way, with no extra lap of the
    lighthouse. Going around another island isn't a lap.
13. The advice is true: following any best speeds docks in exactly the turns to go, nothing docks
    sooner, and no best speed is left out. A turn's cost is one, plus the turns to go after it, minus
    those before, so a docked log's costs add up to its turns beyond the printed minimum.

## Other rules

### The sea
- A speed is a pair: squares east and squares north.
- Land surrounds every sea.
- A current pushes one square across, one up or down, or both, when a move starts on a marked point.
  The push becomes part of the move, so the next turn repeats it. Passing over a current does nothing.
- A course's side of the lighthouse is whether it passes due north of it an odd or an even number of
  times. A side's channel is its shortest line over water from the boat to the dock, and "the longer
  way around" is the side with the longer channel.
- A channel runs between points of the grid, in legs of up to three squares each way. By a string
  that's pulled tight, the longer one's margin can be under 5% (small, seed 7457).
- A length is added up with each move or leg rounded down to a thousandth of a square.
- A seed has a calm maze if both ways can be sailed in calm water, and the longer one is quicker by
  a turn or more. Its fewest turns may be the same as with the currents.

### The sheets
- The blank log has 30 turns, or two more than the answer, or exactly the short way's, whichever is
  most. Either sheet's log widens to stay on the one page.
- A calm puzzle's rules are numbered 1 to 5.
- If several courses tie for the fewest turns, the key shows one of them.
- Where a red arrow and a dashed one overlap, as in the last turn at rest, only the red one shows.
- The key says "only" before the dashed course's length if that's more than a tenth of a square
  shorter than the answer. Otherwise its next note gives the two channels, to one decimal place
  (medium calm sea, seed 147).

### The command line
- A seed is any 64-bit whole number. A fresh one is below a million.
- `--save` can't be combined with `--key`, nor `--mark` with any option that makes a sheet.
- An option that's given twice is wrong even with the same value, or with none. Nothing is then
  marked, printed or saved.
- `--save` makes its folder if need be, and replaces any files that have the sheets' names. If the
  key can't be written, the puzzle that was just saved stays and is listed.
- A closed pipe ends the program quietly with 141, and a `--help` that can't be written with 101.

### A class's file
- A line that isn't UTF-8 is a bad line.
- A heading's seed has no `+`, no leading zero and no `−`, and its words have no capitals or extra
  spaces. Calm and ordinary headings may be mixed.
- A name isn't empty, has no colon, and may repeat. It's printed as it was written.
- A speed's numbers have one to nine digits, perhaps after `-` or `−`. The marks print minus as `-`.
- Blank lines, Windows line ends, a leading byte order mark, and spaces and tabs around a heading,
  name, bracket or speed's number are ignored. Blank lines count in line numbers.

### The marks
- Headings and logs are printed in the file's order. An empty file prints nothing.
- A log is sailed until it's at rest on the dock, breaks a rule or runs out. Later speeds aren't
  sailed, but they still have to be written as speeds. Steering is checked before land.
- Each legal turn that wasn't best has a note, in turn order. No note follows the turn that left no
  way to dock, though the log is sailed on for its verdict.
- If the boat hasn't docked but still could, a last note gives its turns to go. For a log that broke
  a rule, they're from that turn, taken again.
- Best speeds are sorted by first number, then second, lowest first.
- Marking 300 logs on one maze takes little longer than one, even if its heading is repeated.
