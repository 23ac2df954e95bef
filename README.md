# A Maze With Momentum

`sea-maze` makes pencil puzzles for students who are meeting vectors. A boat on squared paper keeps
its speed from turn to turn: each move repeats the one before, changed by at most one square each
way, and marked currents add a push. It has to miss the islands, and slow down in time to stop on
the dock. In every maze, the longer way around the lighthouse is the quicker one.

The puzzle is one SVG page, for A4 or US Letter, with the chart, the rules, the fewest turns and a
log to fill in. The key plots every move as an arrow and lists the speeds. It also shows the best
that can be done the short way.

## Making a maze and its key

Build the program in this folder, and ask it for a maze:

    stet build -o sea-maze
    ./sea-maze --size small --seed 58 --save mazes

It saves the puzzle and its key, and lists them:

    mazes/small-58.svg
    mazes/small-58-key.svg

Open them in a browser to print them. Both are named `small sea, seed 58`, and that size and seed
will always make the same maze. Leave out `--seed` to get a new one. Without `--save`, the program
writes the puzzle to its standard output, or the key if you add `--key`.

| `--size` | Squares | Turns |
|-|-|-|
| `small` | 22 × 18 | 10 to 16 |
| `medium`, the default | 29 × 24 | 15 to 22 |
| `large` | 37 × 30 | 20 to 28 |

A small or medium maze usually takes less than a second to make, and a large one takes a few seconds.
Some seeds take much longer. Large seed 600379 takes about 20 seconds.

The exit code is 2 for a wrong option, which includes any that's given twice. It's 1 if a sheet or
its file's name can't be written, or if a seed has no calm maze.

## Calm water, for a first lesson

`--calm` takes a maze's currents away, and leaves its land, lighthouse, boat and dock where they
are. So a class can sail a sea without its currents one day, and with them the next:

    ./sea-maze --size small --seed 58 --calm --save lesson   # small-calm-58.svg, and its key
    ./sea-maze --size small --seed 58 --save lesson          # small-58.svg, and its key

Calm sheets don't show or mention currents, and are named like `small calm sea, seed 58`. Their turns
and courses are those for calm water, so the turns may be more or fewer, even outside the table above.

Now and then the short way's quickest course swings so wide that it's no shorter than the answer.
The key then gives the shortest line over water on each side too, to show which way is the longer.

About one seed in six has no calm maze, because its longer way is only the quicker one with the
currents. `--calm` then says so, and makes nothing. Without `--seed` it always picks a seed that
works, so it's easiest to make the calm sheet first, and use its seed for the next lesson.

## Marking a class

Many courses tie, so a right answer seldom matches the key. Type the logs into a UTF-8 file, under
a heading that's worded as on the sheet. A log is a name, a colon and each turn's speed. A file can
have any number of headings. Under one like `small calm sea, seed 58`, logs are marked in calm water.

    small sea, seed 9
    Ann: (0, 0) (-1, -1) (-2, -1) (-3, -2) (-4, -1) (-2, -1) (-1, -2) (0, -2) (1, -3) (2, -2) (2, -1) (1, 0) (0, 0)
    Ben: (-1, -1) (-2, -1) (-3, -2) (-4, -1) (-5, -1)
    Cy: (-1, -1) (-2, -1) (-3, -2) (-4, -1) (-4, -1) (-3, -1)
    Di:

If that file is class.txt, then `./sea-maze --mark class.txt` sails each log, and says how it ended
and which turns lost time:

    small sea, seed 9: 12 turns
    Ann: docked in 13 turns, the long way
      turn 1 cost 1; best: (-1, -1)
    Ben: turn 5 steers by (-2, 0) in current (1, 0)
      8 to go from turn 5; best: (-2, -1)
    Cy: turn 6 touches land between (5, 11) and (2, 10)
      turn 5 left no way to dock; best: (-2, -1)
    Di: unfinished at (19, 17)
      12 to go from turn 1; best: (-1, -1)

A docked log is `the long way` if it winds around the lighthouse just as the key's red course does,
and `the short way` if it winds as the dashed one does. Any other is `with an extra lap`, however
many it made, in either direction. Going part or all of the way around and back again is no lap.

A boat's turns to go are the fewest in which it could still dock, by either side. A turn's best
speeds are all the legal ones that lower that by one, and its cost is the turns that it lost.

A name can't look like a heading. If it has the letters `seed`, in any mix of capitals, with a digit
from 0 to 9 anywhere after them, it makes a bad line, whether or not speeds follow. So
`Small calm sea, seed 58:` is a bad line, and `Tom Seed` and `7B Tom Seed` are names. This doesn't
catch every slip. `small sea, sead 58:` is still taken for a student, and the logs below it are
marked on the maze before.

The exit code is 0 however the students did. It's 1 if the file can't be read, if the marks can't be
written, or if the file has bad lines. Then each bad line is named, and nothing is marked. A calm
heading whose seed has no calm maze is a bad line too, and is named once the others are mended. Each
maze is made once, which takes most of the time.

## What's proved

The program is written in Stet, whose prover has checked these promises for every maze, calm or not:
- Both courses on the key keep the rules. They start at rest, steer by at most one square each way,
  stay on the chart, never touch land, not even at a corner, and finish at rest on the dock.
  Their positions and speeds are whole numbers.
- The number of turns is the true minimum, with the currents included.
- The longer way around is the quicker one. Measured along the shortest line between points of the
  grid, the red course's side of the lighthouse is at least 15% longer. Every course on the other
  side takes more turns, and none of them beats the dashed one.
- The number of turns that's chosen for the blank log is enough for either course.
- The shapes that the land is drawn from are exactly what a boat can hit, and the numbers for the
  key's table add up.

With currents, the red course is itself at least 15% longer than the dashed one, and at least two
turns quicker. Its turns are in its size's range, and a current pushes it at least once. The
lighthouse stands inland, and the boat and the dock are beside a shore, and not on or next to a
current.

A calm maze has the same land, lighthouse, boat and dock as the ordinary one, and no current. Its red
course takes the same side. A seed that you give is never swapped for another.

These are proved for every log that's marked:
- It's called docked exactly when it follows the rules to rest on the dock, and it's never blamed for
  a rule that it kept.
- A docked log is called the long way or the short way exactly when it winds around the lighthouse as
  that course does.
- Following the best speeds docks in exactly the turns to go. Nothing docks sooner, no best speed is
  left out, and a boat that's told it has no way to dock has none.
- Each legal turn that lost time has a note with the right cost, until there's no way to dock. A
  docked log's costs add up to its turns beyond the minimum.

It's also proved that `--save` lists nothing until it has finished saving, so a closed pipe can't
leave a puzzle without its key.

## What's only tested

The proofs are about making a maze and sailing a log on it. They don't show that the program always
finishes, or that it can't crash. The work around them is tested on samples:
- The sheets show the maze that was proved. Scripts read it back from the SVG, solve it again by their
  own means, and check the drawing, the logs and the figures in the text.
- A sheet fits on one page of A4 or US Letter. How it looks is left to the eye.
- A seed leads to a maze, and keeps its maze and its sheets as the program changes.
- `--calm` and `--mark` refuse only the seeds that have no calm maze.
- A sea has no lakes, and no current pushes straight onto land.
- The shortest lines are sought in enough directions, and the red course's side is also the longer
  for a string that's pulled tight around the land.
- A class's file is read correctly, each log gets its heading's maze, and the marks are worded and
  ordered correctly. A script marks made-up classes from the sheets alone, and compares every line.
- The options, the exit codes and the saving of files work as this page says.

To check it all, run `stet prove --thorough` and then `stet test --thorough --scripts`. NOTES.md has
the finer rules.
