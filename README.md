# A Maze With Momentum

`sea-maze` makes pencil puzzles for students who are meeting vectors. A boat on squared paper keeps
its speed from turn to turn: each move repeats the one before, changed by at most one square each
way, and marked currents add a push. It has to miss the islands, and slow down in time to stop on
the dock. In every maze, the longer way around the lighthouse is the quicker one.

The puzzle is one SVG page, for A4 or US Letter, with the chart, the rules, the fewest turns and a
log to fill in. The key plots every move as an arrow and lists the speeds. It also shows the best
that can be done the short way.

## Running it

    stet build -o sea-maze

    ./sea-maze --save mazes                    # a new maze and its key, in the folder mazes
    ./sea-maze --seed 7 > maze.svg             # the puzzle for a seed
    ./sea-maze --seed 7 --key > key.svg        # its key
    ./sea-maze --size small --save mazes
    ./sea-maze --calm --save mazes             # a new maze with no currents, for a first lesson
    ./sea-maze --mark class.txt                # mark a class's logs

| `--size` | Squares | Turns |
|-|-|-|
| `small` | 22 × 18 | 10 to 16 |
| `medium`, the default | 29 × 24 | 15 to 22 |
| `large` | 37 × 30 | 20 to 28 |

Each sheet shows its size and seed, which make the same maze again. A large maze takes about a
second, or now and then ten, and the others much less. The exit code is 2 for a wrong option, which
includes any that's given twice. It's 1 if a sheet or its name can't be written, or if a seed has no
calm maze.

## Calm water, for a first lesson

`--calm` takes a maze's currents away, and leaves its land, lighthouse, boat and dock where they
are. So a class can sail a sea without its currents one day, and with them the next:

    ./sea-maze --size small --seed 58 --calm --save lesson   # small-calm-58.svg, and its key
    ./sea-maze --size small --seed 58 --save lesson          # small-58.svg, and its key

Calm sheets don't show or mention currents, and are named like `small calm sea, seed 58`. Their turns
and courses are those for calm water, so the turns may be more or fewer, even outside the table above.

Now and then the short way's quickest course swings so wide that it's no shorter than the answer.
The key then gives the shortest line over water on each side too, to show which way is the longer.

About one seed in six has no calm maze, because its longer way is only the quicker one with the
currents. `--calm` then says so, and makes nothing. Without `--seed` it always picks a seed that
works, so it's easiest to make the calm sheet first, and use its seed for the next lesson.

## Marking a class

Many courses tie, so a right answer seldom matches the key. Type the logs into a UTF-8 file, under
a heading that's worded as on the sheet. A log is a name, a colon and each turn's speed. A file can
have any number of headings. Under one like `small calm sea, seed 58`, logs are marked in calm water.

    small sea, seed 9
    Ann: (0, 0) (-1, -1) (-2, -1) (-3, -2) (-4, -1) (-2, -1) (-1, -2) (0, -2) (1, -3) (2, -2) (2, -1) (1, 0) (0, 0)
    Ben: (-1, -1) (-2, -1) (-3, -2) (-4, -1) (-5, -1)
    Cy: (-1, -1) (-2, -1) (-3, -2) (-4, -1) (-4, -1) (-3, -1)
    Di:

`--mark` sails each log, and says how it ended and which turns lost time:

    small sea, seed 9: 12 turns
    Ann: docked in 13 turns, the long way
      turn 1 cost 1; best: (-1, -1)
    Ben: turn 5 steers by (-2, 0) in current (1, 0)
      8 to go from turn 5; best: (-2, -1)
    Cy: turn 6 touches land between (5, 11) and (2, 10)
      turn 5 left no way to dock; best: (-2, -1)
    Di: unfinished at (19, 17)
      12 to go from turn 1; best: (-1, -1)

A docked log is `the long way` if it winds around the lighthouse just as the key's red course does,
and `the short way` if it winds as the dashed one does. Any other is `with an extra lap`, however
many it made, in either direction. Going part or all of the way around and back again is no lap.

A boat's turns to go are the fewest in which it could still dock, by either side. A turn's best
speeds are all the legal ones that lower that by one, and its cost is the turns that it lost.

A name can't look like a heading. If it has the letters `seed`, in any mix of capitals, with a digit
from 0 to 9 anywhere after them, it makes a bad line, whether or not speeds follow. So
`Small calm sea, seed 58:` is a bad line, and `Tom Seed` and `7B Tom Seed` are names. This doesn't
catch every slip. `small sea, sead 58:` is still taken for a student, and the logs below it are
marked on the maze before.

The exit code is 0 however the students did. It's 1 if the file can't be read, if the marks can't be
written, or if the file has bad lines. Then each bad line is named, and nothing is marked. A calm
heading whose seed has no calm maze is a bad line too, and is named once the others are mended. Each
maze is made once, which takes most of the time.

## What's proved

The proofs are about making a maze and sailing a log on it. The work around that is only tested:
reading the options and the class's file, passing on the right maze, drawing the sheets and wording
the marks. Nor is it proved that the program always finishes, or that it can't crash.

The *answer* is the key's red course, and the *short way* is its dashed one. A course's *side* is
whether it passes due north of the lighthouse an odd or an even number of times. Its *winding* is how
often it passes there going east, less how often going west. A side's *channel* is its shortest line
over water from the boat to the dock. That line runs between points of the grid, in legs of up to
three squares each way. Lengths are added up with each move or leg rounded down to a thousandth of a
square.

For every maze, calm or not:
- No move of either course touches land anywhere along its length, not even at a corner. No legal
  move ends off the chart.
- Each move is the one before, plus the current, changed by at most one square each way. The boat
  starts at rest, and finishes at rest on the dock. Positions and speeds are whole numbers.
- The number of turns is the true minimum, with the currents included: the answer takes that many,
  and no legal course at any speed takes fewer.
- Every course on the other side from the answer takes more turns, and the short way is the quickest
  of them.
- The answer's channel is at least 15% longer than the other side's. The two lengths that are
  measured for the key's extra note are those channels'.
- The number of turns that's chosen for the blank log is enough for the best course on either side.
- The shapes that the land is drawn from are exactly what a boat can hit, and the numbers for the
  key's table add up turn by turn.

For every maze with currents:
- The answer is at least 15% longer than the short way, and at least two turns quicker.
- Its number of turns is in its size's range, and a current pushes it at least once.
- The sea has its size's squares, and the lighthouse stands inland.
- Each current pushes one square across, up or down, or both.
- The start and the dock are beside a shore, and not on or next to a current.

For calm water:
- A calm maze has the same land, lighthouse, boat and dock as the ordinary one of its size and seed,
  and no current.
- Its answer takes the same side as the ordinary one's. But it may save only one turn, and now and
  then it's shorter than the short way, which can swing wide of its channel.
- Taking the currents away gives a maze whenever both sides can still be sailed and the longer one
  is still quicker. That `--calm` and `--mark` refuse no such seed is only tested.
- A seed that you give is never swapped for another, and a sheet is never refused for having no maze
  unless you give both `--calm` and `--seed`.

For every log that's marked, in calm water or not:
- It's called docked exactly when its speeds follow the rules to rest on the dock, and it stops at
  the first turn that does.
- A docked log is called the long way exactly when it has the answer's winding, and the short way
  exactly when it has the short way's. None that's called the short way is quicker than the key's.
- A turn that's blamed for its steering or for touching land did break that rule, and steering comes
  first. A log is only unfinished if all of its speeds were legal.
- Following any best speeds docks in exactly the turns to go, and there's always one to follow until
  then. Nothing docks sooner, and no best speed is left out. A boat that's told it has no way to
  dock has none.
- Each legal turn that wasn't best has a note with the right cost and best speeds, until there's no
  way to dock. If the boat hasn't docked but still could, a last note gives its turns to go and best
  speeds. There are no other notes, and they're in turn order.
- No cost is negative, and a docked log's costs add up to its turns beyond the printed minimum.

`--save` lists nothing until it has finished saving, so a closed pipe can't leave a puzzle without
its key.

## What's only tested

- That the sheets show what was proved. test/sail_the_sheets.py works out where each mark is on the
  page, and solves 15 mazes again by its own means. It checks the land, the shoreline, the currents,
  the grid and its numbers, each arrow and its head, the turns' numbers, the log, the figures in the
  text and the two examples, and that no turn's number hides an arrowhead. It doesn't render the
  page or know how wide a sentence is, so how the sheets look is left to the eye. The printed rules
  are only compared with their expected wording.
- That calm sheets show what was proved, and don't mention currents. test/sail_in_calm_water.py rubs
  the currents off ten ordinary keys and solves what's left. Then it expects a refusal, or the same
  chart and all of the checks above. Two of those keys have the note on the channels.
- That the blank log widens for a short way of more than 30 turns, on large seed 600371.
- That the logs widen for a calm answer of more than 28 turns. No such seed is known, so only the
  blank log is tried, by itself.
- That a sheet fits one page of A4 or US Letter. If Chromium is installed, test/print.sh prints
  both sheets on US Letter too, and a key that has the note on the channels.
- That the answer's side is also the longer one for a string that's pulled tight around the land.
- That the list of legs is complete, that a sea has no lakes, and that no current pushes straight
  onto land.
- That a seed leads to a maze at all. The program grows new seas until one has a good course.
- That a seed keeps its maze and its sheets as the program changes, for one seed of each size
  and one calm one.
- Reading a class's file, refusing a name that looks like a heading, giving each log its heading's
  maze, the order of the logs and of the best speeds, and the wording of the marks.
  test/mark_a_class.py marks 3,080 made-up logs on five ordinary mazes and two calm ones from the
  sheets alone, and compares every line. Some circle the lighthouse, and it counts their laps by
  angles. It also times 300 logs against one.
- That the table above has the program's sizes and ranges.
- The command line, including that no option can be given twice, and the rest of saving.

To run it all, use `stet prove --thorough` and `stet test --thorough --scripts`.
