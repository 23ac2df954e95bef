# Reviews

## 2027-01-09, at 965ed39

**No bug found.** Four things that could hurt a user are listed below, for the owner to decide.

### What I tried
- 400 random seeds of all sizes, ordinary and calm, through the checks in test/sail_the_sheets.py
  and test/sail_in_calm_water.py, which solve each maze again from its sheets.
- 16,850 ordinary keys and 11,527 calm seeds through a checker of my own. None panicked, and no
  turn's number hid an arrowhead. On every ordinary key, the answer's side was the longer one for a
  tight string. The slowest took 11 s. No calm maze took over 28 turns, so I never saw a log widen.
- 7,800 made-up logs on 39 mazes, calm and ordinary mixed, against test/mark_a_class.py's teacher.
- 39 odd class files: near-miss headings, brackets, signs, line ends and names. Also 200,000 logs, a
  log of 500,000 turns and 300,000 bad lines, each in under a second. I read through a link, a pipe
  and a slow pipe, and piped the marks back in.
- `--save` with odd paths, links, a file or folder in the way, a write cut short, a closed pipe and
  twelve runs at once. No sheet was lost or left half written.
- I looked at five sheets in Chromium, including the one with the longest name.

### For the owner to decide
These all follow NOTES.md or a ticket, so I don't count them as bugs. The worst is first.

1. **A mistyped heading that ends in a colon is read as a student,** so the logs below it are marked
   on the maze before. Here Ben's log is a perfect one for the calm maze:

       small sea, seed 58
       Ann: (1, 1)
       Small calm sea, seed 58:
       Ben: (1, 1) (2, 2) (2, 3) (1, 4) (0, 3) (-1, 2) (-2, 1) (-3, 0) (-4, -1) (-3, -2) (-2, -1) (-1, 0) (0, 0)

   It exits with 0, and says `Ben: turn 6 steers by (-2, 0) in current (1, -1)`. The only hint is
   `Small calm sea, seed 58: unfinished at (11, 1)`. With the capital alone, or the colon alone, it's
   a bad line. Should a name that's nearly a heading be one too?
2. **One seed in six has no calm maze** (1,866 of 11,527), which is NOTES.md's open question.
   `--calm --size small --seed 9` exits with 1. A teacher who has already printed the ordinary sheet
   gets no warning from it, and `small sea, seed 9` is the README's own example.
3. **A calm key's "long way" can be the shorter of its two courses** (43 of 9,661).
   `--calm --size small --seed 105929 --key` says "The long way around takes 12 turns. The short way
   takes 13 at best", and then gives the long way as 26.6 squares and the short way as 29.8. The
   short channel isn't drawn, so the key seems to contradict its lesson. Should these seeds be
   refused, or the key explain?
4. **A lap of the lighthouse swaps a log's side.** On `small sea, seed 9`, this log takes the long
   way, overshoots, and goes all the way around again. It's told `docked in 31 turns, the short way`.
   Few students will do that, since the blank log has 30 turns.

       Lap: (-1, -1) (-2, -2) (-3, -1) (-4, -1) (-2, -1) (-1, -2) (0, -3) (1, -2) (2, -2) (2, -1) (3, 0) (3, 1) (2, 1) (1, 1) (0, 1) (0, 1) (0, 1) (0, 2) (-1, 2) (-2, 1) (-3, 0) (-4, 0) (-2, 0) (-1, -1) (-1, -2) (0, -3) (1, -2) (2, -2) (2, -1) (1, 0) (0, 0)

## 2027-01-09, at e9143b6: a second look

**No bug found.** I looked where the review above didn't. Its four cases still wait for the owner,
and there are three smaller ones below.

### What I tried
- 69,151 keys (54,000 small, 12,500 medium, 600 large and 2,051 small calm), mostly for what's only
  tested. None had a lake, a current that pushes straight onto land, or another seed's shoreline.
  No turn's number was hidden under the boat or the anchor, overlapped another, or was plainly nearer
  another red move than its own. The two courses always differed by one lap of the lighthouse.
- A tight string on each of those. The answer's side was always the longer, by 6.9% at the least
  (medium, seed 700619). NOTES.md's small seed 7457, at 4.5%, is still the closest known.
- Seven sheets in Chromium, most picked as the oddest. One answer backs up and rests before it sets
  off (large, seed 600336). One boat is cut off from its dock, two squares away, by two shores that
  meet at a point (large, seed 600292). Both keep the rules.
- About 80 command lines: seeds spelled oddly or out of range, repeated options, missing values, `-`,
  and paths with dots, links and odd characters. 200 fresh calm mazes, 20 at a time, all differed.
- A closed output, a full non-blocking one, 50,000 bad lines to a stalled reader, signals during the
  search, one core and an empty environment.
- A class's file cut at every byte, replaced over and over during 100 runs, and with its marks
  appended to it. One with 300 different small mazes took 27 s and 14 MB.

The slowest maze was `--size large --seed 600379`, at 17 s, where README.md says "now and then ten".
I didn't see a log widen either.

### For the owner to decide
1. **`--mark` given twice marks only the last file, and doesn't say so.** `--mark a.txt --mark b.txt`
   prints b.txt's marks and exits with 0, though `--mark a.txt b.txt` is refused. It's usual for the
   last of a repeated option to win, but here a class goes unmarked. Should it be a wrong option?
2. **The short way may not fit in the blank log** (2 of 600 large mazes, and no smaller one). On
   `--size large --seed 600371` it takes 32 turns at best, and the log has 30. The sheet asks which
   way is quicker, and a student who tries the short one runs out of boxes, even with perfect play.
3. **A red arrow can hide a different dashed move** (3,574 of the 69,151 keys). NOTES.md only allows
   for the same move. On `--size small --seed 700011 --key`, the short way's move from (1, 10) to
   (1, 11) is under the answer's from (1, 9) to (1, 11). The key says 18 turns, but a reader can count
   only 17, even with the two that the courses share. The answer itself is all there.
