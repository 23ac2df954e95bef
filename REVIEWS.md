# Reviews

## 2027-01-09, at 965ed39

**No bug found.** Four things that could hurt a user are listed below, for the owner to decide.

### What I tried
- 400 random seeds of all sizes, ordinary and calm, through the checks in test/sail_the_sheets.py
  and test/sail_in_calm_water.py, which solve each maze again from its sheets.
- 16,850 ordinary keys and 11,527 calm seeds through a checker of my own. None panicked, and no
  turn's number hid an arrowhead. On every ordinary key, the answer's side was the longer one for a
  tight string. The slowest took 11 s. No calm maze took over 28 turns, so I never saw a log widen.
- 7,800 made-up logs on 39 mazes, calm and ordinary mixed, against test/mark_a_class.py's teacher.
- 39 odd class files: near-miss headings, brackets, signs, line ends and names. Also 200,000 logs, a
  log of 500,000 turns and 300,000 bad lines, each in under a second. I read through a link, a pipe
  and a slow pipe, and piped the marks back in.
- `--save` with odd paths, links, a file or folder in the way, a write cut short, a closed pipe and
  twelve runs at once. No sheet was lost or left half written.
- I looked at five sheets in Chromium, including the one with the longest name.

### For the owner to decide
These all follow NOTES.md or a ticket, so I don't count them as bugs. The worst is first.

1. **A mistyped heading that ends in a colon is read as a student,** so the logs below it are marked
   on the maze before. Here Ben's log is a perfect one for the calm maze:

       small sea, seed 58
       Ann: (1, 1)
       Small calm sea, seed 58:
       Ben: (1, 1) (2, 2) (2, 3) (1, 4) (0, 3) (-1, 2) (-2, 1) (-3, 0) (-4, -1) (-3, -2) (-2, -1) (-1, 0) (0, 0)

   It exits with 0, and says `Ben: turn 6 steers by (-2, 0) in current (1, -1)`. The only hint is
   `Small calm sea, seed 58: unfinished at (11, 1)`. With the capital alone, or the colon alone, it's
   a bad line. Should a name that's nearly a heading be one too?
2. **One seed in six has no calm maze** (1,866 of 11,527), which is NOTES.md's open question.
   `--calm --size small --seed 9` exits with 1. A teacher who has already printed the ordinary sheet
   gets no warning from it, and `small sea, seed 9` is the README's own example.
3. **A calm key's "long way" can be the shorter of its two courses** (43 of 9,661).
   `--calm --size small --seed 105929 --key` says "The long way around takes 12 turns. The short way
   takes 13 at best", and then gives the long way as 26.6 squares and the short way as 29.8. The
   short channel isn't drawn, so the key seems to contradict its lesson. Should these seeds be
   refused, or the key explain?
4. **A lap of the lighthouse swaps a log's side.** On `small sea, seed 9`, this log takes the long
   way, overshoots, and goes all the way around again. It's told `docked in 31 turns, the short way`.
   Few students will do that, since the blank log has 30 turns.

       Lap: (-1, -1) (-2, -2) (-3, -1) (-4, -1) (-2, -1) (-1, -2) (0, -3) (1, -2) (2, -2) (2, -1) (3, 0) (3, 1) (2, 1) (1, 1) (0, 1) (0, 1) (0, 1) (0, 2) (-1, 2) (-2, 1) (-3, 0) (-4, 0) (-2, 0) (-1, -1) (-1, -2) (0, -3) (1, -2) (2, -2) (2, -1) (1, 0) (0, 0)
