#!/bin/sh
# Tests the output and exit codes of the built program, $PROGRAM. It runs in an empty folder.
set -eu

# The seed that's printed on a fresh maze makes that maze again.
"$PROGRAM" --size small > fresh.svg
seed=$(sed -n 's/.*<title>.*seed \([0-9]*\)<.*/\1/p' fresh.svg)
"$PROGRAM" --size small --seed "$seed" | cmp - fresh.svg

code=0
"$PROGRAM" --size huge > out 2> err || code=$?
[ "$code" = 2 ]
[ ! -s out ]
grep -q 'small, medium, large' err

"$PROGRAM" --size small --seed "$seed" --save class/week-1
cmp fresh.svg "class/week-1/small-$seed.svg"
"$PROGRAM" --size small --seed "$seed" --key | cmp - "class/week-1/small-$seed-key.svg"

# The names that are printed are the files' own, even if they aren't UTF-8.
folder=$(printf 'g\351o')
if mkdir "$folder" 2> /dev/null; then  # Some file systems have no such names.
  "$PROGRAM" --size small --seed 3 --save "$folder" > names
  printf '%s\n' "$folder/small-3.svg" "$folder/small-3-key.svg" | cmp - names
  [ -s "$folder/small-3-key.svg" ]
fi

# A fresh seed is below a million, and isn't always the same one.
for _ in 1 2 3 4; do "$PROGRAM" --size small --save fresh; done > names
[ "$(grep -Ecx 'fresh/small-[0-9]{1,6}(-key)?\.svg' names)" = 8 ]
[ "$(sort -u names | wc -l)" -gt 2 ]

# The seed on a fresh calm maze makes it again too.
"$PROGRAM" --calm --size small > calm.svg
calm_seed=$(sed -n 's/.*<title>.*small calm sea, seed \([0-9]*\)<.*/\1/p' calm.svg)
"$PROGRAM" --calm --size small --seed "$calm_seed" | cmp - calm.svg

# A seed with no calm maze leaves nothing behind, not even the folder.
code=0
"$PROGRAM" --calm --size small --seed 9 --save refused 2> err || code=$?
[ "$code" = 1 ]
[ ! -e refused ]

# The default size is medium.
"$PROGRAM" --seed 3 > default.svg
"$PROGRAM" --seed 3 --size medium | cmp - default.svg

# A sheet that can't be printed is a failure.
if [ -w /dev/full ]; then
  code=0
  "$PROGRAM" --size small --seed 3 > /dev/full 2> err || code=$?
  [ "$code" = 1 ]
  [ -s err ]

  # So is a list of names, though the sheets are saved.
  code=0
  "$PROGRAM" --size small --seed 3 --save unlisted > /dev/full 2> err || code=$?
  [ "$code" = 1 ]
  [ -s err ]
  [ -s unlisted/small-3.svg ]
  [ -s unlisted/small-3-key.svg ]
fi
