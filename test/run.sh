#!/bin/sh
# Tests the output and exit codes of the built program, $PROGRAM. It runs in an empty folder.
set -eu

# The seed that's printed on a fresh maze makes that maze again.
"$PROGRAM" --size small > fresh.svg
seed=$(sed -n 's/.*<title>.*seed \([0-9]*\)<.*/\1/p' fresh.svg)
"$PROGRAM" --size small --seed "$seed" | cmp - fresh.svg

code=0
"$PROGRAM" --size huge > out 2> err || code=$?
[ "$code" = 2 ]
[ ! -s out ]
grep -q 'small, medium, large' err

"$PROGRAM" --size small --seed "$seed" --save class/week-1
cmp fresh.svg "class/week-1/small-$seed.svg"
"$PROGRAM" --size small --seed "$seed" --key | cmp - "class/week-1/small-$seed-key.svg"
