#!/bin/sh
# Runs the built program, $PROGRAM, on the larger example.
set -eu
example="$(dirname "$0")/../examples/kingston.txt"

"$PROGRAM" "$example" > first
"$PROGRAM" "$example" > second
cmp first second
grep -q ' fetched ' first
grep -q 'shuttle .* SAFE TO FREE' first

"$PROGRAM" "$example" --seed 2 > shown
grep -q ' drop refused ' shown
grep -q 'shuttle .* SAFE TO FREE' shown

code=0
"$PROGRAM" "$example" --loss 100 > cut-off || code=$?
[ "$code" = 1 ]
[ "$(grep -c ' dropped ' cut-off)" = 0 ]

code=0
"$PROGRAM" "$example" > /dev/full 2> complaint || code=$?
[ "$code" = 3 ]
grep -q 'the report is incomplete' complaint
