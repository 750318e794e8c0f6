#!/bin/sh
set -e
# Tries the built program, $PROGRAM, on runs that are too long for the other tests.

"$PROGRAM" --frames 20000 > first
grep -qxF 'Complete pictures: 20000 (frames 0-19999)' first
[ "$(grep -c ' complete, stored by ' first)" = 20000 ]

# A run depends on its options and on nothing else.
"$PROGRAM" --frames 20000 > second
cmp first second
