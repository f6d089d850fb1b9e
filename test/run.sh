#!/bin/sh
# Plays the built program, $PROGRAM. It runs in an empty folder.
set -e

"$PROGRAM" > out <<'END'
a b c c b a
next
a b a c c a b a
END
test "$(grep -c 'Great Sage' out)" = 2
