#!/bin/sh
# Plays the built program, $PROGRAM. It runs in an empty folder.
set -e

"$PROGRAM" > out <<'END'
a b c c b a
next
a b a c c a b a
END
test "$(grep -c 'Great Sage' out)" = 2

# A line of a million moves is counted exactly, and can be taken back and redone.
awk 'BEGIN { for (i = 0; i < 1000000; i++) printf "a "; print "" }' > fidgets
{ cat fidgets; echo 'a b c c b a'; } | "$PROGRAM" > out
grep -q 'Moves: 1000006, but it can be done in 6' out
{ cat fidgets; echo 'undo 1000000'; echo 'a b c c b a'; } | "$PROGRAM" > out
grep -q 'Great Sage' out
{ cat fidgets; printf 'a b c c b a\nundo 2000000\nredo 2000000\n'; } | "$PROGRAM" > out
grep -qx 'You redo 1,000,006 moves.' out
test "$(grep -c 'Moves: 1000006, but it can be done in 6' out)" = 2

# Input that can't be read is an error, and not just the end of the game.
status=0
"$PROGRAM" < . > out 2> errors || status=$?
test "$status" = 1
grep -q 'standard input' errors
