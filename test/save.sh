#!/bin/sh
# Tries --save on a real disk with the built program, $PROGRAM. It runs in an empty folder.
set -e
. "$(dirname "$0")/helpers.sh"

# Passes if a game on the first argument is refused, with the second in its message.
is_refused() {
  status=0
  "$PROGRAM" --save "$1" < /dev/null > out 2> errors || status=$?
  test "$status" = 1
  test ! -s out
  grep -q "$2" errors
}

# A file outside the working folder is in use under any name, until its game is killed.
mkdir here saves
cd here
ln -s ../saves/game.txt link.txt
start link.txt
type_line 'a b'
wait_for 'Moves: 2'
is_refused link.txt 'in use'
is_refused ../saves/./game.txt 'in use'
kill -9 "$game"
ends_with 137
echo moves | "$PROGRAM" --save "$PWD/../saves/game.txt" > out
grep -qx 'This climb: a b' out
test -L link.txt

# A missing folder isn't made, and a pipe isn't waited for.
is_refused nowhere/game.txt nowhere/game.txt
test ! -e nowhere
is_refused keys keys

# A win of a million moves comes back whole, and can be taken back.
awk 'BEGIN { for (i = 0; i < 1000000; i++) printf "a "; print "a b c c b a" }' > fidgets
"$PROGRAM" --save long.txt < fidgets > out
printf 'moves\nundo 1000005\n' | "$PROGRAM" --save long.txt > out
sed -n 's/^Best climb: //p' out | cmp - fidgets
grep -qx 'climb 1 a' long.txt

# In the next sitting, all of it can be redone.
printf 'redo 1000005\nmoves\n' | "$PROGRAM" --save long.txt > out
sed -n 's/^This climb: //p' out | cmp - fidgets
