#!/bin/sh
# Changes a save from outside while the built program, $PROGRAM, has it on a real disk. It runs in
# an empty folder.
set -e

# Starts a game on the given file, and waits for its opening screen.
start() {
  rm -f keys
  mkfifo keys
  : > out
  "$PROGRAM" --save "$1" < keys > out 2> errors &
  game=$!
  exec 3> keys
  for _ in $(seq 300); do
    if grep -q '== Cliff' out; then return; fi
    sleep 0.1
  done
  return 1
}

# Types the first argument as the last line, and passes if the exit code is the second.
finish() {
  echo "$1" >&3
  exec 3>&-
  status=0
  wait "$game" || status=$?
  test "$status" = "$2"
}

mkdir ann bob
echo 'a b c c b a' | "$PROGRAM" --save bob/game.txt > out
cp bob/game.txt bobs

# Switched links, and a folder that's moved, don't take a game away from its file.
ln -s ann player
ln -s player/game.txt game.txt
start game.txt
ln -sfn bob player
ln -sf bob/game.txt game.txt
mv ann anne
finish a 0
grep -qx 'climb 1 a' anne/game.txt
cmp bob/game.txt bobs

# An edit stops a change but not quit, and stays.
start anne/game.txt
echo 'best 2 a b a c c a b a' >> anne/game.txt
cp anne/game.txt edited
finish b 1
grep -qx 'last-hairs: anne/game.txt: changed outside this game' errors
cmp anne/game.txt edited
start anne/game.txt
: > anne/game.txt
finish quit 0
test ! -s anne/game.txt

# A deleted file comes back, so long as it has a folder.
start bob/game.txt
rm -r bob
mkdir bob
finish quit 0
cmp bob/game.txt bobs
start bob/game.txt
rm -r bob
finish quit 1
grep -q bob/game.txt errors
