#!/bin/sh
# Changes a save from outside while the built program, $PROGRAM, has it on a real disk. It runs in
# an empty folder.
set -e
. "$(dirname "$0")/helpers.sh"

mkdir ann bob
echo 'a b c c b a' | "$PROGRAM" --save bob/game.txt > out
cp bob/game.txt bobs

# Switched links, and a folder that's moved, don't take a game away from its file.
ln -s ann player
ln -s player/game.txt game.txt
start game.txt
ln -sfn bob player
ln -sf bob/game.txt game.txt
mv ann anne
type_line a
ends_with 0
grep -qx 'climb 1 a' anne/game.txt
cmp bob/game.txt bobs

# An edit stops a change but not quit, and stays.
start anne/game.txt
echo 'best 2 a b a c c a b a' >> anne/game.txt
cp anne/game.txt edited
type_line b
ends_with 1
grep -qx 'last-hairs: anne/game.txt: changed outside this game' complaints
cmp anne/game.txt edited
start anne/game.txt
: > anne/game.txt
type_line quit
ends_with 0
test ! -s anne/game.txt

# A deleted file comes back, so long as it has a folder.
start bob/game.txt
rm -r bob
mkdir bob
type_line quit
ends_with 0
cmp bob/game.txt bobs
start bob/game.txt
rm -r bob
type_line quit
ends_with 1
grep -q bob/game.txt complaints
