# Notes

## Open questions
None.

## Rules that always hold
1. My hairs in hand plus my doubles on ledges always equal the number that I started with.
2. No double appears or leaves unless all of its helpers are in place, even when I undo or redo.
3. My allowance comes from a complete solution: it's enough to pick the peach and clean up. It's
   the fewest hairs that will do, or on a roomy cliff at most one more.
4. I win when I have the peach and every hair, and not before.
5. A move that the rules allow is never refused. A refused move costs me nothing, and the reason
   that I'm given is true.
6. I can't get stuck, and a hint leads to a win.
7. The rating is fair: I only lose a star if a better climb really exists, and what I'm told can
   be done is the best that can.
8. I play on the cliff that's drawn, and a line plays just the moves that I typed.
9. Every win counts toward that cliff's best rating, which never gets worse.
10. Nothing that I do on one cliff changes another's climb, undone moves or best.
11. Taking back a move restores my move count, my most hairs out and the peach. A redone move counts
    toward those and my stars just as a typed one does, so if I redo as many as I took back, my
    climb is exactly as it was.
12. If I stop and come back with the same file, every answer is what it would have been had I
    stayed. If a game ends with exit code 0, and nobody else has edited its file, that holds even
    after a power cut.
13. No file, however it's edited, gives me a position or a star that legal moves on that cliff
    didn't earn.
14. A game writes to no save but the one that it opened. Outside the very instant of a save, it
    never writes over an edit made there since it last read or wrote it.

## Other rules
### Playing
- Five cliffs allow just the fewest hairs, and the other five have one to spare.
- A line of moves stops at the first refusal or at a win. The earlier moves stand, and the rest are
  listed as not played. A cliff that's won takes no more moves until the player undoes or restarts.
- If a move lacks both a helper and a hair, the refusal names the helper.
- A line that isn't understood plays nothing. That includes a command with a word too many,
  `undo 0`, `redo 0` and a number beyond 64 bits.
- `undo N` and `redo N` take as many moves as there are, up to N, and say how many. `redo` then
  shows the board or the verdict without announcing the peach, and with nothing to redo says only
  that, even on a cliff that's won. A cliff's undone moves add up, aren't in `moves` or `cliffs`,
  and are only dropped by `restart` or by a typed move there, even the same one.
- A hint aims for the fewest hairs, unless the player has already had more than that out at once.
- In `cliffs`, an unfinished climb that has moves is marked, as in ` - climbing, 3 moves`.
- A cliff's best rating has the most stars, then the fewest hairs, then the fewest moves. Of equally
  good wins, the earlier stays.

### Reading a save
- After `last-hairs 1` and `cliff N`, each cliff's `best`, `climb` and `redo` are written if they
  have moves. They're read in any order, and a `climb` or a `redo` may have no moves. Blank lines
  and extra spaces are ignored, but capital letters aren't understood.
- A `climb` that wins counts as a later win than the `best`. A `redo` lists its moves in the order
  that they'd be redone, from the start if its cliff has no `climb`, and they earn no star until
  then.
- A line is bad if it isn't of those forms, names no real cliff, repeats a `best`, a `climb` or a
  `redo`, has a move that the game wouldn't play, or is a `best` that doesn't win. The error gives
  the first bad line and the reason. If the `cliff N` line is missing at the end, the bad line is
  the one after the last. If a `climb` is bad, the moves of its `redo` aren't judged.

### Keeping a save
- A file that's missing, empty or only blank lines begins a new game, and is written at once. Any
  other is only written before an answer that changes something, and a crash leaves it whole.
- A file that's refused, in use, edited, unreadable or unwritable ends the game with exit code 1,
  and the error names it as it was typed. A command that wasn't saved isn't answered. Missing
  folders aren't made.
- A game keeps to the file that it opened, even if a link is switched or its folder is moved.
- An edit is any change to the bytes that the game last read or wrote, or a link in the file's
  place. It doesn't stop a command that changes nothing, such as `quit`.
- A deletion isn't an edit, and the file is written again before `quit` is answered. That save, like
  any other, fails if a folder or a pipe is in the file's place. It also fails if the file's folder
  was deleted, unless that has been made again and the path still leads there.
- A second game is refused at once as `in use`, even through a symbolic link. If FILE.lock is
  deleted during a game, a second can start, and whichever saves first has edited the other's file.
  Their saves take turns by a lock on the folder, and go ahead without it once the wait is over.
