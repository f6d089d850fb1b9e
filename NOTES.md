# Notes

## Open questions
None.

## Rules that always hold
1. My hairs in hand plus my doubles on ledges always equal the number that I started with.
2. No double appears or leaves unless all of its helpers are in place, even when I undo or redo.
3. My allowance comes from a complete solution: it's enough to pick the peach and clean up. It's
   the fewest hairs that will do, or on a roomy cliff at most one more.
4. I win when I have the peach and every hair, and not before.
5. A move that the rules allow is never refused. A refused move costs me nothing, and the reason
   that I'm given is true.
6. I can't get stuck, and a hint leads to a win.
7. The rating is fair: I only lose a star if a better climb really exists, and what I'm told can
   be done is the best that can.
8. I play on the cliff that's drawn, and a line plays just the moves that I typed.
9. Every win counts toward that cliff's best rating, which never gets worse.
10. If I stop and come back with the same file, every answer is what it would have been had I
    stayed.
11. No file, however it's edited, gives me a position or a star that legal moves on that cliff
    didn't earn.
12. Nothing that I do on one cliff changes another's climb, undone moves or best.
13. If I take back some moves and then redo as many, my climb is exactly as it was.
14. A redone move counts toward my hairs, moves and stars just as a typed one does.
15. A game writes to no save but the one that it opened. Outside the very instant of a save, it
    never writes over an edit made there since it last read or wrote it.
16. If a game ends with exit code 0, and nobody else has edited its file, that file holds my climbs
    and stars as I left them, even after a power cut.

## Other rules
- Five cliffs allow just the fewest hairs, and the other five have one to spare.
- Moves are judged against the best climb with as many hairs as the player used.
- The peach is picked as soon as a double lands on the top ledge. That takes no extra move.
- A double stays where he is when his helpers leave. A ledge with no helpers is always open.
- If a move lacks both a helper and a hair, the refusal names the helper.
- A line of moves stops at the first refusal or at a win. The earlier moves stand, and the rest are
  listed as not played. A line that isn't understood plays nothing.
- A command with a word too many isn't understood, and nor is `undo 0`, `redo 0` or a number beyond
  64 bits.
- Once a cliff is won, it takes no more moves until the player undoes or restarts.
- Undo and hints are free. Undo also restores the move count, the most hairs out and the peach.
- `redo N` plays the last N moves that were taken back, the latest first, or all of them if there
  are fewer. It says how many, and shows the board or the verdict, but doesn't announce the peach.
  With nothing to redo, even on a cliff that's won, it says only that.
- A cliff's undone moves add up, and are only dropped by `restart` or by a move that's played by its
  letter there, even the same one. Until they're redone, they aren't in `moves` or `cliffs`.
- A hint aims for the fewest hairs, unless the player has already had more than that out at once.
- Each cliff keeps its climb, won or not, and it can be undone back to its first move. Only
  `restart` drops a climb, and only the current cliff's. Every cliff is open from the start.
- In `cliffs`, an unfinished climb that has moves is marked, as in ` - climbing, 3 moves`.
- A cliff's best rating has the most stars, then the fewest hairs, then the fewest moves. Of equally
  good wins, the earlier stays. `moves` lists the current climb and that win.
- A blank line shows the cliff again, and the end of input ends the game.
- Without `--save FILE`, no file is touched. With it, a missing or empty file begins a new game and
  is written at once. Any other is only written before an answer that changes something, and a crash
  leaves it whole. A file of only blank lines counts as empty.
- A file that's deleted during a game hasn't been edited. It's written again at the next change, or
  else before `quit` is answered or when the input ends. A folder or a pipe in its place makes that
  save fail.
- A save file begins with `last-hairs 1` and `cliff N`. Then come each cliff's `best`, `climb` and
  `redo`, if they have moves. Those are read in any order, and a `climb` that wins counts as a later
  win than the `best`. A `climb` or a `redo` with no moves is accepted. Blank lines and extra spaces
  are ignored, but capital letters aren't understood.
- A `redo` line has the undone moves in the order that they'd be redone, carrying on from that
  cliff's `climb`, if it has one. They earn no star until they're redone. An older copy of the game
  refuses a file with such a line, though the heading is the same.
- A file is refused, and left alone, if a line isn't of those forms, names no real cliff, repeats a
  `best`, a `climb` or a `redo`, has a move that the game wouldn't play, or has a `best` that
  doesn't win. The error gives the file, the first bad line and the reason. If the `cliff N` line is
  missing at the end, the bad line is the one after the last. If a `climb` is bad, the moves of its
  `redo` aren't judged.
- A file that's refused, can't be read or can't be written ends the game with exit code 1, and a
  command that wasn't saved isn't answered. Missing folders aren't made.
- While one game has a file, a second is refused at once as `in use`, even through a symbolic link.
  The lock is on FILE.lock, which stays behind but means nothing once its game has ended. If it's
  deleted during a game, a second can start, and whichever saves first has edited the other's file.
  Saves take turns by a lock on the folder, and go ahead without it after waiting two seconds.
- A game keeps to the file that it opened, even if a link is switched or its folder is moved. If
  that folder is deleted, the next save fails, unless it's been made again and the path still leads
  there. Errors name the file as it was typed.
- A file has been edited if its bytes aren't exactly those that the game last read or wrote, or if a
  link has taken its place. A command that would change it then ends the game with exit code 1 and
  `changed outside this game`, unanswered. Other commands, including `quit`, are answered as usual.
