# Reviews

## 2027-01-08, after `redo` was added
One bug, in an uncommon use of `--save`. None was found in the puzzle, the ratings or `redo`.

### Bug: repointing a link during a game erases another save
Input:
1. `echo 'a b c c b a' | tmp/main --save bob.txt`, which earns three stars there.
2. `ln -s ann.txt game.txt`, then start `tmp/main --save game.txt` and leave it running.
3. `ln -sf bob.txt game.txt`, as one would to switch players.
4. Type `a` in the running game, and quit.

Right answer: bob.txt keeps its stars, since this game never opened it. The move is saved in
ann.txt, or else the game stops with an error. NOTES.md says that a best never gets worse (rule 9),
and that a file has one game at a time, "even through a symbolic link".

What it did: it answered as usual and exited with 0. bob.txt now held Ann's game, `climb 1 a`, and
gave `Stars: 0 of 30`. ann.txt didn't have the move. It's the same when a second game has bob.txt
open at the time: nothing says `in use`.

### For the owner to decide
Each of these was seen, and loses something without a warning. No rule clearly forbids them.
- **An edit during a game is overwritten.** Paste a friend's `best 2 a b a c c a b a` into the file
  while its game is running, and the next move removes it. README.md invites editing, and doesn't
  say to quit first.
- **A file that's deleted during a game** isn't written again until something changes. Win, delete
  it and quit: the exit code is 0, and the stars are gone.
- **Deleting FILE.lock during a game lets a second game in.** The first game's next move then erases
  the stars that the second earned. README.md does say to delete it only when no game is running.
- **A file that's cut short often opens,** with the later climbs and stars missing. One that's cut
  inside `cliff 10` opens on cliff 1. The game's own saves never left such a file, but a bad copy
  could, and the format has no end mark.

### What was tried
- 30,000 random commands on all ten cliffs, with about 1,200 new bests, against a separately written
  model and solver. Positions, ratings, hint distances, undo, redo and bests all agreed.
- The same play with `--save`, stopping eight times in each game and coming back to a file with its
  lines shuffled, CR LF endings and extra spaces. Every answer was the same as for staying.
- 3,000 edited files, and one cut at every byte. Each was accepted or refused as NOTES.md says, at
  the right line, and was left alone.
- Odd counts (`+2`, `01`, `-1`, 2^63), capitals, bad UTF-8, a byte order mark, a real terminal, and
  piping the game into itself.
- Odd paths, dangling, looping, chained and hard links, a folder moved during a game, six games
  started at once, and 100 kills during saves. A power cut and a second user weren't tried.
- Five million moves were played, undone and redone with `--save` in 2 s. With a climb that long,
  even `look` takes 0.25 s, but no player would get there.
