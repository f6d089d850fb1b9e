# Reviews

## 2027-01-08, after `redo` was added
One bug, in an uncommon use of `--save`. None was found in the puzzle, the ratings or `redo`.

### Bug: repointing a link during a game erases another save
Input:
1. `echo 'a b c c b a' | tmp/main --save bob.txt`, which earns three stars there.
2. `ln -s ann.txt game.txt`, then start `tmp/main --save game.txt` and leave it running.
3. `ln -sf bob.txt game.txt`, as one would to switch players.
4. Type `a` in the running game, and quit.

Right answer: bob.txt keeps its stars, since this game never opened it. The move is saved in
ann.txt, or else the game stops with an error. NOTES.md says that a best never gets worse (rule 9),
and that a file has one game at a time, "even through a symbolic link".

What it did: it answered as usual and exited with 0. bob.txt now held Ann's game, `climb 1 a`, and
gave `Stars: 0 of 30`. ann.txt didn't have the move. It's the same when a second game has bob.txt
open at the time: nothing says `in use`.

### For the owner to decide
Each of these was seen, and loses something without a warning. No rule clearly forbids them.
- **An edit during a game is overwritten.** Paste a friend's `best 2 a b a c c a b a` into the file
  while its game is running, and the next move removes it. README.md invites editing, and doesn't
  say to quit first.
- **A file that's deleted during a game** isn't written again until something changes. Win, delete
  it and quit: the exit code is 0, and the stars are gone.
- **Deleting FILE.lock during a game lets a second game in.** The first game's next move then erases
  the stars that the second earned. README.md does say to delete it only when no game is running.
- **A file that's cut short often opens,** with the later climbs and stars missing. One that's cut
  inside `cliff 10` opens on cliff 1. The game's own saves never left such a file, but a bad copy
  could, and the format has no end mark.

### What was tried
- 30,000 random commands on all ten cliffs, with about 1,200 new bests, against a separately written
  model and solver. Positions, ratings, hint distances, undo, redo and bests all agreed.
- The same play with `--save`, stopping eight times in each game and coming back to a file with its
  lines shuffled, CR LF endings and extra spaces. Every answer was the same as for staying.
- 3,000 edited files, and one cut at every byte. Each was accepted or refused as NOTES.md says, at
  the right line, and was left alone.
- Odd counts (`+2`, `01`, `-1`, 2^63), capitals, bad UTF-8, a byte order mark, a real terminal, and
  piping the game into itself.
- Odd paths, dangling, looping, chained and hard links, a folder moved during a game, six games
  started at once, and 100 kills during saves. A power cut and a second user weren't tried.
- Five million moves were played, undone and redone with `--save` in 2 s. With a climb that long,
  even `look` takes 0.25 s, but no player would get there.

## 2027-01-08, a second look at the same code
One new bug, which is rare, and another way into the bug above. Both need `--save` and a symbolic
link. None was found in ordinary play.

### The bug above also happens when the link is a folder
Input:
1. `mkdir ann bob`, then `echo 'a b c c b a' | tmp/main --save bob/game.txt`.
2. `ln -s ann player`, then start `tmp/main --save player/game.txt` and leave it running.
3. `ln -sfn bob player`, type `a` in the running game, and quit.

Right answer: as above, bob/game.txt keeps its three stars, since this game never opened it.

What it did: it exited with 0, and bob/game.txt held `climb 1 a` and gave `Stars: 0 of 30`.
ann/game.txt didn't have the move. Here FILE itself is never a link, so try a fix on both inputs.

### Bug: through a link to another folder, a power cut can take back stars that were shown
This was seen with the real `main` on Stet's simulated disk. It takes two faults close together.

Input:
1. saves/real.txt holds a new game, and game.txt is a symbolic link to it.
2. With `--save game.txt`, type `a b c c b a`. The game is killed during the last sync of that save,
   or that sync fails.
3. Start it again with `--save game.txt`. It shows the win with three stars, and exits with 0.
4. The power is cut.

Right answer: the stars are still there, since the second sitting showed them and ended normally
(NOTES.md, rules 9 and 10). They are kept if the file is named directly, or the link is beside it.

What it did: saves/real.txt was a new game again, with no `best` and no `climb`.

To see it, add this to src/main.tests and run `stet test --thorough --only linked`:

    test "a linked save outlasts a power cut" with scenarios {
      with_game(() => {
        write_file("saves/real.txt", new_file)
        main_host().run_function(() => file_details.make_symlink("saves/real.txt", "game.txt"))
        main_host().run_function(() => io.sync_parent("game.txt"))
        check_all_or_nothing("--save game.txt", input: "a b c c b a\n")
      })
    }

### For the owner to decide
- **A save in a shared folder may only open for its first player.** FILE is made with mode 644 under
  the usual umask, but FILE.lock gets 600 and stays behind. By `stet doc io.lock`, another user is
  then refused until it's deleted. The modes were seen, but a second user wasn't tried.
- **A save that's named like another's lock defeats that lock.** With games running on both `g` and
  `g.lock`, a change in the latter lets a second game into `g`. The first game's next move then
  erases the second's stars, without a warning.

### What was tried
- Every position that can be reached short of a win on the ten cliffs, with each count of most hairs
  out: 10,100 in all. The ledges and peach in the picture, the counts, the lists of moves, the
  hint's move and distance, and the words of all 68,159 refusals agreed with a separate solver,
  whose helpers were copied from the drawings by eye.
- Simulated kills, power cuts and failing disks while saving to a missing, an empty, a plain and a
  linked file. On a real disk, limits on file size and open files gave exit code 1 and a whole file.
- Ctrl-C's signal, a hang-up, stopping and resuming, 200 s with nothing typed, output left unread
  for two minutes, and streams that were closed, full or non-blocking. No answered move was lost.
- Odd options, names that are very long or not UTF-8, `..` after a linked folder, a save renamed
  during a game, and a lock that's a folder, a pipe or a link.
- Saves in UTF-16, with only CR endings, with a wrapped line or no-break spaces, full of zero bytes,
  or pasted twice. Each was refused at the right line and left alone.
- In a copy, adding four cliffs as README.md says: a single ledge, a pyramid of 15, a ladder of 26,
  and one with two ledges in its first row. Each began and gave a hint within a second, and an older
  save still opened.
