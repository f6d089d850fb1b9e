# The Monkey King's Last Hairs

A puzzle for the terminal. The Monkey King can turn a hair into a double of himself, but today he
has only a few to spare. On each of ten cliffs, pick the peach and recover every hair.

        ~~,~~
         (_)        the peach
         _f_
         / \
       @d@ _e_      @d@ has a double, and _e_ is empty
       / \ / \
     _a_ @b@ _c_    a and b are d's helpers, so he can't get down until a is back

A double can only arrive on a ledge, or leave it, while all of that ledge's helpers are occupied.
You earn a star for finishing, one for having the fewest hairs out at once, and one for taking the
fewest moves with that many hairs.

## Playing

Build it with `stet build`, and run `tmp/main`. Type a ledge's letter to place a double there, or to
recall the one that's there. A line can have several letters, with spaces between them. The other
commands are `undo`, `undo N`, `redo`, `redo N`, `hint`, `moves`, `look`, `restart`, `next`,
`cliffs`, `cliff N`, `help` and `quit`. This earns three stars on the first cliff:

    echo 'a b c c b a' | tmp/main

Each cliff keeps its climb until you `restart` it. You can `redo` the moves that you've taken back
there until you restart or play a move by its letter. To keep your climbs, undone moves and stars
after you quit, start the game with `--save FILE`. The file is plain text, so you can send a climb
to a friend:

    last-hairs 1
    cliff 3
    best 1 a b c c b a
    climb 1 a b c c b a
    climb 3 a b d
    redo 3 a c e

Its moves are played again when it's read, and a file with a bad line is refused and left alone.
A `redo` line carries on from its cliff's `climb`, so mend or delete it if you edit that climb.
One game can have a file at a time. That's what FILE.lock beside it is for, and you can delete that
whenever no game is running. A game keeps to the file that it opened, even if you switch a link.

Quit before you edit the file. If it's changed during a game, the next command that would be saved
ends the game with `changed outside this game`, and the file is left as you edited it. An edit in
the very instant of a save may be missed, and lost. If the file is deleted during a game, it's
written again at the next change, or when the game ends.

To add a cliff, draw it in src/levels.stet and raise `level_count`. Its helpers are read from the
drawing, and its allowance is found by solving it. Its budget is tight, or roomy if it may have a
spare hair. src/model.tests has a line for each cliff. A drawing that breaks the rules at the top of
src/diagram.stet stops the build. Each ledge can double the time that solving takes, so a wide cliff
of 19 ledges takes seconds to begin.

## What's proved

For any cliff of up to 26 ledges:

- Hairs in hand plus doubles on ledges always equal the starting number.
- No move, undo or redo makes a double appear or leave unless all of its helpers are in place.
- The cliff can be solved, and you start with just the hairs that a complete solution uses, cleanup
  included. A tight cliff gives you the fewest that will do. A roomy one gives you at most one more,
  and always does if that would save a move.
- The game is won exactly when a double has been on the top ledge and every hair is in hand. The
  top ledge is one that was found in the drawing's first row.
- Until then, a move is refused exactly when it's illegal. A refusal changes nothing, and its reason
  is true: there's no such ledge, a helper is missing, or all that's lacking is a hair.
- You can't get stuck, and there's a hint until you've won. It gives the first move and the length
  of the shortest way to win with the fewest hairs. If you've already had more than that out at
  once, it may use as many as you did.
- The star for hairs is withheld exactly when fewer hairs would do, and the star for moves exactly
  when a shorter solution exists with no more hairs. A climb's stars are added up correctly.
- The numbers behind "it can be done with 4" and "it can be done in 14 with 5 hairs" can be reached,
  and can't be bettered.

For any series of commands in one sitting:

- The game is played on the cliff that's read from the chosen cliff's drawing, with its budget.
- A line plays just its moves, in order, up to the first refusal or win. While a cliff is won, it
  takes no more moves.
- `undo N` takes back the last N moves, or all of them if there are fewer, and `restart` drops them
  all. `redo N` plays the last N that were taken back, or all of them if there are fewer. `next` and
  `cliff N` go to the right cliff, if it exists, and change no climb. No other command changes
  anything.
- If you take back some moves and then redo as many, your climb is exactly as it was.
- Your hairs, moves and stars go by the climb's moves alone, whether they were typed or redone.
- A move that's played by its letter leaves nothing to redo on its cliff, and so does `restart`.
  Nothing else drops an undone move.
- Nothing that you do on one cliff changes another's climb, undone moves or best.
- A cliff's best rating was earned on that cliff, is as good as every win there, and never gets
  worse. Stars count first, then hairs, then moves. Of equally good wins, the earlier stays.

For any save file that the game accepts, however it's edited:

- Every position is reached by legal moves on its own cliff, with none after a win. Every best is a
  series of legal moves that wins on its own cliff, and has just the stars that those moves earn.
- The moves that can be redone are legal too, each in its turn, with none after a win.
- A climb that wins counts toward its cliff's best, and only replaces a best that it beats.

The proofs begin once a typed line has been read as a command, or a file as climbs and bests. They
stop before anything is printed or saved. So it's proved that a file can't give you a star that its
moves don't earn, but only tested that your stars and climbs are still there when you come back. The
proofs also don't rule out a crash, or a search that never ends.

## What's only tested

- Everything that's printed, including the picture, the total of stars in `cliffs`, which helpers a
  refusal names, and which moves are listed as not played. The answers are compared, letter for
  letter, with those of a plain model (src/model.tests), on generated play and on a tour of each
  cliff. The opening screen, help and the answers to odd input have example tests.
- That coming back to a file gives the answers that staying would have, `redo`'s included. The
  file's text is compared with the model's after each turn of generated play, which also stops and
  comes back at random.
- That a file's lines are read as the moves that they list, which files are refused, and why.
- That a change is saved before it's answered, that a kill, a power cut or a failing disk leaves the
  file whole, that a second game is kept out, and that no file is touched without `--save`.
- That a game keeps to the file that it opened, spares an outside edit or a second game's save, and
  writes a deleted file again, and that what it leaves outlasts a power cut. Generated play is mixed
  with switched links, moved folders, edits and deletions (src/save_file.tests).
- Understanding a typed line, and main's loop, which passes it on and prints the answer.
- That each drawing gives the helpers that a person sees in it, and that one with a loose line or a
  stray mark is rejected.
- That the search finishes.
- The one-line definitions that the claims share with the code, such as which ledge is the top, how
  doubles are counted, and which drawing has which number.
