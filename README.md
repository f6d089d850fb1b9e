# The Monkey King's Last Hairs

This is a puzzle for the terminal, about planning ahead with too few helpers. The Monkey King can
turn a hair into a double of himself, but today he has only a few to spare. On each of ten cliffs,
you place and recall doubles to pick the peach at the top and then recover every hair.

## How to play

Build the game with `stet build`, and run `tmp/main`. It shows you a cliff like this one:

        ~~,~~
         (_)        This is the peach.
         _f_
         / \
       @d@ _e_      Ledge d has a double on it, and ledge e is empty.
       / \ / \
     _a_ @b@ _c_    Ledges a and b are d's helpers.

Type a ledge's letter to place a double there, which takes a hair, or to recall the one that's
there, which gives the hair back. A line can have several letters, with spaces between them.

The lines below a ledge lead to its helpers. A double can only arrive or leave while all of his
ledge's helpers are occupied, so the one on d can't get down until a has a double again. He stays
where he is when his helpers leave, and a ledge with no helpers is always open.

The peach is picked as soon as a double lands on the top ledge, and you win once every hair is back.
You earn one star for winning, one for having the fewest possible hairs out at once, and one for
taking the fewest possible moves with as many hairs as you used.

This example wins the first cliff, where a and b are the helpers of c. `tail` leaves out the
opening screen.

    $ printf 'a b c\nc b a\n' | tmp/main | tail -n 22
    The peach is yours! Now recover every hair.

      ~~,~~

       @c@
       / \
     @a@ @b@

    Hairs in hand: 0 of 3   Most out at once: 3   Moves: 3   Peach: picked
    Can place: none   Can recall: a b c


    Every hair is back in place, and the peach is delicious.

      [*] Peach: picked
      [*] Hairs: 3, the fewest possible
      [*] Moves: 6, the fewest possible with 3 hairs

    [***] Heaven names you Great Sage, Equal of Heaven.

    This cliff is done. Type "next" to go on, or "restart" to climb it again.

You can also type these commands:

| Command | What it does |
|-|-|
| `undo`, `undo N` | It takes back your last move, or your last N. |
| `redo`, `redo N` | It brings back the move that you last took back, or the last N. |
| `hint` | It names a good next move, and says how many moves the win would take. |
| `moves` | It lists the moves of this climb, and of your best climb on this cliff. |
| `look`, or a blank line | It shows the cliff again. |
| `restart` | It drops your climb on this cliff, so that you can start again. |
| `next`, `cliff N` | It goes to the next cliff, or to any that you choose. |
| `cliffs` | It lists the cliffs and your stars. |
| `help` | It shows the rules and the commands. |
| `quit` | It ends the game, as the end of the input does. |

Hints and undos cost nothing, but playing a move by its letter leaves nothing to redo. Each cliff
keeps its climb, won or not, until you restart it.

## Saving your game

The game touches no file unless you start it with `--save FILE`. It then keeps your climbs, undone
moves and stars in that file after every change, and carries on from there the next time.

Only one game can have a save at a time. That's what FILE.lock beside it is for, and you can delete
that whenever no game is running. If the save itself is deleted during a game, it's written again at
the next change, or when the game ends.

### Editing a save

A save is plain text, so you can send a climb to a friend. This one is on cliff 3, where three moves
have been made and three more can be redone. Cliff 1 has been won.

    last-hairs 1
    cliff 3
    best 1 a b c c b a
    climb 1 a b c c b a
    climb 3 a b d
    redo 3 a c e

The moves are played again when the file is read, and a file with a bad line is refused and left
alone. A `redo` line carries on from its cliff's `climb`, so mend or delete it if you edit that
climb.

Quit before you edit a save. If it's changed during a game, the next command that would be saved
ends the game with `changed outside this game`, and the file is left as you edited it.

### Limits of saves

- An edit in the very instant of a save may be missed, and lost.
- A file that's cut short may open with later climbs and stars missing.
- FILE.lock is made for its owner alone, so another user may be refused until it's deleted.
- A save named like another's lock, such as `g.lock` beside `g`, can let a second game into `g`.
- Each save waits two seconds while another program holds a lock on its folder.

## What's proved

`stet prove` shows that these hold on any cliff of up to 26 ledges, whatever commands you give:

- Hairs in hand plus doubles on ledges always equal the starting number, and no double appears or
  leaves without all of his helpers.
- You have enough hairs for a complete solution, and at most one more than the fewest that will do.
- You can't get stuck, and until you win there's a hint that leads to a win.
- You win exactly when you have the peach and every hair. Until then, a move is refused exactly when
  it's illegal, and the kind of reason that's given is true.
- You lose a star exactly when fewer hairs would do, or fewer moves with no more hairs, and the
  number that you're told can be done is the best that can.
- A line of moves, `undo`, `redo` and `restart` play or take back just the moves that they should,
  and change no other cliff. Redoing as many moves as you took back restores your climb exactly.
- Every win counts toward its cliff's best rating, which never gets worse.
- No save, however it's edited, gives you a position or a star that legal moves don't earn.

The proofs begin once a typed line or a save has been read, and stop before anything is printed or
saved. They don't rule out a crash, or a search that never ends.

## What's only tested

`stet test --scripts` tries the rest on examples and on generated play:

- Typed lines are understood, and the right text is printed. Answers are compared letter for letter
  with a plain model of the game and with sittings that are written out by hand.
- Coming back to a save gives the answers that staying would have, and a bad save is refused at its
  first bad line.
- A change is saved before it's answered, and the save stays whole through simulated kills, disk
  failures and power cuts. A game keeps to its own save, keeps a second game out, spares an outside
  edit and writes a deleted save again.
- Each drawing gives the helpers that a person sees in it, and the search for a solution finishes.
- The short definitions that the proofs share with the code are right, such as which ledge is the
  top, how doubles are counted and which drawing has which number.

## Adding a cliff

Draw the cliff in src/levels.stet, raise `level_count`, and add a line to `known_cliffs` in
src/model.tests. Give it a tight budget for just the fewest hairs, or a roomy one if it may have a
spare. Its helpers are read from the drawing, and its allowance of hairs is found by solving it. A
drawing that breaks the rules at the top of src/diagram.stet stops the build. Each ledge can double
the time that solving takes, so a wide cliff of 19 ledges takes seconds to begin.

NOTES.md has the finer rules that a change to the game has to keep.
