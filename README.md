# The Monkey King's Last Hairs

A puzzle for the terminal. The Monkey King can turn a hair into a double of himself, but today he
has only a few to spare. On each of ten cliffs, pick the peach and recover every hair.

        ~~,~~
         (_)        the peach
         _f_
         / \
       @d@ _e_      @d@ has a double, and _e_ is empty
       / \ / \
     _a_ @b@ _c_    a and b are d's helpers, so he can't get down until a is back

A double can only arrive on a ledge, or leave it, while all of that ledge's helpers are occupied.
You earn a star for finishing, one for having the fewest hairs out at once, and one for taking the
fewest moves with that many hairs.

## Playing

Build it with `stet build`, and run `tmp/main`. Type a ledge's letter to place a double there, or to
recall the one that's there. A line can have several letters, with spaces between them. The other
commands are `undo`, `undo N`, `hint`, `look`, `restart`, `next`, `cliffs`, `cliff N`, `help` and
`quit`. This earns three stars on the first cliff:

    echo 'a b c c b a' | tmp/main

To add a cliff, draw it in src/levels.stet and raise `level_count`. Its helpers are read from the
drawing, and its allowance is found by solving it. src/model.tests has a line for each cliff.

## What's proved

For any cliff of up to 26 ledges:

- Hairs in hand plus doubles on ledges always equal the starting number.
- No move or undo makes a double appear or leave unless all of its helpers are in place.
- The allowance is just the number of hairs that a complete solution uses, cleanup included.
- The game is won exactly when a double has been on the top ledge and every hair is in hand.
- A move is refused exactly when it's illegal, and then it changes nothing.
- You can't get stuck. The finish that a hint is taken from wins within the allowance, and is the
  shortest with the hairs that it may use.
- The star for hairs is withheld exactly when fewer hairs would do, and the star for moves exactly
  when a shorter solution exists with no more hairs.

## What's only tested

Reading helpers from a drawing, understanding commands and passing them to the game, everything
that's printed, adding up the stars and keeping the best ratings. So is the fact that the search
finishes, and finds a solution for each cliff.
