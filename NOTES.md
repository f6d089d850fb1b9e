# Notes

## Open questions
- Is the allowance the fewest hairs that will do? The spec only says that it comes from a complete
  solution. If it were always the fewest, there would be nothing to rate about hairs. So the early
  cliffs allow just the fewest, and the later ones take their allowance from a quicker solution
  that needs one hair more.
- How do hairs weigh against moves? Saving a hair costs moves, so here moves are judged against the
  best climb with as many hairs as the player used.

## Rules that always hold
1. My hairs in hand plus my doubles on ledges always equal the number that I started with.
2. No double appears or leaves unless all of its helpers are in place, even when I undo.
3. My allowance comes from a complete solution: it's enough to pick the peach and clean up.
4. I win when I have the peach and every hair, and not before.
5. A move that the rules allow is never refused, and a refused move costs me nothing.
6. I can't get stuck, and a hint leads to a win.
7. The rating is fair: I only lose a star if a better climb really exists.
