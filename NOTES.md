# Notes

## Open questions
- Is the allowance the fewest hairs that will do? The spec only says that it comes from a complete
  solution. If it were always the fewest, there would be nothing to rate about hairs. So five of the
  cliffs allow just the fewest, and the other five take their allowance from a quicker solution
  that needs one hair more.
- How do hairs weigh against moves? Saving a hair costs moves, so here moves are judged against the
  best climb with as many hairs as the player used.
- Should a hint or an undo cost a star? Here neither does, so following the hints earns all three.

## Rules that always hold
1. My hairs in hand plus my doubles on ledges always equal the number that I started with.
2. No double appears or leaves unless all of its helpers are in place, even when I undo.
3. My allowance comes from a complete solution: it's enough to pick the peach and clean up. It's
   the fewest hairs that will do, or on a roomy cliff at most one more.
4. I win when I have the peach and every hair, and not before.
5. A move that the rules allow is never refused. A refused move costs me nothing, and the reason
   that I'm given is true.
6. I can't get stuck, and a hint leads to a win.
7. The rating is fair: I only lose a star if a better climb really exists, and what I'm told can
   be done is the best that can.
8. I play on the cliff that's drawn, and a line plays just the moves that I typed.
9. Every win counts toward that cliff's best rating, which never gets worse.

## Other rules
- The peach is picked as soon as a double lands on the top ledge. That takes no extra move.
- A double stays where he is when his helpers leave. A ledge with no helpers is always open.
- If a move lacks both a helper and a hair, the refusal names the helper.
- A line of moves stops at the first refusal or at a win. The earlier moves stand, and the rest are
  listed as not played. A line that isn't understood plays nothing.
- A command with a word too many isn't understood, and nor is `undo 0` or a number beyond 64 bits.
- Once a cliff is won, it takes no more moves until the player undoes or restarts.
- Undo and hints are free. Undo also restores the move count, the most hairs out and the peach.
- A hint aims for the fewest hairs, unless the player has already had more than that out at once.
- `restart`, `next` and `cliff N` drop the climb in progress. Every cliff is open from the start.
- A cliff's best rating has the most stars, then the fewest hairs, then the fewest moves. Ratings
  last until the program ends, and nothing is saved.
- A blank line shows the cliff again, and the end of input ends the game.
