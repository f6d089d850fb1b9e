// Whole sittings, letter for letter, as the owner wrote them out.
import server/scenarios { CommandResult, read_file, run_command, write_file }
import ./helpers { with_game }

const opening = `
  THE MONKEY KING'S LAST HAIRS

  A hair becomes a double on a ledge: _a_ is empty, and @a@ has a double.
  The lines below a ledge lead to its helpers. They must all be occupied for a
  double to get up there, and again for him to get down and be a hair once more.
  Put a double on the top ledge to pick the peach, then recover every hair.
  There's a star for that, one for the fewest hairs out at once, and one for the
  fewest moves with that many hairs.

    a b a     place or recall a double on each of these ledges in turn
    undo      take back a move, or several as in "undo 5"
    redo      bring back an undone move, or several as in "redo 5"
    hint      ask Guanyin for the next move
    moves     list this climb's moves, and your best climb here
    look      show the cliff again
    restart   start this cliff again
    next      go to the next cliff
    cliffs    list the cliffs and your stars, or go to one as in "cliff 7"
    help      show this page
    quit      leave the game

  To keep your climbs and stars, start the game with --save FILE.
  `

fn expect_sitting(arguments: Str, input: Str, shown: Str) {
  expect run_command(arguments, input: input)
    == CommandResult { stdout: "\n{opening}\n\n{shown}\n\n" }
}

test "each cliff keeps its climb until it's restarted" with scenarios {
  with_game(() => {
    typed = "a\nnext\na b a c\ncliff 3\na b d\ncliffs\nrestart\ncliff 2\nmoves\nundo 2\ncliff 1\ncliffs\nquit\n"
    expect_sitting("", typed, `
      == Cliff 1 of 10: Flower-Fruit Mountain ==
      Two doubles boost a third. Don't call them back too soon: he has to get down!

        ~~,~~
         (_)
         _c_
         / \
       _a_ _b_

      Hairs in hand: 3 of 3   Most out at once: 0   Moves: 0
      Can place: a b   Can recall: none


        ~~,~~
         (_)
         _c_
         / \
       @a@ _b_

      Hairs in hand: 2 of 3   Most out at once: 1   Moves: 1
      Can place: b   Can recall: a


      == Cliff 2 of 10: The Water Curtain ==
      Three ledges, two hairs. Luckily, a double stays put when his helper leaves.

          ~~,~~
           (_)
           _c_
           /
         _b_
         /
       _a_

      Hairs in hand: 2 of 2   Most out at once: 0   Moves: 0
      Can place: a   Can recall: none


      The peach is yours! Now recover every hair.

          ~~,~~

           @c@
           /
         @b@
         /
       _a_

      Hairs in hand: 0 of 2   Most out at once: 2   Moves: 4   Peach: picked
      Can place: none   Can recall: c


      == Cliff 3 of 10: The Dragon King's Steps ==
      You have one hair more than you need. A true king would leave it unplucked.

          ~~,~~
           (_)
           _f_
           / \
         _d_ _e_
         / \ / \
       _a_ _b_ _c_

      Hairs in hand: 5 of 5   Most out at once: 0   Moves: 0
      Can place: a b c   Can recall: none


          ~~,~~
           (_)
           _f_
           / \
         @d@ _e_
         / \ / \
       @a@ @b@ _c_

      Hairs in hand: 2 of 5   Most out at once: 3   Moves: 3
      Can place: c   Can recall: a b d


         1 [   ] Flower-Fruit Mountain - climbing, 1 move
         2 [   ] The Water Curtain - climbing, 4 moves
      >  3 [   ] The Dragon King's Steps - climbing, 3 moves
         4 [   ] The Heavenly Stables
         5 [   ] The Gold-Banded Staff
         6 [   ] The Buddha's Palm
         7 [   ] Laozi's Furnace
         8 [   ] The Flaming Mountain
         9 [   ] The Cave of Silken Webs
        10 [   ] The Queen Mother's Orchard

      Stars: 0 of 30


      == Cliff 3 of 10: The Dragon King's Steps ==
      You have one hair more than you need. A true king would leave it unplucked.

          ~~,~~
           (_)
           _f_
           / \
         _d_ _e_
         / \ / \
       _a_ _b_ _c_

      Hairs in hand: 5 of 5   Most out at once: 0   Moves: 0
      Can place: a b c   Can recall: none


      == Cliff 2 of 10: The Water Curtain ==
      Three ledges, two hairs. Luckily, a double stays put when his helper leaves.

          ~~,~~

           @c@
           /
         @b@
         /
       _a_

      Hairs in hand: 0 of 2   Most out at once: 2   Moves: 4   Peach: picked
      Can place: none   Can recall: c


      This climb: a b a c
      Best climb: none


      You take back 2 moves.

          ~~,~~
           (_)
           _c_
           /
         @b@
         /
       @a@

      Hairs in hand: 0 of 2   Most out at once: 2   Moves: 2
      Can place: none   Can recall: a b


      == Cliff 1 of 10: Flower-Fruit Mountain ==
      Two doubles boost a third. Don't call them back too soon: he has to get down!

        ~~,~~
         (_)
         _c_
         / \
       @a@ _b_

      Hairs in hand: 2 of 3   Most out at once: 1   Moves: 1
      Can place: b   Can recall: a


      >  1 [   ] Flower-Fruit Mountain - climbing, 1 move
         2 [   ] The Water Curtain - climbing, 2 moves
         3 [   ] The Dragon King's Steps
         4 [   ] The Heavenly Stables
         5 [   ] The Gold-Banded Staff
         6 [   ] The Buddha's Palm
         7 [   ] Laozi's Furnace
         8 [   ] The Flaming Mountain
         9 [   ] The Cave of Silken Webs
        10 [   ] The Queen Mother's Orchard

      Stars: 0 of 30


      You somersault onto a cloud, and are gone.
      `)
  })
}

test "a second sitting carries on from the first" with scenarios {
  with_game(() => {
    typed = "a b c c b a\nrestart\nb a c c a b\nmoves\nnext\na b a c\n"
    expect_sitting("--save game.txt", typed, `
      == Cliff 1 of 10: Flower-Fruit Mountain ==
      Two doubles boost a third. Don't call them back too soon: he has to get down!

        ~~,~~
         (_)
         _c_
         / \
       _a_ _b_

      Hairs in hand: 3 of 3   Most out at once: 0   Moves: 0
      Can place: a b   Can recall: none


      Every hair is back in place, and the peach is delicious.

        [*] Peach: picked
        [*] Hairs: 3, the fewest possible
        [*] Moves: 6, the fewest possible with 3 hairs

      [***] Heaven names you Great Sage, Equal of Heaven.

      This cliff is done. Type "next" to go on, or "restart" to climb it again.


      == Cliff 1 of 10: Flower-Fruit Mountain ==
      Two doubles boost a third. Don't call them back too soon: he has to get down!

        ~~,~~
         (_)
         _c_
         / \
       _a_ _b_

      Hairs in hand: 3 of 3   Most out at once: 0   Moves: 0
      Can place: a b   Can recall: none


      Every hair is back in place, and the peach is delicious.

        [*] Peach: picked
        [*] Hairs: 3, the fewest possible
        [*] Moves: 6, the fewest possible with 3 hairs

      [***] Heaven names you Great Sage, Equal of Heaven.

      This cliff is done. Type "next" to go on, or "restart" to climb it again.


      This climb: b a c c a b
      Best climb: a b c c b a


      == Cliff 2 of 10: The Water Curtain ==
      Three ledges, two hairs. Luckily, a double stays put when his helper leaves.

          ~~,~~
           (_)
           _c_
           /
         _b_
         /
       _a_

      Hairs in hand: 2 of 2   Most out at once: 0   Moves: 0
      Can place: a   Can recall: none


      The peach is yours! Now recover every hair.

          ~~,~~

           @c@
           /
         @b@
         /
       _a_

      Hairs in hand: 0 of 2   Most out at once: 2   Moves: 4   Peach: picked
      Can place: none   Can recall: c
      `)

    typed_later = "moves\nundo\nc c a b a\ncliff 1\nundo 6\nmoves\ncliffs\nquit\n"
    expect_sitting("--save game.txt", typed_later, `
      == Cliff 2 of 10: The Water Curtain ==
      Three ledges, two hairs. Luckily, a double stays put when his helper leaves.

          ~~,~~

           @c@
           /
         @b@
         /
       _a_

      Hairs in hand: 0 of 2   Most out at once: 2   Moves: 4   Peach: picked
      Can place: none   Can recall: c


      This climb: a b a c
      Best climb: none


      You take back 1 move.

          ~~,~~
           (_)
           _c_
           /
         @b@
         /
       _a_

      Hairs in hand: 1 of 2   Most out at once: 2   Moves: 3
      Can place: a c   Can recall: none


      Every hair is back in place, and the peach is delicious.

        [*] Peach: picked
        [*] Hairs: 2, the fewest possible
        [*] Moves: 8, the fewest possible with 2 hairs

      [***] Heaven names you Great Sage, Equal of Heaven.

      This cliff is done. Type "next" to go on, or "restart" to climb it again.


      == Cliff 1 of 10: Flower-Fruit Mountain ==
      Two doubles boost a third. Don't call them back too soon: he has to get down!

      Every hair is back in place, and the peach is delicious.

        [*] Peach: picked
        [*] Hairs: 3, the fewest possible
        [*] Moves: 6, the fewest possible with 3 hairs

      [***] Heaven names you Great Sage, Equal of Heaven.

      This cliff is done. Type "next" to go on, or "restart" to climb it again.


      You take back 6 moves.

        ~~,~~
         (_)
         _c_
         / \
       _a_ _b_

      Hairs in hand: 3 of 3   Most out at once: 0   Moves: 0
      Can place: a b   Can recall: none


      This climb: none
      Best climb: a b c c b a


      >  1 [***] Flower-Fruit Mountain (3 hairs, 6 moves)
         2 [***] The Water Curtain (2 hairs, 8 moves)
         3 [   ] The Dragon King's Steps
         4 [   ] The Heavenly Stables
         5 [   ] The Gold-Banded Staff
         6 [   ] The Buddha's Palm
         7 [   ] Laozi's Furnace
         8 [   ] The Flaming Mountain
         9 [   ] The Cave of Silken Webs
        10 [   ] The Queen Mother's Orchard

      Stars: 6 of 30


      You somersault onto a cloud, and are gone.
      `)
  })
}

test "a file that was written by hand gives the stars that its moves earn" with scenarios {
  with_game(() => {
    write_file(
      "game.txt",
      `
        last-hairs 1
        cliff 10

        climb 1 b a c c a b
        climb  10  b e f i e a b d a f h k h a d a b e b f i a f b e b c d a g c a d a j l j m m j l a j d a c g a c b d a e b f i f b e a b d a h k a h b d a e f i e b f
        best 1 a b c c b a
        best 2 a a a b a c c a b a
        climb 2 a

        `,
    )

    expect_sitting(
      "--save game.txt",
      "cliffs\ncliff 1\nmoves\nnext\nmoves\n",
      `
        == Cliff 10 of 10: The Queen Mother's Orchard ==
        This peach took nine thousand years to ripen. It can wait while you plan.

        Every hair is back in place, and the peach is delicious.

          [*] Peach: picked
          [*] Hairs: 4, the fewest possible
          [*] Moves: 76, the fewest possible with 4 hairs

        [***] Heaven names you Great Sage, Equal of Heaven.

        That was the last cliff. Type "cliffs" to see your stars, or "restart" to climb it again.


           1 [***] Flower-Fruit Mountain (3 hairs, 6 moves)
           2 [** ] The Water Curtain (2 hairs, 10 moves) - climbing, 1 move
           3 [   ] The Dragon King's Steps
           4 [   ] The Heavenly Stables
           5 [   ] The Gold-Banded Staff
           6 [   ] The Buddha's Palm
           7 [   ] Laozi's Furnace
           8 [   ] The Flaming Mountain
           9 [   ] The Cave of Silken Webs
        > 10 [***] The Queen Mother's Orchard (4 hairs, 76 moves)

        Stars: 8 of 30


        == Cliff 1 of 10: Flower-Fruit Mountain ==
        Two doubles boost a third. Don't call them back too soon: he has to get down!

        Every hair is back in place, and the peach is delicious.

          [*] Peach: picked
          [*] Hairs: 3, the fewest possible
          [*] Moves: 6, the fewest possible with 3 hairs

        [***] Heaven names you Great Sage, Equal of Heaven.

        This cliff is done. Type "next" to go on, or "restart" to climb it again.


        This climb: b a c c a b
        Best climb: a b c c b a


        == Cliff 2 of 10: The Water Curtain ==
        Three ledges, two hairs. Luckily, a double stays put when his helper leaves.

            ~~,~~
             (_)
             _c_
             /
           _b_
           /
         @a@

        Hairs in hand: 1 of 2   Most out at once: 1   Moves: 1
        Can place: b   Can recall: a


        This climb: a
        Best climb: a a a b a c c a b a
        `,
    )
  })
}

test "a bad file is refused at its first bad line" with scenarios {
  (contents, line) = each(
    ("last-hairs 1\ncliff 1\n\nclimb 1 a b c a c\n", "line 4"),
    ("last-hairs 1\ncliff 2\nbest 1 a b c c b a\nbest 3 a b d\nclimb 11 a\n", "line 4"),
    ("last-hairs 1\ncliff 2\nbest 2 a b c c b a\n", "line 3"),
    ("peaches\nplums\n", "line 1"),
  )

  with_game(() => {
    write_file("game.txt", contents)
    run = run_command("--save game.txt", input: "cliffs\n")
    expect run.exit_code == 1 and run.stdout == "" and run.stderr.contains("game.txt: {line}:")
    expect read_file("game.txt") == contents
  })
}

test "undos add up, and redo steps forward through them" with scenarios {
  with_game(() => {
    typed = "redo\nnext\na b a c c\nundo 2\nundo 3\nredo\nredo 3\nmoves\nredo 99\nredo\nmoves\n"
    expect_sitting("", typed, `
      == Cliff 1 of 10: Flower-Fruit Mountain ==
      Two doubles boost a third. Don't call them back too soon: he has to get down!

        ~~,~~
         (_)
         _c_
         / \
       _a_ _b_

      Hairs in hand: 3 of 3   Most out at once: 0   Moves: 0
      Can place: a b   Can recall: none


      There's no move to redo.


      == Cliff 2 of 10: The Water Curtain ==
      Three ledges, two hairs. Luckily, a double stays put when his helper leaves.

          ~~,~~
           (_)
           _c_
           /
         _b_
         /
       _a_

      Hairs in hand: 2 of 2   Most out at once: 0   Moves: 0
      Can place: a   Can recall: none


      The peach is yours! Now recover every hair.

          ~~,~~

           _c_
           /
         @b@
         /
       _a_

      Hairs in hand: 1 of 2   Most out at once: 2   Moves: 5   Peach: picked
      Can place: a c   Can recall: none


      You take back 2 moves.

          ~~,~~
           (_)
           _c_
           /
         @b@
         /
       _a_

      Hairs in hand: 1 of 2   Most out at once: 2   Moves: 3
      Can place: a c   Can recall: none


      You take back 3 moves.

          ~~,~~
           (_)
           _c_
           /
         _b_
         /
       _a_

      Hairs in hand: 2 of 2   Most out at once: 0   Moves: 0
      Can place: a   Can recall: none


      You redo 1 move.

          ~~,~~
           (_)
           _c_
           /
         _b_
         /
       @a@

      Hairs in hand: 1 of 2   Most out at once: 1   Moves: 1
      Can place: b   Can recall: a


      You redo 3 moves.

          ~~,~~

           @c@
           /
         @b@
         /
       _a_

      Hairs in hand: 0 of 2   Most out at once: 2   Moves: 4   Peach: picked
      Can place: none   Can recall: c


      This climb: a b a c
      Best climb: none


      You redo 1 move.

          ~~,~~

           _c_
           /
         @b@
         /
       _a_

      Hairs in hand: 1 of 2   Most out at once: 2   Moves: 5   Peach: picked
      Can place: a c   Can recall: none


      There's no move to redo.


      This climb: a b a c c
      Best climb: none
      `)
  })
}

test "a win can be taken back and redone" with scenarios {
  with_game(() => {
    typed = "a b c c b a\nredo\nundo 50\nmoves\nredo 4\ncliffs\nredo 2\nredo\nmoves\n"
    expect_sitting("", typed, `
      == Cliff 1 of 10: Flower-Fruit Mountain ==
      Two doubles boost a third. Don't call them back too soon: he has to get down!

        ~~,~~
         (_)
         _c_
         / \
       _a_ _b_

      Hairs in hand: 3 of 3   Most out at once: 0   Moves: 0
      Can place: a b   Can recall: none


      Every hair is back in place, and the peach is delicious.

        [*] Peach: picked
        [*] Hairs: 3, the fewest possible
        [*] Moves: 6, the fewest possible with 3 hairs

      [***] Heaven names you Great Sage, Equal of Heaven.

      This cliff is done. Type "next" to go on, or "restart" to climb it again.


      There's no move to redo.


      You take back 6 moves.

        ~~,~~
         (_)
         _c_
         / \
       _a_ _b_

      Hairs in hand: 3 of 3   Most out at once: 0   Moves: 0
      Can place: a b   Can recall: none


      This climb: none
      Best climb: a b c c b a


      You redo 4 moves.

        ~~,~~

         _c_
         / \
       @a@ @b@

      Hairs in hand: 1 of 3   Most out at once: 3   Moves: 4   Peach: picked
      Can place: c   Can recall: a b


      >  1 [***] Flower-Fruit Mountain (3 hairs, 6 moves) - climbing, 4 moves
         2 [   ] The Water Curtain
         3 [   ] The Dragon King's Steps
         4 [   ] The Heavenly Stables
         5 [   ] The Gold-Banded Staff
         6 [   ] The Buddha's Palm
         7 [   ] Laozi's Furnace
         8 [   ] The Flaming Mountain
         9 [   ] The Cave of Silken Webs
        10 [   ] The Queen Mother's Orchard

      Stars: 3 of 30


      You redo 2 moves.

      Every hair is back in place, and the peach is delicious.

        [*] Peach: picked
        [*] Hairs: 3, the fewest possible
        [*] Moves: 6, the fewest possible with 3 hairs

      [***] Heaven names you Great Sage, Equal of Heaven.

      This cliff is done. Type "next" to go on, or "restart" to climb it again.


      There's no move to redo.


      This climb: a b c c b a
      Best climb: a b c c b a
      `)
  })
}

test "a typed move or a restart leaves nothing to redo" with scenarios {
  with_game(() => {
    typed = "a b c\nundo 2\nb\nredo\nmoves\nundo 2\nredo\nrestart\nredo\na b\nundo 2\nb c a\nredo\nmoves\n"
    expect_sitting("", typed, `
      == Cliff 1 of 10: Flower-Fruit Mountain ==
      Two doubles boost a third. Don't call them back too soon: he has to get down!

        ~~,~~
         (_)
         _c_
         / \
       _a_ _b_

      Hairs in hand: 3 of 3   Most out at once: 0   Moves: 0
      Can place: a b   Can recall: none


      The peach is yours! Now recover every hair.

        ~~,~~

         @c@
         / \
       @a@ @b@

      Hairs in hand: 0 of 3   Most out at once: 3   Moves: 3   Peach: picked
      Can place: none   Can recall: a b c


      You take back 2 moves.

        ~~,~~
         (_)
         _c_
         / \
       @a@ _b_

      Hairs in hand: 2 of 3   Most out at once: 1   Moves: 1
      Can place: b   Can recall: a


        ~~,~~
         (_)
         _c_
         / \
       @a@ @b@

      Hairs in hand: 1 of 3   Most out at once: 2   Moves: 2
      Can place: c   Can recall: a b


      There's no move to redo.


      This climb: a b
      Best climb: none


      You take back 2 moves.

        ~~,~~
         (_)
         _c_
         / \
       _a_ _b_

      Hairs in hand: 3 of 3   Most out at once: 0   Moves: 0
      Can place: a b   Can recall: none


      You redo 1 move.

        ~~,~~
         (_)
         _c_
         / \
       @a@ _b_

      Hairs in hand: 2 of 3   Most out at once: 1   Moves: 1
      Can place: b   Can recall: a


      == Cliff 1 of 10: Flower-Fruit Mountain ==
      Two doubles boost a third. Don't call them back too soon: he has to get down!

        ~~,~~
         (_)
         _c_
         / \
       _a_ _b_

      Hairs in hand: 3 of 3   Most out at once: 0   Moves: 0
      Can place: a b   Can recall: none


      There's no move to redo.


        ~~,~~
         (_)
         _c_
         / \
       @a@ @b@

      Hairs in hand: 1 of 3   Most out at once: 2   Moves: 2
      Can place: c   Can recall: a b


      You take back 2 moves.

        ~~,~~
         (_)
         _c_
         / \
       _a_ _b_

      Hairs in hand: 3 of 3   Most out at once: 0   Moves: 0
      Can place: a b   Can recall: none


      You can't place a double on c: he needs help from a to get up.
      Not played: c a

        ~~,~~
         (_)
         _c_
         / \
       _a_ @b@

      Hairs in hand: 2 of 3   Most out at once: 1   Moves: 1
      Can place: a   Can recall: b


      There's no move to redo.


      This climb: b
      Best climb: none
      `)
  })
}

test "undone moves outlast refused moves and a visit to another cliff" with scenarios {
  with_game(() => {
    typed = "cliff 2\na b a\nundo 2\nc\nz a\nabc\nlook\ncliff 5\ncliffs\ncliff 2\nredo 2\nmoves\n"
    expect_sitting("", typed, `
      == Cliff 1 of 10: Flower-Fruit Mountain ==
      Two doubles boost a third. Don't call them back too soon: he has to get down!

        ~~,~~
         (_)
         _c_
         / \
       _a_ _b_

      Hairs in hand: 3 of 3   Most out at once: 0   Moves: 0
      Can place: a b   Can recall: none


      == Cliff 2 of 10: The Water Curtain ==
      Three ledges, two hairs. Luckily, a double stays put when his helper leaves.

          ~~,~~
           (_)
           _c_
           /
         _b_
         /
       _a_

      Hairs in hand: 2 of 2   Most out at once: 0   Moves: 0
      Can place: a   Can recall: none


          ~~,~~
           (_)
           _c_
           /
         @b@
         /
       _a_

      Hairs in hand: 1 of 2   Most out at once: 2   Moves: 3
      Can place: a c   Can recall: none


      You take back 2 moves.

          ~~,~~
           (_)
           _c_
           /
         _b_
         /
       @a@

      Hairs in hand: 1 of 2   Most out at once: 1   Moves: 1
      Can place: b   Can recall: a


      You can't place a double on c: he needs help from b to get up.

          ~~,~~
           (_)
           _c_
           /
         _b_
         /
       @a@

      Hairs in hand: 1 of 2   Most out at once: 1   Moves: 1
      Can place: b   Can recall: a


      You can't place a double on z: the ledges here are a to c.
      Not played: z a

          ~~,~~
           (_)
           _c_
           /
         _b_
         /
       @a@

      Hairs in hand: 1 of 2   Most out at once: 1   Moves: 1
      Can place: b   Can recall: a


      Type ledge letters with spaces between them, as in "a b a", or type "help".


      == Cliff 2 of 10: The Water Curtain ==
      Three ledges, two hairs. Luckily, a double stays put when his helper leaves.

          ~~,~~
           (_)
           _c_
           /
         _b_
         /
       @a@

      Hairs in hand: 1 of 2   Most out at once: 1   Moves: 1
      Can place: b   Can recall: a


      == Cliff 5 of 10: The Gold-Banded Staff ==
      "Grow!" you shouted, and it grew. One notch more, and three hairs wouldn't do.

      ~~,~~
       (_)
       _g_
        |
       _f_
        |
       _e_
        |
       _d_
        |
       _c_
        |
       _b_
        |
       _a_

      Hairs in hand: 3 of 3   Most out at once: 0   Moves: 0
      Can place: a   Can recall: none


         1 [   ] Flower-Fruit Mountain
         2 [   ] The Water Curtain - climbing, 1 move
         3 [   ] The Dragon King's Steps
         4 [   ] The Heavenly Stables
      >  5 [   ] The Gold-Banded Staff
         6 [   ] The Buddha's Palm
         7 [   ] Laozi's Furnace
         8 [   ] The Flaming Mountain
         9 [   ] The Cave of Silken Webs
        10 [   ] The Queen Mother's Orchard

      Stars: 0 of 30


      == Cliff 2 of 10: The Water Curtain ==
      Three ledges, two hairs. Luckily, a double stays put when his helper leaves.

          ~~,~~
           (_)
           _c_
           /
         _b_
         /
       @a@

      Hairs in hand: 1 of 2   Most out at once: 1   Moves: 1
      Can place: b   Can recall: a


      You redo 2 moves.

          ~~,~~
           (_)
           _c_
           /
         @b@
         /
       _a_

      Hairs in hand: 1 of 2   Most out at once: 2   Moves: 3
      Can place: a c   Can recall: none


      This climb: a b a
      Best climb: none
      `)
  })
}

test "redo's words are read as undo's are, and the help lists it" with scenarios {
  with_game(() => {
    typed = "a b\nundo 2\nredo 0\nredo 1 2\nhelp\nredo 1\nquit\n"
    expect_sitting("", typed, `
      == Cliff 1 of 10: Flower-Fruit Mountain ==
      Two doubles boost a third. Don't call them back too soon: he has to get down!

        ~~,~~
         (_)
         _c_
         / \
       _a_ _b_

      Hairs in hand: 3 of 3   Most out at once: 0   Moves: 0
      Can place: a b   Can recall: none


        ~~,~~
         (_)
         _c_
         / \
       @a@ @b@

      Hairs in hand: 1 of 3   Most out at once: 2   Moves: 2
      Can place: c   Can recall: a b


      You take back 2 moves.

        ~~,~~
         (_)
         _c_
         / \
       _a_ _b_

      Hairs in hand: 3 of 3   Most out at once: 0   Moves: 0
      Can place: a b   Can recall: none


      Type ledge letters with spaces between them, as in "a b a", or type "help".


      Type ledge letters with spaces between them, as in "a b a", or type "help".


      A hair becomes a double on a ledge: _a_ is empty, and @a@ has a double.
      The lines below a ledge lead to its helpers. They must all be occupied for a
      double to get up there, and again for him to get down and be a hair once more.
      Put a double on the top ledge to pick the peach, then recover every hair.
      There's a star for that, one for the fewest hairs out at once, and one for the
      fewest moves with that many hairs.

        a b a     place or recall a double on each of these ledges in turn
        undo      take back a move, or several as in "undo 5"
        redo      bring back an undone move, or several as in "redo 5"
        hint      ask Guanyin for the next move
        moves     list this climb's moves, and your best climb here
        look      show the cliff again
        restart   start this cliff again
        next      go to the next cliff
        cliffs    list the cliffs and your stars, or go to one as in "cliff 7"
        help      show this page
        quit      leave the game

      To keep your climbs and stars, start the game with --save FILE.


      You redo 1 move.

        ~~,~~
         (_)
         _c_
         / \
       @a@ _b_

      Hairs in hand: 2 of 3   Most out at once: 1   Moves: 1
      Can place: b   Can recall: a


      You somersault onto a cloud, and are gone.
      `)
  })
}

test "a file that's laid out by hand isn't taken for an outside edit" with scenarios {
  with_game(() => {
    write_file(
      "game.txt",
      "last-hairs 1\r\n\r\ncliff  3\r\nredo 3 a c e\r\n climb 1 b a c c a b\r\nclimb 3  a b d",
    )
    expect_sitting(
      "--save game.txt",
      "moves\nredo\nundo\nredo 2\nnext\ncliff 3\nquit\n",
      `
        == Cliff 3 of 10: The Dragon King's Steps ==
        You have one hair more than you need. A true king would leave it unplucked.

            ~~,~~
             (_)
             _f_
             / \
           @d@ _e_
           / \ / \
         @a@ @b@ _c_

        Hairs in hand: 2 of 5   Most out at once: 3   Moves: 3
        Can place: c   Can recall: a b d


        This climb: a b d
        Best climb: none


        You redo 1 move.

            ~~,~~
             (_)
             _f_
             / \
           @d@ _e_
           / \ / \
         _a_ @b@ _c_

        Hairs in hand: 3 of 5   Most out at once: 3   Moves: 4
        Can place: a c   Can recall: b


        You take back 1 move.

            ~~,~~
             (_)
             _f_
             / \
           @d@ _e_
           / \ / \
         @a@ @b@ _c_

        Hairs in hand: 2 of 5   Most out at once: 3   Moves: 3
        Can place: c   Can recall: a b d


        You redo 2 moves.

            ~~,~~
             (_)
             _f_
             / \
           @d@ _e_
           / \ / \
         _a_ @b@ @c@

        Hairs in hand: 2 of 5   Most out at once: 3   Moves: 5
        Can place: a e   Can recall: b c


        == Cliff 4 of 10: The Heavenly Stables ==
        As in any stable, the one at the bottom does most of the work.

          ~~,~~
           (_)
           _f_
            |
           _e_
           / \
         _d_  |
          |   |
         _c_  |
          |   |
         _b_  |
           \ /
           _a_

        Hairs in hand: 3 of 3   Most out at once: 0   Moves: 0
        Can place: a   Can recall: none


        == Cliff 3 of 10: The Dragon King's Steps ==
        You have one hair more than you need. A true king would leave it unplucked.

            ~~,~~
             (_)
             _f_
             / \
           @d@ _e_
           / \ / \
         _a_ @b@ @c@

        Hairs in hand: 2 of 5   Most out at once: 3   Moves: 5
        Can place: a e   Can recall: b c


        You somersault onto a cloud, and are gone.
        `,
    )

    expect_sitting(
      "--save game.txt",
      "moves\nredo 9\ncliffs\n",
      `
        == Cliff 3 of 10: The Dragon King's Steps ==
        You have one hair more than you need. A true king would leave it unplucked.

            ~~,~~
             (_)
             _f_
             / \
           @d@ _e_
           / \ / \
         _a_ @b@ @c@

        Hairs in hand: 2 of 5   Most out at once: 3   Moves: 5
        Can place: a e   Can recall: b c


        This climb: a b d a c
        Best climb: none


        You redo 1 move.

            ~~,~~
             (_)
             _f_
             / \
           @d@ @e@
           / \ / \
         _a_ @b@ @c@

        Hairs in hand: 1 of 5   Most out at once: 4   Moves: 6
        Can place: a f   Can recall: b c e


           1 [***] Flower-Fruit Mountain (3 hairs, 6 moves)
           2 [   ] The Water Curtain
        >  3 [   ] The Dragon King's Steps - climbing, 6 moves
           4 [   ] The Heavenly Stables
           5 [   ] The Gold-Banded Staff
           6 [   ] The Buddha's Palm
           7 [   ] Laozi's Furnace
           8 [   ] The Flaming Mountain
           9 [   ] The Cave of Silken Webs
          10 [   ] The Queen Mother's Orchard

        Stars: 3 of 30
        `,
    )
  })
}

test "a path through another player's folder leaves that player's save alone" with scenarios {
  with_game(() => {
    write_file("ann/game.txt", "\n  \n")
    write_file("ann/game.txt.lock", "")
    write_file("bob/game.txt", "last-hairs 1\ncliff 2\nbest 1 a b c c b a\n")
    expect_sitting(
      "--save bob/../ann/game.txt",
      "a\nrestart\na b\nquit\n",
      `
        == Cliff 1 of 10: Flower-Fruit Mountain ==
        Two doubles boost a third. Don't call them back too soon: he has to get down!

          ~~,~~
           (_)
           _c_
           / \
         _a_ _b_

        Hairs in hand: 3 of 3   Most out at once: 0   Moves: 0
        Can place: a b   Can recall: none


          ~~,~~
           (_)
           _c_
           / \
         @a@ _b_

        Hairs in hand: 2 of 3   Most out at once: 1   Moves: 1
        Can place: b   Can recall: a


        == Cliff 1 of 10: Flower-Fruit Mountain ==
        Two doubles boost a third. Don't call them back too soon: he has to get down!

          ~~,~~
           (_)
           _c_
           / \
         _a_ _b_

        Hairs in hand: 3 of 3   Most out at once: 0   Moves: 0
        Can place: a b   Can recall: none


          ~~,~~
           (_)
           _c_
           / \
         @a@ @b@

        Hairs in hand: 1 of 3   Most out at once: 2   Moves: 2
        Can place: c   Can recall: a b


        You somersault onto a cloud, and are gone.
        `,
    )

    expect read_file("ann/game.txt") == "last-hairs 1\ncliff 1\nclimb 1 a b\n"
    expect read_file("bob/game.txt") == "last-hairs 1\ncliff 2\nbest 1 a b c c b a\n"
    expect_sitting(
      "--save bob/game.txt",
      "cliffs\n",
      `
        == Cliff 2 of 10: The Water Curtain ==
        Three ledges, two hairs. Luckily, a double stays put when his helper leaves.

            ~~,~~
             (_)
             _c_
             /
           _b_
           /
         _a_

        Hairs in hand: 2 of 2   Most out at once: 0   Moves: 0
        Can place: a   Can recall: none


           1 [***] Flower-Fruit Mountain (3 hairs, 6 moves)
        >  2 [   ] The Water Curtain
           3 [   ] The Dragon King's Steps
           4 [   ] The Heavenly Stables
           5 [   ] The Gold-Banded Staff
           6 [   ] The Buddha's Palm
           7 [   ] Laozi's Furnace
           8 [   ] The Flaming Mountain
           9 [   ] The Cave of Silken Webs
          10 [   ] The Queen Mother's Orchard

        Stars: 3 of 30
        `,
    )

    expect_sitting(
      "--save ann/game.txt",
      "moves\nc c b a\ncliffs\n",
      `
        == Cliff 1 of 10: Flower-Fruit Mountain ==
        Two doubles boost a third. Don't call them back too soon: he has to get down!

          ~~,~~
           (_)
           _c_
           / \
         @a@ @b@

        Hairs in hand: 1 of 3   Most out at once: 2   Moves: 2
        Can place: c   Can recall: a b


        This climb: a b
        Best climb: none


        Every hair is back in place, and the peach is delicious.

          [*] Peach: picked
          [*] Hairs: 3, the fewest possible
          [*] Moves: 6, the fewest possible with 3 hairs

        [***] Heaven names you Great Sage, Equal of Heaven.

        This cliff is done. Type "next" to go on, or "restart" to climb it again.


        >  1 [***] Flower-Fruit Mountain (3 hairs, 6 moves)
           2 [   ] The Water Curtain
           3 [   ] The Dragon King's Steps
           4 [   ] The Heavenly Stables
           5 [   ] The Gold-Banded Staff
           6 [   ] The Buddha's Palm
           7 [   ] Laozi's Furnace
           8 [   ] The Flaming Mountain
           9 [   ] The Cave of Silken Webs
          10 [   ] The Queen Mother's Orchard

        Stars: 3 of 30
        `,
    )
  })
}

test "a save in a missing folder is named in the error" with scenarios {
  with_game(() => {
    run = run_command("--save nowhere/game.txt", input: "a\nquit\n")
    expect run.exit_code == 1 and run.stdout == "" and run.stderr.contains("nowhere/game.txt")
  })
}
