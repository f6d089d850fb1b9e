// The owner's sittings, as what's typed and what's answered. Each compares the whole output, letter
// for letter, with text that's written out here or in src/expected.tests.
import server/scenarios { CommandResult, read_file, run_command, write_file }
import ./expected {
  above, board, cliff_done, cliff_list, climbs, farewell, heading, help, last_cliff_done, look,
  not_understood, nothing_to_redo, peach_picked, picture, three_stars, title, verdict,
}
import ./helpers { with_game }

// A line that's typed, and its answer.
type Exchange = (Str, Text)

// `opening` is what's shown after the title and the help, before anything is typed. `unanswered` is
// any input that follows the last exchange.
fn expect_sitting(arguments: Str, opening: Str, exchanges: [Exchange], unanswered: Str = "") {
  var input = "", stdout = "\n{title}\n\n{help}\n\n{opening}\n\n"
  for (typed, answer) in exchanges {
    input.add("{typed}\n")
    stdout.add("\n{answer}\n\n")
  }

  expect run_command(arguments, input: input + unanswered) == CommandResult { stdout }
}

// Playing and choosing cliffs

test "each cliff keeps its climb until it's restarted" with scenarios {
  with_game(() => expect_sitting("", look(1), [
    ("a", board(1, "a")),
    ("next", look(2)),
    ("a b a c", above(peach_picked, board(2, "a b a c"))),
    ("cliff 3", look(3)),
    ("a b d", board(3, "a b d")),
    (
      "cliffs",
      cliff_list(stars: 0, [
        "   1 [   ] Flower-Fruit Mountain - climbing, 1 move",
        "   2 [   ] The Water Curtain - climbing, 4 moves",
        ">  3 [   ] The Dragon King's Steps - climbing, 3 moves",
      ]),
    ),
    ("restart", look(3)),
    ("cliff 2", look(2, "a b a c")),
    ("moves", climbs("a b a c", best: "none")),
    ("undo 2", above("You take back 2 moves.", board(2, "a b"))),
    ("cliff 1", look(1, "a")),
    (
      "cliffs",
      cliff_list(stars: 0, [
        ">  1 [   ] Flower-Fruit Mountain - climbing, 1 move",
        "   2 [   ] The Water Curtain - climbing, 2 moves",
      ]),
    ),
    ("quit", farewell),
  ]))
}

test "hints lead past refusals to a win, and then there are no more" with scenarios {
  no_hair = "You can't place a double on c: you have no hair left.\nNot played: c a"
  no_helper = "You can't recall the double on b: he needs help from a to get down."
  with_game(() => expect_sitting("", look(1), [
    ("cliff 2", look(2)),
    ("hint", "Guanyin whispers: place a double on a. Her way home takes 8 moves."),
    ("a b c a", above(no_hair, board(2, "a b"))),
    ("hint", "Guanyin whispers: recall the double on a. Her way home takes 6 moves."),
    ("a c", above(peach_picked, board(2, "a b a c"))),
    ("b", above(no_helper, board(2, "a b a c"))),
    ("c a b", board(2, "a b a c c a b")),
    ("hint", "Guanyin whispers: recall the double on a. Her way home takes 1 move."),
    ("a", three_stars(hairs: 2, moves: 8)),
    ("hint", cliff_done),
    ("b", cliff_done),
  ]))
}

test "each lesser rating has its title, and the climb with fewer hairs is the best" with scenarios {
  wasteful = "a b c d e a a a f f a a a e d c b a"
  wasteful_verdict = verdict(
    "[ ] Hairs: 5, but it can be done with 4",
    "[ ] Moves: 18, but it can be done in 14 with 5 hairs",
    "[*  ] Heaven names you Keeper of the Horses.",
  )

  quick = "a b d a c e f f e c a d b a"
  quick_verdict = verdict(
    "[ ] Hairs: 5, but it can be done with 4",
    "[*] Moves: 14, the fewest possible with 5 hairs",
    "[** ] Heaven names you Rider of the Somersault Cloud.",
  )

  lean = "a a a b d a c e c f f c e c a d b a"
  lean_verdict = verdict(
    "[*] Hairs: 4, the fewest possible",
    "[ ] Moves: 18, but it can be done in 16 with 4 hairs",
    "[** ] Heaven names you Handsome Monkey King.",
  )

  with_game(() => expect_sitting("", look(1), [
    ("cliff 3", look(3)),
    (wasteful, wasteful_verdict),
    ("restart", look(3)),
    (quick, quick_verdict),
    ("restart", look(3)),
    (lean, lean_verdict),
    ("restart", look(3)),
    (quick, quick_verdict),
    ("moves", climbs(quick, best: lean)),
    ("cliffs", cliff_list(stars: 2, [">  3 [** ] The Dragon King's Steps (4 hairs, 18 moves)"])),
  ]))
}

test "commands have other spellings, and nothing is answered after exit" with scenarios {
  no_helpers = "You can't place a double on j: he needs help from g, h and i to get up."
  with_game(
    () => expect_sitting(
      "",
      look(1),
      [
        ("  A  B ", board(1, "a b")),
        ("", look(1, "a b")),
        ("?", help),
        ("cliff", cliff_list(stars: 0, [">  1 [   ] Flower-Fruit Mountain - climbing, 2 moves"])),
        ("cliff 0", "The cliffs are 1 to 10."),
        ("cliff 11", "The cliffs are 1 to 10."),
        ("Cliff 6", look(6)),
        ("j", above(no_helpers, board(6))),
        ("cliff 10", look(10)),
        ("next", "This is the last cliff."),
        ("exit", farewell),
      ],
      unanswered: "a\n",
    )
  )
}

// Undo and redo

test "undos add up, and redo steps forward through them" with scenarios {
  with_game(() => expect_sitting("", look(1), [
    ("redo", nothing_to_redo),
    ("next", look(2)),
    ("a b a c c", above(peach_picked, board(2, "a b a c c"))),
    ("undo 2", above("You take back 2 moves.", board(2, "a b a"))),
    ("undo 3", above("You take back 3 moves.", board(2))),
    ("redo", above("You redo 1 move.", board(2, "a"))),
    ("redo 3", above("You redo 3 moves.", board(2, "a b a c"))),
    ("moves", climbs("a b a c", best: "none")),
    ("redo 99", above("You redo 1 move.", board(2, "a b a c c"))),
    ("redo", nothing_to_redo),
    ("moves", climbs("a b a c c", best: "none")),
  ]))
}

test "a win can be taken back and redone" with scenarios {
  with_game(() => expect_sitting("", look(1), [
    ("a b c c b a", three_stars(hairs: 3, moves: 6)),
    ("redo", nothing_to_redo),
    ("undo 50", above("You take back 6 moves.", board(1))),
    ("moves", climbs("none", best: "a b c c b a")),
    ("redo 4", above("You redo 4 moves.", board(1, "a b c c"))),
    (
      "cliffs",
      cliff_list(stars: 3, [
        ">  1 [***] Flower-Fruit Mountain (3 hairs, 6 moves) - climbing, 4 moves",
      ]),
    ),
    ("redo 2", above("You redo 2 moves.", three_stars(hairs: 3, moves: 6))),
    ("redo", nothing_to_redo),
    ("moves", climbs("a b c c b a", best: "a b c c b a")),
  ]))
}

test "a typed move or a restart leaves nothing to redo" with scenarios {
  with_game(() => expect_sitting("", look(1), [
    ("a b c", above(peach_picked, board(1, "a b c"))),
    ("undo 2", above("You take back 2 moves.", board(1, "a"))),
    ("b", board(1, "a b")),
    ("redo", nothing_to_redo),
    ("moves", climbs("a b", best: "none")),
    ("undo 2", above("You take back 2 moves.", board(1))),
    ("redo", above("You redo 1 move.", board(1, "a"))),
    ("restart", look(1)),
    ("redo", nothing_to_redo),
    ("a b", board(1, "a b")),
    ("undo 2", above("You take back 2 moves.", board(1))),
    (
      "b c a",
      above(
        "You can't place a double on c: he needs help from a to get up.\nNot played: c a",
        board(1, "b"),
      ),
    ),
    ("redo", nothing_to_redo),
    ("moves", climbs("b", best: "none")),
  ]))
}

test "undone moves outlast refused moves and a visit to another cliff" with scenarios {
  with_game(() => expect_sitting("", look(1), [
    ("cliff 2", look(2)),
    ("a b a", board(2, "a b a")),
    ("undo 2", above("You take back 2 moves.", board(2, "a"))),
    ("c", above("You can't place a double on c: he needs help from b to get up.", board(2, "a"))),
    (
      "z a",
      above(
        "You can't place a double on z: the ledges here are a to c.\nNot played: z a",
        board(2, "a"),
      ),
    ),
    ("abc", not_understood),
    ("look", look(2, "a")),
    ("cliff 5", look(5)),
    (
      "cliffs",
      cliff_list(stars: 0, [
        "   2 [   ] The Water Curtain - climbing, 1 move",
        ">  5 [   ] The Gold-Banded Staff",
      ]),
    ),
    ("cliff 2", look(2, "a")),
    ("redo 2", above("You redo 2 moves.", board(2, "a b a"))),
    ("moves", climbs("a b a", best: "none")),
  ]))
}

test "redo's words are read as undo's are, and the help lists it" with scenarios {
  with_game(() => expect_sitting("", look(1), [
    ("a b", board(1, "a b")),
    ("undo 2", above("You take back 2 moves.", board(1))),
    ("redo 0", not_understood),
    ("redo 1 2", not_understood),
    ("help", help),
    ("redo 1", above("You redo 1 move.", board(1, "a"))),
    ("quit", farewell),
  ]))
}

// Coming back to a save

test "a second sitting carries on from the first" with scenarios {
  with_game(() => {
    expect_sitting("--save game.txt", look(1), [
      ("a b c c b a", three_stars(hairs: 3, moves: 6)),
      ("restart", look(1)),
      ("b a c c a b", three_stars(hairs: 3, moves: 6)),
      ("moves", climbs("b a c c a b", best: "a b c c b a")),
      ("next", look(2)),
      ("a b a c", above(peach_picked, board(2, "a b a c"))),
    ])

    expect_sitting("--save game.txt", look(2, "a b a c"), [
      ("moves", climbs("a b a c", best: "none")),
      ("undo", above("You take back 1 move.", board(2, "a b a"))),
      ("c c a b a", three_stars(hairs: 2, moves: 8)),
      ("cliff 1", above(heading(1), three_stars(hairs: 3, moves: 6))),
      ("undo 6", above("You take back 6 moves.", board(1))),
      ("moves", climbs("none", best: "a b c c b a")),
      (
        "cliffs",
        cliff_list(stars: 6, [
          ">  1 [***] Flower-Fruit Mountain (3 hairs, 6 moves)",
          "   2 [***] The Water Curtain (2 hairs, 8 moves)",
        ]),
      ),
      ("quit", farewell),
    ])
  })
}

// The best climb of the last cliff, but for its last three moves, which are "e b f".
const most_of_cliff_10 = "b e f i e a b d a f h k h a d a b e b f i a f b e b c d a g c a d a j l j"
  + " m m j l a j d a c g a c b d a e b f i f b e a b d a h k a h b d a e f i"

test "a file that was written by hand gives the stars that its moves earn" with scenarios {
  by_hand = """
    last-hairs 1
    cliff 10

    climb 1 b a c c a b
    climb  10  {most_of_cliff_10} e b f
    best 1 a b c c b a
    best 2 a a a b a c c a b a
    climb 2 a

    """
  opening = above(heading(10), three_stars(hairs: 4, moves: 76, onward: last_cliff_done))
  with_game(() => {
    write_file("game.txt", by_hand)
    expect_sitting("--save game.txt", opening, [
      (
        "cliffs",
        cliff_list(stars: 8, [
          "   1 [***] Flower-Fruit Mountain (3 hairs, 6 moves)",
          "   2 [** ] The Water Curtain (2 hairs, 10 moves) - climbing, 1 move",
          "> 10 [***] The Queen Mother's Orchard (4 hairs, 76 moves)",
        ]),
      ),
      ("cliff 1", above(heading(1), three_stars(hairs: 3, moves: 6))),
      ("moves", climbs("b a c c a b", best: "a b c c b a")),
      ("next", look(2, "a")),
      ("moves", climbs("a", best: "a a a b a c c a b a")),
    ])
  })
}

test "a win that's first reached by redo earns its stars then" with scenarios {
  by_hand =
    "last-hairs 1\ncliff 10\nredo 10 e b f\nredo 1 a b c c b a\nclimb 10 {most_of_cliff_10}\n"
  opening = """
    {heading(10)}

    {picture(10, doubles: "b e f", is_picked: true)}

    Hairs in hand: 2 of 5   Most out at once: 4   Moves: 73   Peach: picked
    Can place: a c i   Can recall: b e f
    """
  last_win = three_stars(hairs: 4, moves: 76, onward: last_cliff_done)
  with_game(() => {
    write_file("game.txt", by_hand)
    expect_sitting("--save game.txt", opening, [
      (
        "cliffs",
        cliff_list(stars: 0, ["> 10 [   ] The Queen Mother's Orchard - climbing, 73 moves"]),
      ),
      ("redo 99", above("You redo 3 moves.", last_win)),
      ("cliff 1", look(1)),
      ("moves", climbs("none", best: "none")),
      ("redo 6", above("You redo 6 moves.", three_stars(hairs: 3, moves: 6))),
      (
        "cliffs",
        cliff_list(stars: 6, [
          ">  1 [***] Flower-Fruit Mountain (3 hairs, 6 moves)",
          "  10 [***] The Queen Mother's Orchard (4 hairs, 76 moves)",
        ]),
      ),
    ])
  })
}

test "a file that's laid out by hand isn't taken for an outside edit" with scenarios {
  by_hand = "last-hairs 1\r\n\r\ncliff  3\r\nredo 3 a c e\r\n climb 1 b a c c a b\r\nclimb 3  a b d"
  with_game(() => {
    write_file("game.txt", by_hand)
    expect_sitting("--save game.txt", look(3, "a b d"), [
      ("moves", climbs("a b d", best: "none")),
      ("redo", above("You redo 1 move.", board(3, "a b d a"))),
      ("undo", above("You take back 1 move.", board(3, "a b d"))),
      ("redo 2", above("You redo 2 moves.", board(3, "a b d a c"))),
      ("next", look(4)),
      ("cliff 3", look(3, "a b d a c")),
      ("quit", farewell),
    ])

    expect_sitting("--save game.txt", look(3, "a b d a c"), [
      ("moves", climbs("a b d a c", best: "none")),
      ("redo 9", above("You redo 1 move.", board(3, "a b d a c e"))),
      (
        "cliffs",
        cliff_list(stars: 3, [
          "   1 [***] Flower-Fruit Mountain (3 hairs, 6 moves)",
          ">  3 [   ] The Dragon King's Steps - climbing, 6 moves",
        ]),
      ),
    ])
  })
}

test "a path through another player's folder leaves that player's save alone" with scenarios {
  bobs_file = "last-hairs 1\ncliff 2\nbest 1 a b c c b a\n"
  with_game(() => {
    write_file("ann/game.txt", "\n  \n")
    write_file("ann/game.txt.lock", "")
    write_file("bob/game.txt", bobs_file)
    expect_sitting("--save bob/../ann/game.txt", look(1), [
      ("a", board(1, "a")),
      ("restart", look(1)),
      ("a b", board(1, "a b")),
      ("quit", farewell),
    ])

    expect read_file("ann/game.txt") == "last-hairs 1\ncliff 1\nclimb 1 a b\n"
    expect read_file("bob/game.txt") == bobs_file
    expect_sitting("--save bob/game.txt", look(2), [
      (
        "cliffs",
        cliff_list(stars: 3, [
          "   1 [***] Flower-Fruit Mountain (3 hairs, 6 moves)",
          ">  2 [   ] The Water Curtain",
        ]),
      ),
    ])

    expect_sitting("--save ann/game.txt", look(1, "a b"), [
      ("moves", climbs("a b", best: "none")),
      ("c c b a", three_stars(hairs: 3, moves: 6)),
      ("cliffs", cliff_list(stars: 3, [">  1 [***] Flower-Fruit Mountain (3 hairs, 6 moves)"])),
    ])
  })
}

// Saves that are refused

fn expect_refused(contents: Str, complaint: Str) {
  write_file("game.txt", contents)
  expect run_command("--save game.txt", input: "cliffs\n")
    == CommandResult { exit_code: 1, stderr: "last-hairs: game.txt: {complaint}\n" }
  expect read_file("game.txt") == contents
}

test "a bad file is refused at its first bad line" with scenarios {
  (contents, complaint) = each(
    (
      "last-hairs 1\ncliff 1\n\nclimb 1 a b c a c\n",
      "line 4: move 5 is refused. You can't recall the double on c: he needs help from a to get down.",
    ),
    (
      "last-hairs 1\ncliff 2\nbest 1 a b c c b a\nbest 3 a b d\nclimb 11 a\n",
      "line 4: this best doesn't win",
    ),
    (
      "last-hairs 1\ncliff 2\nbest 2 a b c c b a\n",
      "line 3: move 3 is refused. You can't place a double on c: you have no hair left.",
    ),
    ("peaches\nplums\n", `line 1: expected "last-hairs 1"`),
  )

  with_game(() => expect_refused(contents, complaint))
}

test "a redo line is judged by a climb that comes after it, unless that's bad" with scenarios {
  (contents, complaint) = each(
    (
      "last-hairs 1\ncliff 1\nredo 1 c\nplums\nclimb 1 a\n",
      "line 3: move 1 is refused. You can't place a double on c: he needs help from b to get up.",
    ),
    (
      "last-hairs 1\ncliff 1\nredo 1 c\nclimb 1 a z\n",
      "line 4: move 2 is refused. You can't place a double on z: the ledges here are a to c.",
    ),
    (
      "last-hairs 1\ncliff 1\nredo 1 c\nclimb 1 a b\nclimb 1 a b\n",
      "line 5: cliff 1 already has a climb",
    ),
  )

  with_game(() => expect_refused(contents, complaint))
}

test "a save in a missing folder is named in the error" with scenarios {
  with_game(() => {
    run = run_command("--save nowhere/game.txt", input: "a\nquit\n")
    expect run.exit_code == 1 and run.stdout == "" and run.stderr.contains("nowhere/game.txt")
  })
}
