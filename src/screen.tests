import ./cliff { Cliff }
import ./climb { new_game }
import ./helpers { after }
import ./levels { diagram_of }
import ./puzzle { Puzzle }

test "the board shows the doubles, the hairs and the legal moves" {
  expect board(diagram_of(3), after(new_game(3), [0, 1, 3, 0])) == `
        ~~,~~
         (_)
         _f_
         / \
       @d@ _e_
       / \ / \
     _a_ @b@ _c_

    Hairs in hand: 3 of 5   Most out at once: 3   Moves: 4
    Can place: a c   Can recall: b
    `
}

test "a refusal names just the helpers that are missing" {
  expect refused(new_game(6), 9, :missing_helpers)
    == "You can't place a double on j: he needs help from g, h and i to get up."
  expect refused(after(new_game(1), [0, 1, 2, 0]), 2, :missing_helpers)
    == "You can't recall the double on c: he needs help from a to get down."
}

test "the verdict says what a missing star would take" {
  expect verdict(Rating { hairs: 5, fewest_hairs: 4, moves: 18, fewest_moves: 14 }) == """
    Every hair is back in place, and the peach is delicious.

      [*] Peach: picked
      [ ] Hairs: 5, but it can be done with 4
      [ ] Moves: 18, but it can be done in 14 with 5 hairs

    [*  ] Heaven names you Keeper of the Horses.
    """
}

test "each star stands beside what earned it" {
  text = verdict(Rating { hairs: 5, fewest_hairs: 4, moves: 14, fewest_moves: 14 })
  expect text.contains("[ ] Hairs: 5") and text.contains("[*] Moves: 14, the fewest possible")
  expect text.ends_with("[** ] Heaven names you Rider of the Somersault Cloud.")
}

test "a climb with one hair is rated in the singular" {
  text = verdict(Rating { hairs: 1, fewest_hairs: 1, moves: each(2, 4), fewest_moves: 2 })
  expect text.contains(" with 1 hair\n")

  game = after(Game(Puzzle.solve(Cliff { helpers: [[]] }, :tight)), [0, 0])
  var best = Map<LevelNumber, Win>()
  best[1] = Win.of(game) else panic("up and down wins on a cliff of one ledge")
  expect scoreboard(best, Map(), 1).contains("(1 hair, 2 moves)")
}
