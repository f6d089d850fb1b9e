// Finds the way to win from the middle of a game. There always is one, since moves are reversible.
import ./cliff { Cliff, Ledge, Position, first_move, peak_is_enough, spare_hairs_do_no_harm, start }
import ./game { Game }
import ./solver { Attempt, is_hopeless, is_quickest, quickest }

// The best finish is the quickest that spends no more hairs than the player has to, or already has.
pub spec fn is_best_finish(game: Game, moves: [Ledge]) -> Bool {
  puzzle = game.puzzle
  hairs = max(puzzle.cliff.peak(game.moves), puzzle.fewest_hairs)
  puzzle.cliff.is_solution(puzzle.allowance, game.position, moves)
    and is_quickest(puzzle.cliff, hairs, game.position, moves)
}

pub fn best_finish(game: Game) -> List<Ledge> {
  claim is_best_finish(game, result)

  puzzle = game.puzzle
  hairs = max(game.most_out, puzzle.fewest_hairs)
  proof peak_is_enough(puzzle.cliff, puzzle.allowance, hairs, game.moves)
  proof never_stuck(game, hairs)
  finish = quickest(puzzle.cliff, hairs, game.position)

  // This shows that the panic can't happen.
  prove finish is not none
  moves = finish else panic("a climb can always be retraced")
  proof spare_hairs_do_no_harm(puzzle.cliff, hairs, puzzle.allowance, game.position, moves)
  moves
}

// The player can always retrace their moves, and then follow a solution from the start.
pub proof fn never_stuck(game: Game, hairs: Int) {
  require hairs >= game.puzzle.fewest_hairs, hairs >= game.puzzle.cliff.peak(game.moves)
  claim not is_hopeless(game.puzzle.cliff, hairs, game.position)

  puzzle = game.puzzle
  peak_is_enough(puzzle.cliff, puzzle.allowance, hairs, game.moves)
  prove every attempt: Attempt {
    if puzzle.cliff.is_solution(puzzle.fewest_hairs, start, attempt.moves) {
      not is_hopeless(puzzle.cliff, hairs, game.position)
    }
  } by {
    spare_hairs_do_no_harm(puzzle.cliff, puzzle.fewest_hairs, hairs, start, attempt.moves)
    retrace(puzzle.cliff, hairs, game.moves, attempt.moves)
  }
}

proof fn retrace(cliff: Cliff, hairs: Int, played: [Ledge], solution: [Ledge]) {
  require hairs >= 0, cliff.allows(hairs, start, played), cliff.is_solution(hairs, start, solution)
  claim cliff.is_solution(hairs, cliff.end(start, played), played.reversed() + solution)

  last = played.last() else return
  earlier = played[..played.size - 1]
  rest = earlier.reversed() + solution
  here = cliff.end(start, played)
  retrace(cliff, hairs, earlier, solution)
  peak_is_enough(cliff, hairs, hairs, earlier)
  prove cliff.is_legal(hairs, here, last)
  peach_changes_no_move(cliff, hairs, cliff.end(start, earlier), cliff.after(here, last), rest)
  first_move(cliff, hairs, here, last, rest)
  prove played.reversed() + solution == [last] + rest
}

proof fn peach_changes_no_move(cliff: Cliff, hairs: Int, a: Position, b: Position, moves: [Ledge]) {
  require a.occupied == b.occupied
  claim cliff.end(a, moves).occupied == cliff.end(b, moves).occupied
  claim cliff.allows(hairs, a, moves) == cliff.allows(hairs, b, moves)
}
