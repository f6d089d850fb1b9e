import ./helpers { after, ladder }
import ./puzzle { Budget, Puzzle }

test "a hint leaves the spare hair alone, unless it has been used already" {
  expect best_finish(ladder(:roomy)) == [0, 1, 0, 2, 2, 0, 1, 0]
  expect best_finish(after(ladder(:roomy), [0, 1, 2])) == [2, 1, 0]
}

// Each bit of `links` says whether one of six ledges helps one of those above it.
fn cliff_of(links: u16) -> Cliff {
  var helpers = List.filled(6, List<Ledge>()), bits = links
  for ledge in 0..6 {
    for lower in 0..ledge {
      if bits % 2 == 1 { helpers[ledge].push(lower) }
      bits /= 2
    }
  }

  Cliff { helpers }
}

test "hints win on any cliff, after any wandering" (links: u16, budget: Budget, choices: List<u8>) {
  var game = Game(Puzzle.solve(cliff_of(links), budget))
  for choice in choices {
    legal = game.puzzle.cliff.legal_moves(game.puzzle.allowance, game.position)
    game.play(legal[choice % legal.size])
  }

  for left in reverse 0..best_finish(game).size {
    game.play(best_finish(game)[0])
    expect best_finish(game).size == left
  }

  expect game.is_won()
}
