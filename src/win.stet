// A climb that won, with the rating that it earned. Only a game that's won can make one.
import ./cliff { Ledge, start }
import ./game { Game }
import ./puzzle { Puzzle }
import ./rating { Rating, rate }
import ./solver { is_fewest_hairs, is_quickest }

pub type Win {
  pub readonly puzzle: Puzzle,
  pub readonly moves: List<Ledge>,
  pub readonly rating: Rating,
}
  // The moves are legal and they win, and each star is one that they earn.
  claim @puzzle.cliff.is_solution(@puzzle.allowance, start, @moves)
  claim @rating.hairs == @puzzle.cliff.peak(@moves) and @rating.moves == @moves.size
  claim is_fewest_hairs(@puzzle.cliff, @rating.fewest_hairs)
  claim @rating.has_move_star() == is_quickest(@puzzle.cliff, @rating.hairs, start, @moves)

pub fn Win.new(game: Game, rating: Rating) -> Win {
  proved require rate(game) == rating

  Win { puzzle: game.puzzle, moves: game.moves, rating }
}

// Returns none until the game is won.
pub fn Win.of(game: Game) -> Win? {
  claim (result is not none) == game.is_won()
  claim if result is some(win) {
    win.puzzle == game.puzzle and win.moves == game.moves and rate(game) == win.rating
  }

  Win(game, try rate(game))
}
