// A climb that won, with the rating that it earned. Only a game that's won can make one.
import ./cliff { Ledge }
import ./game { Game }
import ./puzzle { Puzzle }
import ./rating { Rating, rate }

pub type Win {
  pub readonly puzzle: Puzzle,
  pub readonly moves: List<Ledge>,
  pub readonly rating: Rating,
}

// Returns none until the game is won.
pub fn Win.of(game: Game) -> Win? {
  claim (result is not none) == game.is_won()
  claim if result is some(win) {
    win.puzzle == game.puzzle and win.moves == game.moves and rate(game) == win.rating
  }

  rating = try rate(game)
  Win { puzzle: game.puzzle, moves: game.moves, rating }
}
