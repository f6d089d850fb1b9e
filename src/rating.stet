// Rates a finished climb by its hairs and its moves.
import ./cliff { Ledge, peak_is_enough, start }
import ./game { Game }
import ./solver { is_fewest_hairs, is_hopeless, is_quickest, quickest }

pub data Rating {
  hairs: Int,  // the most doubles that were out at once
  fewest_hairs: Int,
  moves: Int,
  fewest_moves: Int,  // for a climb with `hairs` hairs
}

pub fn Rating.has_hair_star(self) -> Bool { @hairs == @fewest_hairs }

pub fn Rating.has_move_star(self) -> Bool { @moves == @fewest_moves }

// The first star is for the peach.
pub fn Rating.stars(self) -> Int {
  claim 1 <= result <= 3
  claim (result == 3) == (@has_hair_star() and @has_move_star())
  claim (result > 1) == (@has_hair_star() or @has_move_star())

  1 + Int(@has_hair_star()) + Int(@has_move_star())
}

// Stars come first, then hairs, and then moves.
pub spec fn Rating.is_as_good_as(self, other: Rating) -> Bool {
  if @stars() != other.stars() { return @stars() > other.stars() }
  if @hairs != other.hairs { return @hairs < other.hairs }
  @moves <= other.moves
}

pub fn Rating.beats(self, other: Rating) -> Bool {
  claim result == not other.is_as_good_as(self)

  (-@stars(), @hairs, @moves) < (-other.stars(), other.hairs, other.moves)
}

// Returns none until the game is won.
pub fn rate(game: Game) -> Rating? {
  spec climbed = game.puzzle.cliff
  claim (result is not none) == game.is_won()
  claim if result is some(rating) {
    rating.hairs == climbed.peak(game.moves) and rating.moves == game.moves.size
  }

  // A star is withheld exactly when there's a better climb.
  claim if result is some(rating) {
    rating.has_hair_star() == every fewer in 0..rating.hairs { is_hopeless(climbed, fewer, start) }
  }

  claim if result is some(rating) {
    rating.has_move_star() == is_quickest(climbed, rating.hairs, start, game.moves)
  }

  // "It can be done with 4" and "it can be done in 14" are true, and neither can be bettered.
  claim if result is some(rating) { is_fewest_hairs(climbed, rating.fewest_hairs) }
  claim if result is some(rating) {
    any climb: List<Ledge> {
      is_quickest(climbed, rating.hairs, start, climb) and climb.size == rating.fewest_moves
    }
  }

  claim if result is some(rating) {
    rating.fewest_hairs <= rating.hairs and rating.fewest_moves <= rating.moves
  }

  if not game.is_won() { return none }
  puzzle = game.puzzle
  hairs = game.most_out
  proof peak_is_enough(puzzle.cliff, puzzle.allowance, hairs, game.moves)
  found = quickest(puzzle.cliff, hairs, start)

  // This shows that the panic can't happen.
  prove found is not none
  best = found else panic("the player has just found a solution")
  Rating {
    hairs,
    fewest_hairs: puzzle.fewest_hairs,
    moves: game.moves.size,
    fewest_moves: best.size,
  }
}
