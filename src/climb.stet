// A climb is a game on one of the numbered cliffs, which goes no further than its win.
import ./cliff { start }
import ./game { Game }
import ./levels { LevelNumber, diagram_of, level }
import ./puzzle { Puzzle }

pub fn new_game(number: LevelNumber) -> Game {
  claim is_climb_on(number, result) and result.route().is_empty()

  Game(Puzzle.solve(diagram_of(number).cliff, level(number).budget))
}

// The puzzle is this cliff as it's drawn, with its budget.
pub spec fn is_puzzle_of(number: LevelNumber, given: Puzzle) -> Bool {
  given.cliff == diagram_of(number).cliff and given.budget == level(number).budget
}

pub spec fn is_climb_on(number: LevelNumber, climb: Game) -> Bool {
  is_puzzle_of(number, climb.puzzle) and has_no_move_after_a_win(climb)
}

// This covers the undone moves too, so redo can't carry on past a win.
pub spec fn has_no_move_after_a_win(climb: Game) -> Bool {
  every at in 0..climb.route().size {
    not climb.puzzle.cliff.end(start, climb.route()[..at]).is_won()
  }
}
