// A climb is a game on one of the numbered cliffs, which goes no further than its win.
import ./cliff { Ledge, Refusal, start }
import ./command { Count }
import ./game { Game }
import ./levels { LevelNumber, diagram_of, level }
import ./puzzle { Puzzle }

pub fn new_game(number: LevelNumber) -> Game {
  claim is_climb_on(number, result) and result.route().is_empty()

  Game(Puzzle.solve(diagram_of(number).cliff, level(number).budget))
}

// Plays the moves in turn, until one is refused or the game is won. Returns how many were played,
// and why the next one was refused, if it was.
pub fn play_line(edit game: Game, ledges: [Ledge]) -> (Int, Refusal?) {
  proved require not game.position.is_won() and has_no_move_after_a_win(game)
  claim game.puzzle == (old game).puzzle and has_no_move_after_a_win(game)
  claim is_line_played(old game, ledges, game)
  claim result.0 == game.moves.size - (old game).moves.size
  claim if result.1 is some(refusal) {
    result.0 < ledges.size
      and game.puzzle.cliff.is_reason(
        game.puzzle.allowance,
        game.position,
        ledges[result.0],
        refusal,
      )
  }

  for at, ledge in ledges {
    invariant game.moves == (old game).moves + ledges[..at]
    invariant game.puzzle == (old game).puzzle and not game.position.is_won()

    game.play(ledge) catch refusal { return (at, refusal) }
    if game.is_won() { return (at + 1, none) }
  }

  (ledges.size, none)
}

// Takes back this many moves, or all of them if there are fewer. Returns how many that was.
pub fn undo_up_to(edit game: Game, count: Count) -> Int {
  claim is_undone(old game, count, game) and result == min(count, (old game).moves.size)

  var undone = 0
  while undone < count and game.undo() is not none { undone += 1 }
  undone
}

// Brings back this many undone moves, or all of them if there are fewer. Returns how many that was.
pub fn redo_up_to(edit game: Game, count: Count) -> Int {
  claim is_redone(old game, count, game) and result == min(count, (old game).undone.size)

  var redone = 0
  while redone < count and game.redo() is not none { redone += 1 }
  redone
}

// The puzzle is this cliff as it's drawn, with its budget.
pub spec fn is_puzzle_of(number: LevelNumber, given: Puzzle) -> Bool {
  given.cliff == diagram_of(number).cliff and given.budget == level(number).budget
}

pub spec fn is_climb_on(number: LevelNumber, climb: Game) -> Bool {
  is_puzzle_of(number, climb.puzzle) and has_no_move_after_a_win(climb)
}

// This covers the undone moves too, so redo can't carry on past a win.
pub spec fn has_no_move_after_a_win(climb: Game) -> Bool {
  every at in 0..climb.route().size {
    not climb.puzzle.cliff.end(start, climb.route()[..at]).is_won()
  }
}

// Just the line's moves were made, in order, and only a win or an illegal move cut them short.
// If any was made, there's nothing left to redo.
pub spec fn is_line_played(before: Game, ledges: [Ledge], after: Game) -> Bool {
  played = after.moves.size - before.moves.size
  0 <= played <= ledges.size
    and after.moves == before.moves + ledges[..played]
    and (if played == 0 { after.undone == before.undone } else { after.undone.is_empty() })
    and if played < ledges.size and not after.position.is_won() {
      not after.puzzle.cliff.is_legal(after.puzzle.allowance, after.position, ledges[played])
    }
}

pub spec fn is_undone(before: Game, count: Count, after: Game) -> Bool {
  after.moves == before.moves[..max(before.moves.size - count, 0)]
    and after.route() == before.route()
    and after.puzzle == before.puzzle
}

pub spec fn is_redone(before: Game, count: Count, after: Game) -> Bool {
  after.moves.size == before.moves.size + min(count, before.undone.size)
    and after.route() == before.route()
    and after.puzzle == before.puzzle
}

// Taking back some moves and redoing as many leaves the climb exactly as it was.
pub proof fn redo_restores(first: Game, count: Count, between: Game, last: Game) {
  require count <= first.moves.size
  require is_undone(first, count, between), is_redone(between, count, last)
  claim last == first
}
