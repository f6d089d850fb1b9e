// The terms that the claims in session.stet use. None of this is built into the game.
import ./cliff { Ledge }
import ./command { Command, Count }
import ./game { Game }
import ./levels { LevelNumber }
import ./rating { Rating }
import ./win { Win }

// The cliff that a command asks for, which may not exist.
pub spec fn destination(current: Int, typed: Command) -> Int? {
  match typed {
    :next => current + 1
    :go_to(number) => number
    else => none
  }
}

// Just the line's moves were made, in order, and only a win or an illegal move cut them short.
// If any was made, there's nothing left to redo.
pub spec fn is_line_played(before: Game, ledges: [Ledge], after: Game) -> Bool {
  played = after.moves.size - before.moves.size
  0 <= played <= ledges.size
    and after.moves == before.moves + ledges[..played]
    and (if played == 0 { after.undone == before.undone } else { after.undone.is_empty() })
    and if played < ledges.size and not after.position.is_won() {
      not after.puzzle.cliff.is_legal(after.puzzle.allowance, after.position, ledges[played])
    }
}

pub spec fn is_undone(before: Game, count: Count, after: Game) -> Bool {
  after.moves == before.moves[..max(before.moves.size - count, 0)]
    and after.route() == before.route()
    and after.puzzle == before.puzzle
}

pub spec fn is_redone(before: Game, count: Count, after: Game) -> Bool {
  after.moves.size == before.moves.size + min(count, before.undone.size)
    and after.route() == before.route()
    and after.puzzle == before.puzzle
}

// Taking back some moves and redoing as many leaves the climb exactly as it was.
pub proof fn redo_restores(first: Game, count: Count, between: Game, last: Game) {
  require count <= first.moves.size
  require is_undone(first, count, between), is_redone(between, count, last)
  claim last == first
}

pub spec fn is_kept_or_beaten(
  before: Map<LevelNumber, Win>,
  climbs: Map<LevelNumber, Game>,
  after: Map<LevelNumber, Win>,
) -> Bool {
  every number: LevelNumber {
    after.get(number) == before.get(number)
      or (after.get(number) is some(win)
        and climbs.get(number) is some(climb)
        and win.puzzle == climb.puzzle
        and win.moves == climb.moves
        and not has_as_good(before, number, win.rating))
  }
}

pub spec fn has_as_good(best: Map<LevelNumber, Win>, number: LevelNumber, other: Rating) -> Bool {
  best.get(number) is some(kept) and kept.rating.is_as_good_as(other)
}
