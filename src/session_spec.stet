// The terms that the claims in session.stet use. None of this is built into the game.
import ./command { Command }
import ./game { Game }
import ./levels { LevelNumber }
import ./rating { Rating }
import ./win { Win }

// The cliff that a command asks for, which may not exist.
pub spec fn destination(current: Int, typed: Command) -> Int? {
  match typed {
    :next => current + 1
    :go_to(number) => number
    else => none
  }
}

pub spec fn is_kept_or_beaten(
  before: Map<LevelNumber, Win>,
  climbs: Map<LevelNumber, Game>,
  after: Map<LevelNumber, Win>,
) -> Bool {
  every number: LevelNumber {
    after.get(number) == before.get(number)
      or (after.get(number) is some(win)
        and climbs.get(number) is some(climb)
        and win.puzzle == climb.puzzle
        and win.moves == climb.moves
        and not has_as_good(before, number, win.rating))
  }
}

pub spec fn has_as_good(best: Map<LevelNumber, Win>, number: LevelNumber, other: Rating) -> Bool {
  best.get(number) is some(kept) and kept.rating.is_as_good_as(other)
}
