// One attempt at a puzzle. Only this module can move a hair or a double.
import ./cliff { Ledge, Position, Refusal, beginning_is_legal, start }
import ./puzzle { Hairs, Puzzle }

// What undo restores.
type Snapshot { position: Position, in_hand: Hairs, most_out: Hairs }

pub type Game {
  pub readonly puzzle: Puzzle,
  pub readonly position: Position,
  pub readonly in_hand: Hairs,
  pub readonly most_out: Hairs,
  pub readonly moves: List<Ledge>,
  pub readonly undone: List<Ledge>,  // the moves that can be redone, with the next one last
  past: List<Snapshot>,
}
  // No hair is ever gained or lost.
  claim @in_hand + @position.doubles() == @puzzle.allowance

  // The moves on record are legal, and they lead to what's on the cliff.
  claim @puzzle.cliff.allows(@puzzle.allowance, start, @moves)
  claim @position == @puzzle.cliff.end(start, @moves)
  claim @most_out == @puzzle.cliff.peak(@moves)

  // So are the moves that can be redone, each in its turn.
  claim @puzzle.cliff.allows(@puzzle.allowance, start, @route())

  // There's a snapshot from just before each move.
  claim @past.size == @moves.size and every at, snapshot in @past {
    snapshot.position == @puzzle.cliff.end(start, @moves[..at])
      and snapshot.in_hand + snapshot.position.doubles() == @puzzle.allowance
      and snapshot.most_out == @puzzle.cliff.peak(@moves[..at])
  }

  claim every method { @puzzle == old @puzzle }

  // No double appears or leaves unless all of its helpers are in place, both before and after.
  claim every method {
    every ledge, helpers in @puzzle.cliff.helpers {
      if @position.occupied[ledge] != (old @position).occupied[ledge] {
        every helper in helpers {
          (old @position).occupied[helper] and @position.occupied[helper]
        }
      }
    }
  }

// The moves that have been made, and then those that can be redone.
pub spec fn Game.route(self) -> [Ledge] { @moves + @undone.reversed() }

pub fn Game.new(take puzzle: Puzzle) -> Game {
  claim result.puzzle == old puzzle and result.route().is_empty()

  in_hand = puzzle.allowance
  Game { puzzle, position: start, in_hand, most_out: 0, moves: [], undone: [], past: [] }
}

pub fn Game.is_won(self) -> Bool {
  claim result == (@moves.has(@puzzle.cliff.top()) and @in_hand == @puzzle.allowance)

  @position.is_won()
}

// Places a double on the ledge, or recalls the one that's there. That leaves nothing to redo.
pub fn Game.play(edit self, ledge: Ledge) {
  claim succeeds == @puzzle.cliff.is_legal(@puzzle.allowance, old @position, ledge)
  claim if succeeds { @moves == old @moves + [ledge] } else { self == old self }
  claim if succeeds { @undone.is_empty() }
  claim if fails Refusal(refusal) {
    @puzzle.cliff.is_reason(@puzzle.allowance, @position, ledge, refusal)
  }

  if @puzzle.cliff.refusal(@position, @in_hand, ledge) is some(refusal) { fail refusal }
  @undone.clear()
  @past.push(Snapshot { position: @position, in_hand: @in_hand, most_out: @most_out })
  @in_hand += if @position.occupied[ledge] { 1 } else { -1 }
  @position = @puzzle.cliff.after(@position, ledge)
  @most_out = max(@most_out, @position.doubles())
  @moves.push(ledge)
}

// Takes back the last move, and returns it. If that move picked the peach, the peach goes back too.
pub fn Game.undo(edit self) -> Ledge? {
  claim if result is some(ledge) { @moves + [ledge] == old @moves }
  claim if result is none { self == old self and @moves.is_empty() }
  claim @route() == (old self).route()

  ledge = try @moves.pop()
  snapshot = @past.remove(@past.size - 1)
  @position = snapshot.position
  @in_hand = snapshot.in_hand
  @most_out = snapshot.most_out
  @undone.push(ledge)
  ledge
}

// Plays the move that was last taken back, and returns it.
pub fn Game.redo(edit self) -> Ledge? {
  claim if result is some(ledge) { @moves == old @moves + [ledge] }
  claim if result is none { self == old self and @undone.is_empty() }
  claim @route() == (old self).route()

  proof beginning_is_legal(@puzzle.cliff, @puzzle.allowance, @route(), @moves.size + 1)
  ledge = try @undone.pop()

  // `play` clears the undone moves, so the rest are set aside and put back afterward.
  rest = replace(edit @undone, [])

  // This shows that the panic can't happen.
  prove @puzzle.cliff.is_legal(@puzzle.allowance, @position, ledge)
  @play(ledge) catch _ { panic("a move that was taken back can be played again") }
  @undone = rest
  ledge
}
