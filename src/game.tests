import ./helpers { after, ladder }

test "the game is won once the peach is picked and every hair is back" {
  var game = after(ladder(:tight), [0, 1, 0, 2, 2, 0, 1])
  expect game.position.has_peach and game.in_hand == 1 and not game.is_won()
  game.play(0)
  expect game.in_hand == 2 and game.is_won()
}

test "a refused move says why, and changes nothing" {
  var game = after(ladder(:tight), [0, 1])
  expect game.play(2) fails :no_hairs
  expect game.play(3) fails :no_such_ledge
  game.play(0)
  expect game.play(1) fails :missing_helpers
  expect game == after(ladder(:tight), [0, 1, 0])
}

test "undo only puts the peach back with the move that picked it" {
  var game = after(ladder(:tight), [0, 1, 0, 2, 2])
  expect game.undo() == 2 and game.position.has_peach
  expect game.undo() == 2 and not game.position.has_peach
  expect game == Game { ..after(ladder(:tight), [0, 1, 0]), undone: [2, 2] }
}

test "there's nothing to undo or redo at the start" {
  var game = ladder(:tight)
  expect game.undo() is none and game.redo() is none
}

test "each redo gives the game that playing its move did" {
  moves: List<Ledge> = [0, 1, 0, 2, 2, 0, 1, 0]
  kept = each(0..moves.size)
  var game = after(ladder(:tight), moves)
  for _ in kept..moves.size { _ = game.undo() }
  for at in kept..moves.size {
    expect game.redo() == moves[at]
    expect game
      == Game { ..after(ladder(:tight), moves[..at + 1]), undone: moves[at + 1..].reversed() }
  }

  expect game.redo() is none and game == after(ladder(:tight), moves)
}

test "a move leaves nothing to redo, unless it's refused" {
  var game = after(ladder(:tight), [0, 1])
  _ = game.undo()
  expect game.play(2) fails :missing_helpers
  expect game.undone == [1]
  game.play(each(0, 1))
  expect game.redo() is none
}
