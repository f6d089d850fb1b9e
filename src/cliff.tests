// Ledges 0 and 1 are at the foot of the cliff, and both help ledge 2.
const arch = Cliff { helpers: [[], [], [0, 1]] }

fn position_after(moves: [Ledge]) -> Position {
  var position = start
  for ledge in moves { position = arch.after(position, ledge) }
  position
}

test "a double needs every helper in order to arrive" {
  expect arch.refusal(start, 3, 0) is none
  expect arch.refusal(position_after([each(0, 1)]), 2, 2) == :missing_helpers
  expect arch.refusal(position_after([0, 1]), 1, 2) is none
}

test "a double needs the same helpers in order to leave" {
  expect arch.refusal(position_after([0, 1, 2, each(0, 1)]), 1, 2) == :missing_helpers
  expect arch.refusal(position_after([0, 1, 2]), 0, 2) is none
}

test "a double needs a hair and a ledge" {
  expect arch.refusal(position_after([0, 1]), 0, 2) == :no_hairs
  expect arch.refusal(start, 3, 3) == :no_such_ledge
}

test "hairs are only blamed if nothing else is in the way" {
  expect arch.refusal(position_after([0]), 0, 2) == :missing_helpers
  expect arch.refusal(position_after([0, 1, 2, 0]), 0, 2) == :missing_helpers
  expect arch.refusal(position_after([0]), 0, 3) == :no_such_ledge
}

test "a win takes both the peach and the cleanup" {
  expect not position_after([0, 0]).is_won()
  expect not position_after([0, 1, 2, 2, 1]).is_won()
  expect position_after([0, 1, 2, 2, 1, 0]).is_won()
}
