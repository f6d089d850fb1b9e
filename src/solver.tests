fn ladder(rungs: Int) -> Cliff {
  var helpers: List<List<Ledge>> = [[]]
  for rung in 1..rungs { helpers.push([rung - 1]) }
  Cliff { helpers }
}

test "a solution reuses a hair, and includes the cleanup" {
  expect quickest(ladder(3), 2, start) is some([0, 1, 0, 2, 2, 0, 1, 0])
  expect quickest(ladder(3), 3, start) is some([0, 1, 2, 2, 1, 0])
  expect quickest(ladder(3), each(0, 1), start) is none
}

// This is the known bound for reversible pebbling of a line.
test "n hairs climb a ladder of 2^n - 1 rungs, and no more" {
  hairs = each(1..=4)
  expect quickest(ladder((1 << hairs) - 1), hairs, start) is not none
  expect quickest(ladder(1 << hairs), hairs, start) is none
}

test "a position that's won needs no moves" {
  expect quickest(ladder(3), 2, Position { ..start, has_peach: true }) is some([])
}
