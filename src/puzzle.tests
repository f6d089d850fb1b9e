fn allowance(cliff: Cliff, budget: Budget) -> Hairs { Puzzle.solve(cliff, budget).allowance }

test "a spare hair is only given if the quickest solution uses it" {
  ladder = Cliff { helpers: [[], [0], [1]] }
  expect allowance(ladder, :tight) == 2
  expect allowance(ladder, :roomy) == 3
  expect allowance(Cliff { helpers: [[], [], [0, 1]] }, each(Budget.all)) == 3
}

test "a ledge that doesn't lead to the peach needs no hair" {
  expect allowance(Cliff { helpers: [[], [0], []] }, each(Budget.all)) == 1
}

test "a roomy cliff gets only one spare hair, though more would be quicker" {
  ladder = Cliff { helpers: [[], [0], [1], [2], [3], [4], [5]] }
  expect allowance(ladder, :tight) == 3
  expect allowance(ladder, :roomy) == 4
}
