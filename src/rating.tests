import ./helpers { after, ladder }

test "a climb isn't rated before the cleanup is done" {
  expect rate(after(ladder(:roomy), [0, 1, 2, 2, 1])) is none
}

test "moves are judged against the best climb with as many hairs" {
  expect rate(after(ladder(:roomy), [0, 1, 2, 2, 1, 0]))
    == Rating { hairs: 3, fewest_hairs: 2, moves: 6, fewest_moves: 6 }
  expect rate(after(ladder(:roomy), [0, 1, 0, 2, 2, 0, 1, 0]))
    == Rating { hairs: 2, fewest_hairs: 2, moves: 8, fewest_moves: 8 }
}

test "a climb that misses a star is told the best that can be done" {
  expect rate(after(ladder(:roomy), [0, 0, 0, 0, 0, 1, 2, 2, 1, 0]))
    == Rating { hairs: 3, fewest_hairs: 2, moves: 10, fewest_moves: 6 }
  expect rate(after(ladder(:roomy), [0, 0, 0, 0, 0, 1, 0, 2, 2, 0, 1, 0]))
    == Rating { hairs: 2, fewest_hairs: 2, moves: 12, fewest_moves: 8 }
}

test "a hair that's only used in the cleanup still counts" {
  expect rate(after(ladder(:roomy), [0, 1, 0, 2, 0, 2, 1, 0]))?.hairs == 3
}

test "there's a star each for the peach, the hairs and the moves" {
  expect rate(after(ladder(:roomy), [0, 0, 0, 1, 2, 2, 1, 0]))?.stars() == 1
  expect rate(after(ladder(:roomy), [0, 1, 2, 2, 1, 0]))?.stars() == 2
  expect rate(after(ladder(:roomy), [0, 0, 0, 1, 0, 2, 2, 0, 1, 0]))?.stars() == 2
  expect rate(after(ladder(:roomy), [0, 1, 0, 2, 2, 0, 1, 0]))?.stars() == 3
}

test "ratings are ordered by stars, then by hairs, and then by moves" {
  best_first = [
    Rating { hairs: 4, fewest_hairs: 4, moves: 16, fewest_moves: 16 },
    Rating { hairs: 4, fewest_hairs: 4, moves: 18, fewest_moves: 16 },
    Rating { hairs: 4, fewest_hairs: 4, moves: 20, fewest_moves: 16 },
    Rating { hairs: 5, fewest_hairs: 4, moves: 14, fewest_moves: 14 },
    Rating { hairs: 6, fewest_hairs: 4, moves: 12, fewest_moves: 12 },
    Rating { hairs: 5, fewest_hairs: 4, moves: 16, fewest_moves: 14 },
    Rating { hairs: 6, fewest_hairs: 4, moves: 14, fewest_moves: 12 },
  ]

  place = each(0..best_first.size)
  other_place = each(0..best_first.size)
  expect best_first[place].beats(best_first[other_place]) == (place < other_place)
}
