import ./cliff { start }
import ./diagram { Diagram, letter }
import ./puzzle { Puzzle }
import ./solver { quickest }

// The helpers of each ledge in turn, as a person reads them off the picture. Then the fewest hairs
// and the allowance, each with the fewest moves for it, as a separate solver worked them out.
const expected: [(Text, (Int, Int), (Int, Int)); level_count] = [
  ("- - ab", (3, 6), (3, 6)),
  ("- a b", (2, 8), (2, 8)),
  ("- - - ab bc de", (4, 16), (5, 14)),
  ("- a b c ad e", (3, 22), (3, 22)),
  ("- a b c d e f", (3, 26), (3, 26)),
  ("- - - a b c d e f ghi", (5, 30), (6, 28)),
  ("- a - bc c de", (3, 26), (4, 16)),
  ("- - - ab c de e fg", (4, 40), (4, 40)),
  ("- - a - b c de f fg hi", (4, 64), (5, 30)),
  ("- - - a b - cd d ef g hi jk l", (4, 76), (5, 46)),
]

test "each cliff is the puzzle that it was drawn to be" {
  index = each(0..level_count)
  (helpers, leanest, allowed) = expected[index]
  drawn = Diagram.parse(levels[index].sketch).cliff
  names = drawn.helpers.map(ledges => ledges.map(ledge => "{letter(ledge)}").join(""))
  expect names.map(name => if name.is_empty() { "-" } else { name }).join(" ") == helpers

  solved = Puzzle.solve(drawn, levels[index].budget)
  expect (solved.allowance, solved.solution.size) == allowed
  expect solved.fewest_hairs == leanest.0
  expect quickest(drawn, solved.fewest_hairs, start)?.size == leanest.1
}
