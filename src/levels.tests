import ./cliff { start }
import ./diagram { letter }
import ./model { known_cliffs }
import ./puzzle { Puzzle }
import ./solver { quickest }

test "each cliff is the puzzle that it was drawn to be" {
  index = each(0..level_count)
  (helpers, leanest, allowed) = known_cliffs[index]
  drawn = diagram_of(index + 1).cliff
  names = drawn.helpers.map(ledges => ledges.map(ledge => "{letter(ledge)}").join(""))
  expect names.map(name => if name.is_empty() { "-" } else { name }).join(" ") == helpers

  solved = Puzzle.solve(drawn, levels[index].budget)
  expect (solved.allowance, solved.solution.size) == allowed
  expect solved.fewest_hairs == leanest.0
  expect quickest(drawn, solved.fewest_hairs, start)?.size == leanest.1
}
