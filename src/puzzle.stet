// A cliff with its hair allowance, which can only be set by solving the cliff.
import ./cliff {
  Cliff, Ledge, Position, first_move, max_ledges, peak_is_enough, spare_hairs_do_no_harm, start,
}
import ./solver { Attempt, is_fewest_hairs, is_hopeless, is_quickest, quickest }

pub type Hairs = Int where 0 <= it <= max_ledges

pub type Puzzle {
  pub readonly cliff: Cliff,
  pub readonly budget: Budget,
  pub readonly fewest_hairs: Hairs,
  pub readonly allowance: Hairs,
  pub readonly solution: List<Ledge>,
}
  // The allowance is what a complete solution uses, cleanup included.
  claim @cliff.is_solution(@allowance, start, @solution) and @allowance == @cliff.peak(@solution)
  claim is_fewest_hairs(@cliff, @fewest_hairs)

  // A tight cliff allows just the fewest hairs, and a roomy one at most one more.
  claim if @budget is :tight { @allowance == @fewest_hairs }
  claim @fewest_hairs <= @allowance <= @fewest_hairs + 1

  // A roomy cliff gets its spare hair whenever that would save a move.
  claim if @budget is :roomy { is_quickest(@cliff, @fewest_hairs + 1, start, @solution) }

// Which solution the allowance comes from: the quickest with this many more than the fewest hairs.
pub table Budget | spare_hairs: Int {
  tight          | 0
  roomy          | 1
}

pub fn Puzzle.solve(cliff: Cliff, budget: Budget) -> Puzzle {
  claim result.cliff == cliff and result.budget == budget

  fewest_hairs = find_fewest_hairs(cliff)
  hairs = fewest_hairs + budget.spare_hairs
  found = quickest(cliff, hairs, start)

  // This shows that the panic can't happen.
  prove found is not none by { stays_solvable(cliff, fewest_hairs, hairs) }
  solution = found else panic("a spare hair can't spoil a solution")
  allowance = cliff.hairs_used(solution)
  proof peak_is_enough(cliff, hairs, allowance, solution)
  Puzzle { cliff, budget, fewest_hairs, allowance, solution }
}

fn find_fewest_hairs(cliff: Cliff) -> Hairs {
  claim is_fewest_hairs(cliff, result)

  for hairs in 0..=cliff.helpers.size {
    if quickest(cliff, hairs, start) is not none { return hairs }
  }

  // This shows that the panic can't happen.
  prove false by { has_solution(cliff) }
  panic("a hair for each ledge is always enough")
}

proof fn stays_solvable(cliff: Cliff, hairs: Int, more: Int) {
  require hairs <= more, not is_hopeless(cliff, hairs, start)
  claim not is_hopeless(cliff, more, start)

  prove every attempt: Attempt {
    if cliff.is_solution(hairs, start, attempt.moves) {
      cliff.is_solution(more, start, attempt.moves)
    }
  } by {
    spare_hairs_do_no_harm(cliff, hairs, more, start, attempt.moves)
  }
}

// Any cliff can be solved with a hair for each ledge.
pub proof fn has_solution(cliff: Cliff) {
  claim not is_hopeless(cliff, cliff.helpers.size, start)

  up_and_down_is_legal(cliff, start, 0)
}

// Fills each ledge from this one to the last, and then empties them from the last down.
spec fn up_and_down(cliff: Cliff, ledge: Ledge) -> [Ledge] {
  decreases max_ledges - ledge
  claim if ledge < cliff.helpers.size { result.has(cliff.top()) }

  if ledge + 1 >= cliff.helpers.size { return [ledge, ledge] }
  [ledge] + up_and_down(cliff, ledge + 1) + [ledge]
}

proof fn up_and_down_is_legal(cliff: Cliff, from: Position, ledge: Ledge) {
  require ledge < cliff.helpers.size, from.doubles() == ledge
  require every other: Ledge { from.occupied[other] == (other < ledge) }
  decreases max_ledges - ledge
  claim cliff.allows(cliff.helpers.size, from, up_and_down(cliff, ledge))
  claim cliff.end(from, up_and_down(cliff, ledge)).occupied == from.occupied

  if ledge + 1 >= cliff.helpers.size { return }
  up_and_down_is_legal(cliff, cliff.after(from, ledge), ledge + 1)
  first_move(cliff, cliff.helpers.size, from, ledge, up_and_down(cliff, ledge + 1))
}
