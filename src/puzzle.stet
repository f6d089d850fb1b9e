// A cliff with its hair allowance, which can only be set by solving the cliff.
import ./cliff { Cliff, Ledge, max_ledges, peak_is_enough, start }
import ./solver { is_fewest_hairs, is_quickest, quickest }

pub type Hairs = Int where 0 <= it <= max_ledges

pub type Puzzle {
  pub readonly cliff: Cliff,
  pub readonly budget: Budget,
  pub readonly fewest_hairs: Hairs,
  pub readonly allowance: Hairs,
  pub readonly solution: List<Ledge>,
}
  // The allowance is what a complete solution uses, cleanup included.
  claim @cliff.is_solution(@allowance, start, @solution) and @allowance == @cliff.peak(@solution)
  claim is_fewest_hairs(@cliff, @fewest_hairs)

  // A tight cliff allows just the fewest hairs, and a roomy one at most one more.
  claim if @budget is :tight { @allowance == @fewest_hairs }
  claim @fewest_hairs <= @allowance <= @fewest_hairs + 1

  // A roomy cliff gets its spare hair whenever that would save a move.
  claim if @budget is :roomy { is_quickest(@cliff, @fewest_hairs + 1, start, @solution) }

// Which solution the allowance comes from: the quickest with this many more than the fewest hairs.
pub table Budget | spare_hairs: Int {
  tight          | 0
  roomy          | 1
}

pub fn Puzzle.solve(cliff: Cliff, budget: Budget) -> Puzzle {
  claim result.cliff == cliff and result.budget == budget

  fewest_hairs = find_fewest_hairs(cliff)
  hairs = fewest_hairs + budget.spare_hairs
  solution = quickest(cliff, hairs, start) else panic("a spare hair can't spoil a solution")
  allowance = cliff.hairs_used(solution)
  proof peak_is_enough(cliff, hairs, allowance, solution)
  Puzzle { cliff, budget, fewest_hairs, allowance, solution }
}

fn find_fewest_hairs(cliff: Cliff) -> Hairs {
  claim is_fewest_hairs(cliff, result)

  for hairs in 0..=cliff.helpers.size {
    if quickest(cliff, hairs, start) is not none { return hairs }
  }

  panic("a hair for each ledge is always enough")
}
