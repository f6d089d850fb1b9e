// A cliff with its hair allowance, which can only be set by solving the cliff.
import ./cliff { Cliff, Ledge, max_ledges, peak_is_enough, start }
import ./solver { is_fewest_hairs, quickest }

pub type Hairs = Int where 0 <= it <= max_ledges

pub type Puzzle {
  pub readonly cliff: Cliff,
  pub readonly fewest_hairs: Hairs,
  pub readonly allowance: Hairs,
  pub readonly solution: List<Ledge>,
}
  // The allowance is what a complete solution uses, cleanup included.
  claim @cliff.is_solution(@allowance, start, @solution) and @allowance == @cliff.peak(@solution)
  claim is_fewest_hairs(@cliff, @fewest_hairs)

// Which solution the allowance comes from: the quickest with this many more than the fewest hairs.
pub table Budget | spare_hairs: Int {
  tight          | 0
  roomy          | 1
}

pub fn Puzzle.solve(cliff: Cliff, budget: Budget) -> Puzzle {
  fewest_hairs = find_fewest_hairs(cliff)
  hairs = fewest_hairs + budget.spare_hairs
  solution = quickest(cliff, hairs, start) else panic("a spare hair can't spoil a solution")
  allowance = cliff.hairs_used(solution)
  proof peak_is_enough(cliff, hairs, allowance, solution)
  Puzzle { cliff, fewest_hairs, allowance, solution }
}

fn find_fewest_hairs(cliff: Cliff) -> Hairs {
  claim is_fewest_hairs(cliff, result)

  for hairs in 0..=cliff.helpers.size {
    if quickest(cliff, hairs, start) is not none { return hairs }
  }

  panic("a hair for each ledge is always enough")
}
