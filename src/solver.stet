// Finds the shortest complete solution, by a breadth-first search of the positions.
import ./cliff { Cliff, Ledge, Position, start }

// The moves that first reached each of some positions.
type Routes = Map<Position, List<Ledge>>

pub spec fn is_quickest(cliff: Cliff, hairs: Int, from: Position, moves: [Ledge]) -> Bool {
  cliff.is_solution(hairs, from, moves) and every other: List<Ledge> {
    if cliff.is_solution(hairs, from, other) { moves.size <= other.size }
  }
}

// Any series of moves, even one that's too long for a list to hold.
pub spec data Attempt { moves: List<Ledge> }

pub spec fn is_hopeless(cliff: Cliff, hairs: Int, from: Position) -> Bool {
  every attempt: Attempt { not cliff.is_solution(hairs, from, attempt.moves) }
}

// The cliff can be solved with this many hairs, and with no fewer.
pub spec fn is_fewest_hairs(cliff: Cliff, hairs: Int) -> Bool {
  not is_hopeless(cliff, hairs, start)
    and every fewer in 0..hairs { is_hopeless(cliff, fewer, start) }
}

// Returns the fewest moves that win from this position, or none if there are too few hairs.
// `hairs` includes those that are already doubles.
pub fn quickest(cliff: Cliff, hairs: Int, from: Position) -> List<Ledge>? {
  claim if result is some(moves) { is_quickest(cliff, hairs, from, moves) }
  claim if result is none { is_hopeless(cliff, hairs, from) }

  var seen = Set<Position>(), frontier = Routes()
  seen.add(from)
  frontier[from] = []
  spec var depth = 0
  while not frontier.is_empty() {
    invariant depth >= 0 and seen.has(from)
    invariant are_routes(cliff, hairs, from, frontier, depth)
    invariant is_explored(cliff, hairs, seen, frontier)

    // Nothing nearer has been missed, which is why the first win to be found is the quickest.
    invariant covers(cliff, hairs, from, seen, depth)
    invariant every moves: List<Ledge> {
      if cliff.is_solution(hairs, from, moves) { moves.size >= depth }
    }

    for position, route in frontier {
      if position.is_won() { return route }
    }

    spec before = seen
    prove every position in seen { not position.is_won() }
    frontier = advance(cliff, hairs, frontier, edit seen, proof_only(from), proof_only(depth))
    proof covers_one_more(cliff, hairs, from, before, seen, depth)
    spec depth += 1
  }

  prove every attempt: Attempt { not cliff.is_solution(hairs, from, attempt.moves) } by {
    never_leaves(cliff, hairs, from, seen, attempt.moves)
  }

  none
}

// Returns the positions one move beyond the frontier that hadn't been seen, and marks them as seen.
fn advance(
  cliff: Cliff,
  hairs: Int,
  frontier: Routes,
  edit seen: Set<Position>,
  from: ProofOnly<Position>,
  depth: ProofOnly<Int>,
) -> Routes {
  proved require are_routes(cliff, hairs, from, frontier, depth)
  claim are_routes(cliff, hairs, from, result, depth + 1)
  claim every position: Position {
    seen.has(position) == ((old seen).has(position) or result.has(position))
  }

  claim every position, _ in frontier { leads_into(cliff, hairs, position, seen) }

  var found = Routes()
  for position, route in frontier {
    invariant are_routes(cliff, hairs, from, found, depth + 1)
    invariant every other: Position {
      seen.has(other) == ((old seen).has(other) or found.has(other))
    }

    invariant every other, _ in frontier {
      _rest.has(other) or leads_into(cliff, hairs, other, seen)
    }

    spec before = seen
    legal = cliff.legal_moves(hairs, position)
    for at, ledge in legal {
      invariant are_routes(cliff, hairs, from, found, depth + 1)
      invariant every other: Position {
        seen.has(other) == ((old seen).has(other) or found.has(other))
      }

      invariant every other in before { seen.has(other) }
      invariant every tried in legal[..at] { seen.has(cliff.after(position, tried)) }

      next = cliff.after(position, ledge)
      if seen.has(next) { continue }
      seen.add(next)
      found[next] = route + [ledge]
    }
  }

  found
}

// Each route is legal, is `depth` moves long, and ends at its position.
spec fn are_routes(cliff: Cliff, hairs: Int, from: Position, routes: Routes, depth: Int) -> Bool {
  every position, route in routes {
    route.size == depth and cliff.allows(hairs, from, route) and cliff.end(from, route) == position
  }
}

// Every legal move from the position leads to one that has been seen.
spec fn leads_into(cliff: Cliff, hairs: Int, position: Position, seen: Set<Position>) -> Bool {
  every ledge: Ledge {
    if cliff.is_legal(hairs, position, ledge) { seen.has(cliff.after(position, ledge)) }
  }
}

// Behind the frontier there is no win, and no move that's still to be tried.
spec fn is_explored(cliff: Cliff, hairs: Int, seen: Set<Position>, frontier: Routes) -> Bool {
  every position in seen {
    frontier.has(position) or (not position.is_won() and leads_into(cliff, hairs, position, seen))
  }
}

// Every position within `depth` moves has been seen.
spec fn covers(cliff: Cliff, hairs: Int, from: Position, seen: Set<Position>, depth: Int) -> Bool {
  every moves: List<Ledge> {
    if moves.size <= depth and cliff.allows(hairs, from, moves) { seen.has(cliff.end(from, moves)) }
  }
}

proof fn covers_one_more(
  cliff: Cliff,
  hairs: Int,
  from: Position,
  before: Set<Position>,
  seen: Set<Position>,
  depth: Int,
) {
  require seen.has(from), covers(cliff, hairs, from, before, depth)
  require every position in before { leads_into(cliff, hairs, position, seen) }
  claim covers(cliff, hairs, from, seen, depth + 1)
}

proof fn never_leaves(
  cliff: Cliff,
  hairs: Int,
  from: Position,
  seen: Set<Position>,
  moves: [Ledge],
) {
  require seen.has(from), every position in seen { leads_into(cliff, hairs, position, seen) }
  claim if cliff.allows(hairs, from, moves) { seen.has(cliff.end(from, moves)) }
}
