// The rules of the puzzle: what a cliff is, which moves are legal, and what counts as a solution.
// A move is just a ledge, since it places a double if that ledge is empty and recalls one if not.

// Each ledge is named by a letter.
pub const max_ledges = 26

pub type Ledge = Int where 0 <= it < max_ledges

// `helpers[ledge]` lists the ledges that must be occupied for a double to arrive or leave there.
// Ledges are numbered from the foot of the cliff, and helpers are always lower.
pub data Cliff { helpers: List<List<Ledge>> }
  where 1 <= helpers.size <= max_ledges and every ledge, its_helpers in helpers {
    every helper in its_helpers { helper < ledge }
  }

pub fn Cliff.has_ledge(self, ledge: Ledge) -> Bool { ledge < @helpers.size }

// The peach hangs over the last ledge.
pub fn Cliff.top(self) -> Ledge { @helpers.size - 1 }

pub data Position { occupied: [Bool; max_ledges], has_peach: Bool }

pub const start = Position { occupied: [false; max_ledges], has_peach: false }

pub fn Position.doubles(self) -> Int { @occupied.count(is_occupied => is_occupied) }

pub fn Position.is_won(self) -> Bool { @has_peach and @doubles() == 0 }

// Returns the position that a move leads to, without asking whether it's legal.
pub fn Cliff.after(self, position: Position, ledge: Ledge) -> Position {
  claim result.occupied == position.occupied.with_item_at(ledge, not position.occupied[ledge])
  claim result.has_peach == (position.has_peach or ledge == @top())

  var occupied = position.occupied
  occupied[ledge] = not occupied[ledge]
  Position { occupied, has_peach: position.has_peach or ledge == @top() }
}

pub spec fn Cliff.has_helpers(self, position: Position, ledge: Ledge) -> Bool {
  ledge < @helpers.size and every helper in @helpers[ledge] { position.occupied[helper] }
}

// Whether a king who began with this many hairs may make the move.
pub spec fn Cliff.is_legal(self, hairs: Int, position: Position, ledge: Ledge) -> Bool {
  @has_helpers(position, ledge) and (position.occupied[ledge] or position.doubles() < hairs)
}

pub type Refusal = no_such_ledge | missing_helpers | no_hairs

// Whether this is why the move can't be made. Hairs are only blamed if nothing else is in the way.
pub spec fn Cliff.is_reason(
  self,
  hairs: Int,
  position: Position,
  ledge: Ledge,
  refusal: Refusal,
) -> Bool {
  match refusal {
    :no_such_ledge => ledge >= @helpers.size
    :missing_helpers => ledge < @helpers.size
      and any helper in @helpers[ledge] { not position.occupied[helper] }
    :no_hairs =>
      @has_helpers(position, ledge) and not position.occupied[ledge] and position.doubles() >= hairs
  }
}

// Says why a move can't be made, or returns none if it can.
pub fn Cliff.refusal(self, position: Position, in_hand: Int, ledge: Ledge) -> Refusal? {
  spec hairs = in_hand + position.doubles()
  claim (result is none) == @is_legal(hairs, position, ledge)
  claim if result is some(refusal) { @is_reason(hairs, position, ledge, refusal) }

  if not @has_ledge(ledge) { return :no_such_ledge }
  if not @helpers[ledge].all(helper => position.occupied[helper]) { return :missing_helpers }
  if not position.occupied[ledge] and in_hand <= 0 { return :no_hairs }
  none
}

pub fn Cliff.legal_moves(self, hairs: Int, position: Position) -> List<Ledge> {
  claim every ledge: Ledge { result.has(ledge) == @is_legal(hairs, position, ledge) }

  in_hand = hairs - position.doubles()
  var moves = List<Ledge>()
  for ledge in 0..@helpers.size {
    if @refusal(position, in_hand, ledge) is none { moves.push(ledge) }
  }

  moves
}

// Where a series of moves ends.
pub spec fn Cliff.end(self, from: Position, moves: [Ledge]) -> Position {
  claim result.has_peach == (from.has_peach or moves.has(@top()))

  last = moves.last() else return from
  @after(@end(from, moves[..moves.size - 1]), last)
}

// Whether each of the moves is legal in its turn.
pub spec fn Cliff.allows(self, hairs: Int, from: Position, moves: [Ledge]) -> Bool {
  last = moves.last() else return true
  earlier = moves[..moves.size - 1]
  @allows(hairs, from, earlier) and @is_legal(hairs, @end(from, earlier), last)
}

// A complete solution picks the peach and recovers every hair.
pub spec fn Cliff.is_solution(self, hairs: Int, from: Position, moves: [Ledge]) -> Bool {
  @allows(hairs, from, moves) and @end(from, moves).is_won()
}

// The most doubles that are out at once during a climb.
pub spec fn Cliff.peak(self, moves: [Ledge]) -> Int {
  claim 0 <= result <= max_ledges

  if moves.is_empty() { return 0 }
  max(@peak(moves[..moves.size - 1]), @end(start, moves).doubles())
}

pub fn Cliff.hairs_used(self, moves: [Ledge]) -> Int {
  claim result == @peak(moves)

  var position = start, most = 0
  for at, ledge in moves {
    invariant position == @end(start, moves[..at]) and most == @peak(moves[..at])

    position = @after(position, ledge)
    most = max(most, position.doubles())
  }

  most
}

// A climb's peak is just the number of hairs that it needs.
pub proof fn peak_is_enough(cliff: Cliff, hairs: Int, enough: Int, moves: [Ledge]) {
  require hairs >= 0, cliff.allows(hairs, start, moves)
  claim cliff.peak(moves) <= hairs
  claim if enough >= cliff.peak(moves) { cliff.allows(enough, start, moves) }
}

pub proof fn beginning_is_legal(cliff: Cliff, hairs: Int, moves: [Ledge], count: Int) {
  require cliff.allows(hairs, start, moves)
  claim if 0 <= count <= moves.size { cliff.allows(hairs, start, moves[..count]) }
}

pub proof fn first_move(cliff: Cliff, hairs: Int, from: Position, first: Ledge, rest: [Ledge]) {
  require cliff.is_legal(hairs, from, first)
  claim cliff.end(from, [first] + rest) == cliff.end(cliff.after(from, first), rest)
  claim cliff.allows(hairs, from, [first] + rest)
    == cliff.allows(hairs, cliff.after(from, first), rest)
}

pub proof fn spare_hairs_do_no_harm(
  cliff: Cliff,
  hairs: Int,
  more: Int,
  from: Position,
  moves: [Ledge],
) {
  require hairs <= more, cliff.allows(hairs, from, moves)
  claim cliff.allows(more, from, moves)
}
