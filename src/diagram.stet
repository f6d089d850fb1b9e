// A cliff's picture. The helpers are read from the picture, so the two can't drift apart.
//
// In a sketch, the letters from `a` upward are the ledges, with the last of them in the first row.
// Lines of / | \ run down from each ledge to its helpers, and can bend or fork below a |.
// Everything else has to be blank.
import ./cliff { Cliff, Ledge, Position, max_ledges }

type Spot { row: Int, column: Int }

pub type Diagram { pub readonly cliff: Cliff, rows: List<Text>, spots: List<Spot> }
  // Every ledge is drawn, and the one that picks the peach is in the first row, just below it.
  claim @spots.size == @cliff.helpers.size and @spots[@cliff.top()].row == 0

pub type BadSketch = bad_letters | loose_line | crowded_ledge

// Save files name ledges by these letters too, so changing them would spoil old saves.
pub fn letter(ledge: Ledge) -> Char { Char(u8('a' + ledge)) }

pub fn ledge_named(name: u8) -> Ledge? { Ledge.of(Int(name) - 'a') }

pub fn Diagram.parse(sketch: Str) -> Diagram {
  rows: List<Text> = sketch.lines().map(line => "  {line}")
  spots = find_ledges(rows)
  if spots[spots.size - 1].row != 0 { fail BadSketch.bad_letters }

  var helpers = List<List<Ledge>>(), understood = Set.of(spots)
  for ledge, spot in spots {
    var reached = Set<Spot>()
    for branch in branches(rows, spot) { follow(rows, branch, edit reached) }
    found = reached.filter_map(lower => ledge_named(mark_at(rows, lower)))
    if found.any(helper => helper >= ledge) { fail BadSketch.bad_letters }
    helpers.push(found.sorted())
    understood.add_all(reached)
  }

  // Any other mark would be shown to the player, but mean nothing to the game.
  for row, text in rows {
    for column, mark in text.bytes {
      if mark != ' ' and not understood.has(Spot { row, column }) { fail BadSketch.loose_line }
    }
  }

  Diagram { cliff: Cliff { helpers }, rows, spots }
}

// The sketch is surrounded by blank space.
fn mark_at(rows: [Text], spot: Spot) -> u8 { rows.get(spot.row)?.get(spot.column) else ' ' }

fn Spot.below(self, shift: Int) -> Spot { Spot { row: @row + 1, column: @column + shift } }

// How far a line moves sideways as it goes down a row.
table slope(mark: u8) -> Int? {
  '/'  => -1
  '|'  => 0
  '\\' => 1
  else => none
}

// Returns each ledge's spot, in the order of their letters.
fn find_ledges(rows: [Text]) -> List<Spot> {
  var spots = Map<Ledge, Spot>()
  for row, text in rows {
    for column, mark in text.bytes {
      ledge = ledge_named(mark) else continue
      if spots.has(ledge) { fail BadSketch.bad_letters }
      spots[ledge] = Spot { row, column }

      // A ledge is drawn three columns wide.
      for side in [column - 1, column + 1] {
        if mark_at(rows, Spot { row, column: side }) != ' ' { fail BadSketch.crowded_ledge }
      }
    }
  }

  if spots.is_empty() { fail BadSketch.bad_letters }
  var in_order = List<Spot>()
  for ledge in 0..spots.size {
    in_order.push(spots.get(ledge) else fail BadSketch.bad_letters)
  }

  // Two ledges mustn't share the blank between them, or one would be drawn over the other.
  for spot in in_order {
    if in_order.has(Spot { ..spot, column: spot.column + 2 }) { fail BadSketch.crowded_ledge }
  }

  in_order
}

// Returns the first mark of each line that starts just below this spot.
fn branches(rows: [Text], spot: Spot) -> List<Spot> {
  shifts = [-1, 0, 1].filter(shift => slope(mark_at(rows, spot.below(shift))) == shift)
  shifts.map(shift => spot.below(shift))
}

// Follows a line down from this spot, and adds its marks and the ledges where it ends.
fn follow(rows: [Text], spot: Spot, edit reached: Set<Spot>) {
  mark = mark_at(rows, spot)
  is_new = reached.add(spot)
  if not is_new or ledge_named(mark) is not none { return }

  shift = slope(mark) else fail BadSketch.loose_line
  forks = branches(rows, spot)
  if mark == '|' and not forks.is_empty() {
    for fork in forks { follow(rows, fork, edit reached) }
  } else {
    follow(rows, spot.below(shift), edit reached)
  }
}

// Draws an empty ledge as _a_, and a double as @a@, with a monkey's ears.
pub fn Diagram.draw(self, position: Position) -> Text {
  var rows = copy @rows
  for ledge, spot in @spots {
    side = if position.occupied[ledge] { "@" } else { "_" }
    row = rows[spot.row].pad_end(spot.column + 2)
    rows[spot.row] = "{row[..spot.column - 1]}{side}{letter(ledge)}{side}{row[spot.column + 2..]}"
  }

  indent = " ".repeat(@spots[@cliff.top()].column - 2)
  peach = if position.has_peach { "" } else { "{indent} (_)" }
  "{indent}~~,~~\n{peach}\n{rows.join("\n")}"
}
