// The text of a save file. It holds only moves, which are played again when it's read, so no edit
// can give a position or a star that they don't earn.
import ./cliff { Ledge }
import ./climb { has_no_move_after_a_win, is_climb_on, new_game }
import ./command { parse_ledges }
import ./game { Game }
import ./levels { LevelNumber, level_count }
import ./screen { letters }
import ./session { Session }
import ./win { Win }

pub data BadLine { line_number: Int, reason: Text }

// What's wrong with a line.
type Fault { reason: Text }

// How a line of moves begins, as in "climb 3".
type Label = (Text, LevelNumber)

pub fn encode(sitting: Session) -> Text {
  var text = "last-hairs 1\ncliff {sitting.number}\n"
  for number in 1..=level_count {
    best = sitting.best_moves_on(number)
    climb = sitting.moves_on(number)
    undone = sitting.undone_on(number)
    if not best.is_empty() { text.add("best {number} {letters(best)}\n") }
    if not climb.is_empty() { text.add("climb {number} {letters(climb)}\n") }
    if not undone.is_empty() { text.add("redo {number} {letters(undone.reversed())}\n") }
  }

  text
}

// Returns none if the text is blank, and so holds no game yet.
pub fn decode(text: Str) -> Session? {
  lines = text.lines()
  var has_heading = false, current: LevelNumber? = none
  var best = Map<LevelNumber, Win>(), climbs = Map<LevelNumber, Game>()
  var seen = Set<Label>()
  for at, line in lines {
    invariant every other, climb in climbs { is_climb_on(other, climb) }

    words = line.words().list()
    if words.is_empty() { continue }
    {
      if not has_heading {
        if words is not ["last-hairs", "1"] { fail Fault { reason: `expected "last-hairs 1"` } }
        has_heading = true
      } else if current is none {
        ["cliff", digits] = words else fail Fault { reason: expected_cliff }
        current = parse_cliff(digits)
      } else {
        add_climb(words, lines[at + 1..], edit seen, edit best, edit climbs)
      }
    } catch fault {
      fail BadLine { line_number: at + 1, reason: fault.reason }
    }
  }

  if not has_heading { return none }
  number = current else fail BadLine { line_number: lines.size + 1, reason: expected_cliff }
  Session.resume(number, best, climbs)
}

const expected_cliff = `expected "cliff" and a number`
const expected_climb = `expected "best", "climb" or "redo", a cliff's number, and ledge letters`

fn parse_cliff(digits: Str) -> LevelNumber {
  number = digits.parse_digits(10)
  if number is some(found) and LevelNumber.of(found) is some(real) { return real }
  fail Fault { reason: "the cliffs are 1 to {level_count}" }
}

fn add_climb(
  words: [Str],
  later_lines: [Str],
  edit seen: Set<Label>,
  edit best: Map<LevelNumber, Win>,
  edit climbs: Map<LevelNumber, Game>,
) {
  proved require every other, climb in climbs { is_climb_on(other, climb) }

  ["best" | "climb" | "redo", digits, ..] = words else fail Fault { reason: expected_climb }
  kind = words[0]
  number = parse_cliff(digits)
  moves = parse_ledges(words[2..]) else fail Fault { reason: expected_climb }
  if not seen.add((kind, number)) { fail Fault { reason: "cliff {number} already has a {kind}" } }
  if kind == "best" {
    climb = replay(new_game(number), moves)
    best[number] = Win.of(climb) else fail Fault { reason: "this best doesn't win" }
  } else if kind == "redo" {
    climb = climbs.swap_remove(number) else read_ahead(number, later_lines) else return
    climbs[number] = with_undone(climb, moves)
  } else if not climbs.has(number) {  // A redo line may have read this climb already.
    climbs[number] = replay(new_game(number), moves)
  }
}

// Finds the climb that a redo line carries on from, so that the line is judged in its turn. Returns
// none if the climb's own line is bad, which is refused when it's reached.
fn read_ahead(number: LevelNumber, lines: [Str]) -> Game? {
  claim if result is some(climb) { is_climb_on(number, climb) }

  for line in lines {
    words = line.words().list()
    if words is ["climb", digits, ..] and digits.parse_digits(10) == number {
      return replay(new_game(number), try parse_ledges(words[2..])) catch _ { return none }
    }
  }

  new_game(number)
}

// Plays the moves and takes them back, so only what could have been played can be redone.
fn with_undone(take climb: Game, moves: [Ledge]) -> Game {
  proved require has_no_move_after_a_win(climb)
  claim if succeeds {
    result.puzzle == (old climb).puzzle and has_no_move_after_a_win(result)
  }

  claim if succeeds { result.moves == (old climb).moves }

  var game = replay(climb, moves)
  for _ in moves { _ = game.undo() }
  game
}

fn replay(take game: Game, moves: [Ledge]) -> Game {
  proved require has_no_move_after_a_win(game)
  claim if succeeds {
    result.puzzle == (old game).puzzle and has_no_move_after_a_win(result)
  }

  claim if succeeds { result.moves == (old game).moves + moves }

  for at, ledge in moves {
    if game.is_won() { fail Fault { reason: "move {at + 1} comes after the win" } }
    game.play(ledge) catch refusal {
      fail Fault { reason: "move {at + 1} is refused. {screen.refused(game, ledge, refusal)}" }
    }
  }

  game
}
