// The text of a save file. It holds only moves, which are played again when it's read, so no edit
// can give a position or a star that they don't earn.
import ./cliff { Ledge }
import ./command { parse_ledges }
import ./game { Game }
import ./levels { LevelNumber, level_count }
import ./screen { letters }
import ./session { Session, is_climb_on, new_game }
import ./win { Win }

pub data BadLine { line_number: Int, reason: Text }

// What's wrong with a line.
type Fault { reason: Text }

pub fn encode(sitting: Session) -> Text {
  var text = "last-hairs 1\ncliff {sitting.number}\n"
  for number in 1..=level_count {
    best = sitting.best_moves_on(number)
    climb = sitting.moves_on(number)
    if not best.is_empty() { text.add("best {number} {letters(best)}\n") }
    if not climb.is_empty() { text.add("climb {number} {letters(climb)}\n") }
  }

  text
}

// Returns none if the text is blank, and so holds no game yet.
pub fn decode(text: Str) -> Session? {
  lines = text.lines()
  var has_heading = false, current: LevelNumber? = none
  var best = Map<LevelNumber, Win>(), climbs = Map<LevelNumber, Game>()
  for at, line in lines {
    words = line.words().list()
    if words.is_empty() { continue }
    {
      if not has_heading {
        if words is not ["last-hairs", "1"] { fail Fault { reason: `expected "last-hairs 1"` } }
        has_heading = true
      } else if current is none {
        ["cliff", digits] = words else fail Fault { reason: expected_cliff }
        current = parse_cliff(digits)
      } else {
        add_climb(words, edit best, edit climbs)
      }
    } catch fault {
      fail BadLine { line_number: at + 1, reason: fault.reason }
    }
  }

  if not has_heading { return none }
  number = current else fail BadLine { line_number: lines.size + 1, reason: expected_cliff }
  Session.resume(number, best, climbs)
}

const expected_cliff = `expected "cliff" and a number`
const expected_climb = `expected "best" or "climb", a cliff's number, and ledge letters`

fn parse_cliff(digits: Str) -> LevelNumber {
  number = digits.parse_digits(10)
  if number is some(found) and LevelNumber.of(found) is some(real) { return real }
  fail Fault { reason: "the cliffs are 1 to {level_count}" }
}

fn add_climb(words: [Str], edit best: Map<LevelNumber, Win>, edit climbs: Map<LevelNumber, Game>) {
  ["best" | "climb", digits, ..] = words else fail Fault { reason: expected_climb }
  number = parse_cliff(digits)
  moves = parse_ledges(words[2..]) else fail Fault { reason: expected_climb }
  if words[0] == "best" {
    if best.has(number) { fail Fault { reason: "cliff {number} already has a best" } }
    best[number] = Win.of(replay(number, moves)) else fail Fault { reason: "this best doesn't win" }
  } else {
    if climbs.has(number) { fail Fault { reason: "cliff {number} already has a climb" } }
    climbs[number] = replay(number, moves)
  }
}

fn replay(number: LevelNumber, moves: [Ledge]) -> Game {
  claim if succeeds { is_climb_on(number, result) and result.moves == moves }

  var game = new_game(number)
  for at, ledge in moves {
    if game.is_won() { fail Fault { reason: "move {at + 1} comes after the win" } }
    game.play(ledge) catch refusal {
      fail Fault { reason: "move {at + 1} is refused. {screen.refused(game, ledge, refusal)}" }
    }
  }

  game
}
