// The text of a save file. It holds only moves, which are played again when it's read, so no edit
// can give a position or a star that they don't earn.
import ./cliff { Ledge }
import ./climb { has_no_move_after_a_win, is_climb_on, is_puzzle_of, new_game }
import ./command { parse_ledges }
import ./diagram { letter }
import ./game { Game }
import ./levels { LevelNumber, level_count }
import ./screen
import ./session { Session }
import ./win { Win }

pub data BadLine { line_number: Int, reason: Text }

pub fn encode(sitting: Session) -> Text {
  var text = "last-hairs 1\ncliff {sitting.number}\n"
  for number in 1..=level_count {
    best = sitting.best_moves_on(number)
    climb = sitting.moves_on(number)
    undone = sitting.undone_on(number)
    if not best.is_empty() { text.add("best {number} {spell(best)}\n") }
    if not climb.is_empty() { text.add("climb {number} {spell(climb)}\n") }
    if not undone.is_empty() { text.add("redo {number} {spell(undone.reversed())}\n") }
  }

  text
}

// This is part of the file's form, so it doesn't share `screen.letters`, which is free to change.
fn spell(moves: [Ledge]) -> Text { moves.map(ledge => "{letter(ledge)}").join(" ") }

// Returns none if the text is blank, and so holds no game yet. Fails with the first bad line.
pub fn decode(text: Str) -> Session? {
  var lines = Lines { all: text.lines() }
  read_heading(try lines.next())
  after_the_last = Line { number: lines.all.size + 1, text: "" }
  current = read_current_cliff(lines.next() else after_the_last)
  progress = read_progress(edit lines)
  Session.resume(current, take progress.best, take progress.climbs)
}

type Lines { all: List<Str>, taken: Size = 0 }
type Line { number: Int, text: Str }

// Skips the lines with no words. `is_blank` would skip Unicode spaces too, which aren't allowed.
fn Lines.next(edit self) -> Line? {
  while @taken < @all.size {
    text = @all[@taken]
    @taken += 1
    if text.words().first() is not none { return Line { number: @taken, text } }
  }

  none
}

fn Line.words(self) -> List<Str> { @text.words().list() }

fn Line.bad(self, reason: Str) -> BadLine { BadLine { line_number: @number, reason } }

const expected_cliff = `expected "cliff" and a number`
const expected_climb = `expected "best", "climb" or "redo", a cliff's number, and ledge letters`

fn read_heading(line: Line) {
  if line.words() is not ["last-hairs", "1"] { fail line.bad(`expected "last-hairs 1"`) }
}

fn read_current_cliff(line: Line) -> LevelNumber {
  ["cliff", digits] = line.words() else fail line.bad(expected_cliff)
  parse_cliff(line, digits)
}

fn parse_cliff(line: Line, digits: Str) -> LevelNumber {
  number = digits.parse_digits(10)
  if number is some(found) and LevelNumber.of(found) is some(real) { return real }
  fail line.bad("the cliffs are 1 to {level_count}")
}

// A line of moves begins with one of these names.
type Kind = best | climb | redo

// A line of moves that's well formed, but hasn't been played yet.
type Entry { line: Line, kind: Kind, cliff: LevelNumber, moves: List<Ledge> }

// What the lines of moves have given so far.
type Progress {
  seen: Set<(Kind, LevelNumber)> = Set(),
  best: Map<LevelNumber, Win> = Map(),
  climbs: Map<LevelNumber, Game> = Map(),
}
  claim every number, win in @best { is_puzzle_of(number, win.puzzle) }
  claim every number, climb in @climbs { is_climb_on(number, climb) }

// A redo carries on from a climb whose line may come later, so the redos are played last. Bad lines
// can therefore be found out of order, and the one with the lowest number is reported.
fn read_progress(edit lines: Lines) -> Progress {
  var progress = Progress {}, redos = List<Entry>(), bad_lines = List<BadLine>()
  while lines.next() is some(line) {
    {
      entry = progress.parse_entry(line)
      match entry.kind {
        :best => progress.add_best(entry)
        :climb => progress.add_climb(entry)
        :redo => redos.push(entry)
      }
    } catch bad {
      bad_lines.push(bad)
    }

    // Past a bad line, all that matters is the climbs that the redos need.
    if not bad_lines.is_empty() and redos.all(redo => progress.has_climb_line(redo.cliff)) { break }
  }

  for redo in redos {
    progress.add_redo(redo) catch bad { bad_lines.push(bad) }
  }

  if bad_lines.min_by(bad => bad.line_number) is some(first) { fail first }
  progress
}

fn Progress.parse_entry(edit self, line: Line) -> Entry {
  words = line.words()
  [name, digits, ..] = words else fail line.bad(expected_climb)
  kind = Kind.from_name(name) else fail line.bad(expected_climb)
  cliff = parse_cliff(line, digits)

  // This comes before the letters are read, so that a climb with bad letters still counts as seen.
  is_first = @seen.add((kind, cliff))
  moves = parse_ledges(words[2..]) else fail line.bad(expected_climb)
  if not is_first { fail line.bad("cliff {cliff} already has a {kind.name}") }
  Entry { line, kind, cliff, moves }
}

fn Progress.has_climb_line(self, cliff: LevelNumber) -> Bool { @seen.has((:climb, cliff)) }

fn Progress.add_best(edit self, entry: Entry) {
  climb = replay(new_game(entry.cliff), entry)
  @best[entry.cliff] = Win.of(climb) else fail entry.line.bad("this best doesn't win")
}

fn Progress.add_climb(edit self, entry: Entry) {
  @climbs[entry.cliff] = replay(new_game(entry.cliff), entry)
}

fn Progress.add_redo(edit self, entry: Entry) {
  // If the climb's line was bad, there's no position to judge these moves from.
  if @has_climb_line(entry.cliff) and not @climbs.has(entry.cliff) { return }
  climb = @climbs.swap_remove(entry.cliff) else new_game(entry.cliff)
  @climbs[entry.cliff] = with_undone(climb, entry)
}

// Plays the moves and takes them back, so only what could have been played can be redone.
fn with_undone(take climb: Game, entry: Entry) -> Game {
  proved require has_no_move_after_a_win(climb)
  claim if succeeds {
    result.puzzle == (old climb).puzzle and has_no_move_after_a_win(result)
  }

  claim if succeeds { result.moves == (old climb).moves }

  var game = replay(climb, entry)
  for _ in entry.moves { _ = game.undo() }
  game
}

fn replay(take game: Game, entry: Entry) -> Game {
  proved require has_no_move_after_a_win(game)
  claim if succeeds {
    result.puzzle == (old game).puzzle and has_no_move_after_a_win(result)
  }

  claim if succeeds { result.moves == (old game).moves + entry.moves }

  for at, ledge in entry.moves {
    if game.is_won() { fail entry.line.bad("move {at + 1} comes after the win") }
    game.play(ledge) catch refusal {
      fail entry.line.bad("move {at + 1} is refused. {screen.refused(game, ledge, refusal)}")
    }
  }

  game
}
