// A plain model of the game, which says what should be printed. It shares only the cliffs' titles,
// stories and sketches with the real one, so that a slip there can't be made here too.
import ./levels { LevelNumber, level, level_count }

// The helpers of each ledge in turn, as a person reads them off the picture. Then the fewest hairs
// and the allowance, each with the fewest moves for it, as a separate solver worked them out.
pub const known_cliffs: [(Text, (Int, Int), (Int, Int)); level_count] = [
  ("- - ab", (3, 6), (3, 6)),
  ("- a b", (2, 8), (2, 8)),
  ("- - - ab bc de", (4, 16), (5, 14)),
  ("- a b c ad e", (3, 22), (3, 22)),
  ("- a b c d e f", (3, 26), (3, 26)),
  ("- - - a b c d e f ghi", (5, 30), (6, 28)),
  ("- a - bc c de", (3, 26), (4, 16)),
  ("- - - ab c de e fg", (4, 40), (4, 40)),
  ("- - a - b c de f fg hi", (4, 64), (5, 30)),
  ("- - - a b - cd d ef g hi jk l", (4, 76), (5, 46)),
]

data Score { stars: Int, hairs: Int, moves: Int }

data Win { number: LevelNumber, score: Score, moves: List<Char> }

// Everything about the climb is worked out from `moves`, which has a letter for each.
// `left` has each cliff's moves as they were when the player last left it.
// `taken_back` has each cliff's undone moves, in the order that they were played.
pub type Model {
  number: LevelNumber,
  moves: List<Char>,
  left: List<List<Char>>,
  taken_back: List<List<Char>>,
  wins: List<Win>,
}

pub fn Model.new(number: LevelNumber) -> Model {
  no_moves = List.filled(level_count, List<Char>())
  Model { number, moves: [], left: no_moves, taken_back: no_moves, wins: [] }
}

fn Model.helpers(self) -> Map<Char, List<Char>> {
  var helpers = Map<Char, List<Char>>()
  for at, names in known_cliffs[@number - 1].0.words().list() {
    helpers[Char(u8('a' + at))] = names.trim_prefix("-").char_list()
  }

  helpers
}

fn Model.top(self) -> Char { @helpers().keys()[@helpers().size - 1] }

fn Model.allowance(self) -> Int { known_cliffs[@number - 1].2.0 }

fn doubles_after(moves: [Char]) -> Set<Char> {
  var doubles = Set<Char>()
  for ledge in moves {
    if doubles.has(ledge) { doubles.swap_remove(ledge) } else { doubles.add(ledge) }
  }

  doubles
}

fn Model.doubles(self) -> Set<Char> { doubles_after(@moves) }

fn Model.most_out(self) -> Int {
  var most = 0
  for count in 1..=@moves.size { most = max(most, doubles_after(@moves[..count]).size) }
  most
}

fn Model.has_peach(self) -> Bool { @moves.has(@top()) }

fn Model.is_won(self) -> Bool { @has_peach() and @doubles().is_empty() }

fn spell(ledges: [Char], between: Str = " ") -> Text {
  if ledges.is_empty() { "none" } else { ledges.map(ledge => "{ledge}").join(between) }
}

fn Model.objection(self, ledge: Char) -> Text? {
  doubles = @doubles()
  helpers = @helpers()
  needed = helpers.get(ledge) else return "the ledges here are a to {@top()}"
  missing = needed.filter(helper => not doubles.has(helper))
  if missing.last() is some(last) {
    others = if missing.size > 1 { "{spell(missing[..missing.size - 1], ", ")} and " } else { "" }
    way = if doubles.has(ledge) { "down" } else { "up" }
    return "he needs help from {others}{last} to get {way}"
  }

  if doubles.size == @allowance() and not doubles.has(ledge) { return "you have no hair left" }
  none
}

pub fn Model.play(edit self, line: [Char]) -> Text {
  if @is_won() { return @onward() }
  had_peach = @has_peach()
  var left = copy line, notes = ""
  while not left.is_empty() and not @is_won() and @objection(left[0]) is none {
    @moves.push(left.remove(0))
    @taken_back[@number - 1] = []
  }

  if @is_won() {
    @wins.push(Win { number: @number, score: @score(), moves: @moves })
  } else {
    if @has_peach() and not had_peach { notes.add("The peach is yours! Now recover every hair.\n") }
    if left.first() is some(ledge) and @objection(ledge) is some(reason) {
      action = if @doubles().has(ledge) { "recall the" } else { "place a" }
      notes.add("You can't {action} double on {ledge}: {reason}.\n")
    }
  }

  if line.size > 1 and not left.is_empty() { notes.add("Not played: {spell(left)}\n") }
  if notes.is_empty() { @view() } else { "{notes}\n{@view()}" }
}

pub fn Model.undo(edit self, count: Int) -> Text {
  if @moves.is_empty() { return "There's no move to take back." }
  undone = min(count, @moves.size)
  @taken_back[@number - 1] = @moves.last_items(undone) + @taken_back[@number - 1]
  @moves.truncate(@moves.size - undone)
  "You take back {undone.with_noun("move", "moves")}.\n\n{@view()}"
}

// A redone move counts just as a typed one does, so the model types it.
pub fn Model.redo(edit self, count: Int) -> Text {
  taken_back = copy @taken_back[@number - 1]
  if taken_back.is_empty() { return "There's no move to redo." }
  redone = min(count, taken_back.size)
  _ = @play(taken_back[..redone])
  @taken_back[@number - 1] = taken_back[redone..]
  "You redo {redone.with_noun("move", "moves")}.\n\n{@view()}"
}

// The model has no solver, so it's told the best finish, and only checks that it wins.
pub fn Model.hint(self, finish: [Char]) -> Text {
  if @is_won() { return @onward() }
  var ahead = copy self
  _ = ahead.play(finish)
  expect ahead.is_won() and ahead.moves == @moves + finish

  action = if @doubles().has(finish[0]) { "recall the" } else { "place a" }
  distance = finish.size.with_noun("move", "moves")
  "Guanyin whispers: {action} double on {finish[0]}. Her way home takes {distance}."
}

// The same game, with the player on this cliff.
fn Model.on(self, number: LevelNumber) -> Model {
  var left = copy @left
  left[@number - 1] = @moves
  Model { number, moves: left[number - 1], left, taken_back: @taken_back, wins: @wins }
}

pub fn Model.go_to(edit self, number: LevelNumber) -> Text {
  self = @on(number)
  @look()
}

pub fn Model.restart(edit self) -> Text {
  @moves.clear()
  @taken_back[@number - 1] = []
  @look()
}

pub fn Model.next(edit self) -> Text {
  if @number == level_count { "This is the last cliff." } else { @go_to(@number + 1) }
}

pub fn Model.look(self) -> Text {
  here = level(@number)
  "== Cliff {@number} of {level_count}: {here.title} ==\n{here.story}\n\n{@view()}"
}

fn Model.view(self) -> Text {
  if @is_won() { return "{@verdict()}\n\n{@onward()}" }
  doubles = @doubles()
  open = @helpers().keys().filter(ledge => @objection(ledge) is none)
  places = spell(open.filter(ledge => not doubles.has(ledge)))
  recalls = spell(open.filter(ledge => doubles.has(ledge)))
  hairs = "{@allowance() - doubles.size} of {@allowance()}"
  peach = if @has_peach() { "   Peach: picked" } else { "" }
  """
    {@picture()}
    Hairs in hand: {hairs}   Most out at once: {@most_out()}   Moves: {@moves.size}{peach}
    Can place: {places}   Can recall: {recalls}
    """
}

// This takes the top ledge to be alone in the sketch's first row, as it is on every cliff so far.
fn Model.picture(self) -> Text {
  rows = level(@number).sketch.lines()
  indent = rows[0].trim_suffix("{@top()}")
  doubles = @doubles()
  var picture = "{indent}~~,~~\n{if @has_peach() { "" } else { "{indent} (_)" }}\n"
  for row in rows { picture.add("  {row} \n") }
  for ledge, _ in @helpers() {
    picture =
      picture.replace(" {ledge} ", if doubles.has(ledge) { "@{ledge}@" } else { "_{ledge}_" })
  }

  picture.replace(" \n", "\n")
}

// The fewest hairs, and the fewest moves with as many hairs as this climb has used.
fn Model.targets(self) -> (Int, Int) {
  (_, leanest, allowed) = known_cliffs[@number - 1]
  (leanest.0, if @most_out() == leanest.0 { leanest.1 } else { allowed.1 })
}

fn Model.score(self) -> Score {
  (hairs, moves) = @targets()
  stars = 3 - Int(@most_out() > hairs) - Int(@moves.size > moves)
  Score { stars, hairs: @most_out(), moves: @moves.size }
}

const badges: [Str; 4] = ["[   ]", "[*  ]", "[** ]", "[***]"]

fn Model.verdict(self) -> Text {
  (fewest_hairs, fewest_moves) = @targets()
  Score { stars, hairs, moves } = @score()
  hair_line = if hairs > fewest_hairs {
    "[ ] Hairs: {hairs}, but it can be done with {fewest_hairs}"
  } else {
    "[*] Hairs: {hairs}, the fewest possible"
  }

  move_line = if moves > fewest_moves {
    "[ ] Moves: {moves}, but it can be done in {fewest_moves}"
  } else {
    "[*] Moves: {moves}, the fewest possible"
  }

  title = match stars {
    3 => "Great Sage, Equal of Heaven"
    2 if hairs > fewest_hairs => "Rider of the Somersault Cloud"
    2 => "Handsome Monkey King"
    else => "Keeper of the Horses"
  }

  """
    Every hair is back in place, and the peach is delicious.

      [*] Peach: picked
      {hair_line}
      {move_line} with {hairs.with_noun("hair", "hairs")}

    {badges[stars]} Heaven names you {title}.
    """
}

fn Model.onward(self) -> Text {
  if @number == level_count {
    return `That was the last cliff. Type "cliffs" to see your stars, or "restart" to climb it again.`
  }

  `This cliff is done. Type "next" to go on, or "restart" to climb it again.`
}

// The sort is stable, so the earliest of equally good wins comes first.
fn Model.best_win(self, number: LevelNumber) -> Win? {
  wins = @wins.filter(win => win.number == number)
  copy wins.sorted_by(win => (-win.score.stars, win.score.hairs, win.score.moves)).first()
}

pub fn Model.list_moves(self) -> Text {
  best = if @best_win(@number) is some(win) { spell(win.moves) } else { "none" }
  "This climb: {spell(@moves)}\nBest climb: {best}"
}

pub fn Model.file(self) -> Text {
  var lines: List<Text> = ["last-hairs 1", "cliff {@number}"]
  for number in 1..=level_count {
    if @best_win(number) is some(win) { lines.push("best {number} {spell(win.moves)}") }
    moves = @on(number).moves
    if moves.size > 0 { lines.push("climb {number} {spell(moves)}") }
    taken_back = @taken_back[number - 1]
    if taken_back.size > 0 { lines.push("redo {number} {spell(taken_back)}") }
  }

  "{lines.join("\n")}\n"
}

pub fn Model.list_cliffs(self) -> Text {
  var text = "", total = 0
  for number in 1..=level_count {
    best = @best_win(number)?.score
    stars = best?.stars else 0
    total += stars
    text.add(if number == @number { ">" } else { " " })
    text.add("{"{number}".pad_start(3)} {badges[stars]} {level(number).title}")
    if best is some(score) {
      text.add(" ({score.hairs.with_noun("hair", "hairs")}, {score.moves} moves)")
    }

    there = @on(number)
    if there.moves.size > 0 and not there.is_won() {
      text.add(" - climbing, {there.moves.size} move{if there.moves.size > 1 { "s" } else { "" }}")
    }

    text.add("\n")
  }

  "{text}\nStars: {total} of {3 * level_count}"
}
