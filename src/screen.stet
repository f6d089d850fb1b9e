// The words and pictures that the player sees.
import ./cliff { Ledge, Refusal }
import ./diagram { Diagram, letter }
import ./game { Game }
import ./hint { is_best_finish }
import ./levels { LevelNumber, level, level_count }
import ./rating { Rating }
import ./win { Win }

pub fn heading(number: LevelNumber) -> Text {
  "== Cliff {number} of {level_count}: {level(number).title} ==\n{level(number).story}"
}

pub fn board(diagram: Diagram, game: Game) -> Text {
  proved require diagram.cliff == game.puzzle.cliff

  legal = game.puzzle.cliff.legal_moves(game.puzzle.allowance, game.position)
  places = legal.filter(ledge => not game.position.occupied[ledge])
  recalls = legal.filter(ledge => game.position.occupied[ledge])
  hairs = "Hairs in hand: {game.in_hand} of {game.puzzle.allowance}"
  peach = if game.position.has_peach { "   Peach: picked" } else { "" }
  """
    {diagram.draw(game.position)}

    {hairs}   Most out at once: {game.most_out}   Moves: {game.moves.size}{peach}
    Can place: {letters(places)}   Can recall: {letters(recalls)}
    """
}

pub fn letters(ledges: [Ledge]) -> Text {
  if ledges.is_empty() { "none" } else { ledges.map(ledge => "{letter(ledge)}").join(" ") }
}

// Lists one or more ledges, as in "a, b and c".
fn in_words(ledges: [Ledge]) -> Text {
  last = letter(ledges[ledges.size - 1])
  others = ledges[..ledges.size - 1].map(ledge => "{letter(ledge)}")
  if others.is_empty() { "{last}" } else { "{others.join(", ")} and {last}" }
}

fn describe_move(game: Game, ledge: Ledge) -> Text {
  action = if game.position.occupied[ledge] { "recall the" } else { "place a" }
  "{action} double on {letter(ledge)}"
}

pub fn refused(game: Game, ledge: Ledge, refusal: Refusal) -> Text {
  proved require game.puzzle.cliff.is_reason(game.puzzle.allowance, game.position, ledge, refusal)

  reason = match refusal {
    :no_such_ledge => "the ledges here are a to {letter(game.puzzle.cliff.top())}"
    :no_hairs => "you have no hair left"
    :missing_helpers => {
      missing =
        game.puzzle.cliff.helpers[ledge].filter(helper => not game.position.occupied[helper])
      way = if game.position.occupied[ledge] { "down" } else { "up" }
      "he needs help from {in_words(missing)} to get {way}"
    }
  }

  "You can't {describe_move(game, ledge)}: {reason}."
}

pub fn advice(game: Game, ledge: Ledge, moves_left: Int) -> Text {
  proved require any finish: List<Ledge> {
    is_best_finish(game, finish) and finish.first() == ledge and finish.size == moves_left
  }

  distance = moves_left.with_noun("move", "moves")
  "Guanyin whispers: {describe_move(game, ledge)}. Her way home takes {distance}."
}

pub fn not_played(ledges: [Ledge]) -> Text { "Not played: {letters(ledges)}" }

pub fn climbs(current: [Ledge], best: [Ledge]) -> Text {
  "This climb: {letters(current)}\nBest climb: {letters(best)}"
}

pub fn onward(number: LevelNumber) -> Text {
  if number < level_count {
    `This cliff is done. Type "next" to go on, or "restart" to climb it again.`
  } else {
    `That was the last cliff. Type "cliffs" to see your stars, or "restart" to climb it again.`
  }
}

pub fn verdict(rating: Rating) -> Text {
  hairs = if rating.has_hair_star() {
    "the fewest possible"
  } else {
    "but it can be done with {rating.fewest_hairs}"
  }

  moves = if rating.has_move_star() {
    "the fewest possible with {count_hairs(rating)}"
  } else {
    "but it can be done in {rating.fewest_moves} with {count_hairs(rating)}"
  }

  title = rank(rating.has_hair_star(), rating.has_move_star())
  """
    Every hair is back in place, and the peach is delicious.

      {stars(1, 1)} Peach: picked
      {stars(Int(rating.has_hair_star()), 1)} Hairs: {rating.hairs}, {hairs}
      {stars(Int(rating.has_move_star()), 1)} Moves: {rating.moves}, {moves}

    {stars(rating.stars(), 3)} Heaven names you {title}.
    """
}

// `unfinished` has the number of moves in each climb that's under way.
pub fn scoreboard(
  best: Map<LevelNumber, Win>,
  unfinished: Map<LevelNumber, Int>,
  current: LevelNumber,
) -> Text {
  var text = ""
  for number in 1..=level_count {
    label = "{if number == current { ">" } else { " " }} {"{number}".pad_start(2)}"
    title = level(number).title
    if best.get(number)?.rating is some(rating) {
      result = "{count_hairs(rating)}, {rating.moves} moves"
      text.add("{label} {stars(rating.stars(), 3)} {title} ({result})")
    } else {
      text.add("{label} {stars(0, 3)} {title}")
    }

    if unfinished.get(number) is some(moves) {
      text.add(" - climbing, {moves.with_noun("move", "moves")}")
    }

    text.add("\n")
  }

  "{text}\nStars: {best.values().sum(win => win.rating.stars())} of {3 * level_count}"
}

fn count_hairs(rating: Rating) -> Text { rating.hairs.with_noun("hair", "hairs") }

fn stars(earned: Int, possible: Int) -> Text { "[{"*".repeat(earned).pad_end(possible)}]" }

table rank(has_hair_star: Bool, has_move_star: Bool) -> Str {
  true  | true  => "Great Sage, Equal of Heaven"
  true  | false => "Handsome Monkey King"
  false | true  => "Rider of the Somersault Cloud"
  false | false => "Keeper of the Horses"
}
