// One sitting at the game: it takes commands, and answers each with text.
import ./cliff { Ledge }
import ./command { Command }
import ./diagram { Diagram }
import ./game { Game }
import ./levels { LevelNumber, level }
import ./puzzle { Puzzle }
import ./rating { rate }
import ./screen

pub type Session { number: LevelNumber, diagram: Diagram, game: Game }

pub fn Session.new(number: LevelNumber) -> Session {
  drawn = Diagram.parse(level(number).sketch)
  fresh = Game(Puzzle.solve(drawn.cliff, level(number).budget))
  Session { number, diagram: drawn, game: fresh }
}

pub fn Session.look(self) -> Text { "{screen.heading(@number)}\n\n{@view()}" }

// Shows the board, or the verdict once the game is won.
fn Session.view(self) -> Text {
  earned = rate(@game) else return screen.board(@diagram, @game)
  "{screen.verdict(earned)}\n\n{screen.onward(@number)}"
}

pub fn Session.answer(edit self, typed: Command) -> Text {
  match typed {
    :play(ledges) => @play(ledges)
    :look => @look()
    :restart => @enter(@number)
    :next => @enter(LevelNumber.of(@number + 1) else return "This is the last cliff.")
    :help => command.help
    :quit => "You somersault onto a cloud, and are gone."
  }
}

fn Session.enter(edit self, number: LevelNumber) -> Text {
  self = Session(number)
  @look()
}

// Plays the moves in turn, until one is refused or the game is won.
fn Session.play(edit self, ledges: [Ledge]) -> Text {
  if @game.is_won() { return screen.onward(@number) }
  had_peach = @game.position.has_peach
  var played = 0, notes = List<Text>()
  for ledge in ledges {
    @game.play(ledge) catch refusal {
      notes.push(screen.refused(@game, ledge, refusal))
      break
    }

    played += 1
    if @game.is_won() { break }
  }

  if @game.position.has_peach and not had_peach and not @game.is_won() {
    notes.insert(0, "The peach is yours! Now recover every hair.")
  }

  if ledges.size > 1 and played < ledges.size { notes.push(screen.not_played(ledges[played..])) }
  if notes.is_empty() { @view() } else { "{notes.join("\n")}\n\n{@view()}" }
}
