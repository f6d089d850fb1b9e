// The Monkey King's Last Hairs. This is the only module that reads commands or prints.
import cli
import io
import ./command
import ./save_file { Problem, SaveError, SaveFile }
import ./session { Session }

// A puzzle about reaching a high peach with only a few doubles.
data Options {
  save: cli.File?,  // keep your climbs and stars in FILE
}

Options is cli.Cli { save as "--save FILE" }

fn run(save: Path?) {
  farewell = if save is some(path) {
    play_saved(path) catch Problem(problem) { fail SaveError { typed: "{path}", problem } }
  } else {
    play(Session(1), _ => {})
  }

  if farewell is some(answer) { say(answer) }
}

fn play_saved(path: Path) -> Text? {
  var file = SaveFile.open(path)
  farewell = play(file.load(), sitting => file.keep(sitting))
  file.close()
  farewell
}

// Answers each line until the player quits or the input ends, and calls `keep` before each answer.
// The answer to `quit` is returned unsaid, since it has to wait until any save is closed.
fn play<E>(take sitting: Session, keep: fn(Session) fails E) -> Text? {
  var input = io.stdin()
  say("THE MONKEY KING'S LAST HAIRS\n\n{command.help}\n\n{sitting.look()}")
  while input.read_line() is some(line) {
    typed = command.parse(line.utf8_lossy()) else {
      say("Type ledge letters with spaces between them, as in \"a b a\", or type \"help\".")
      continue
    }

    answer = sitting.answer(typed)
    keep(sitting)
    if typed is :quit { return answer }
    say(answer)
  }

  none
}

// Blank lines set each answer apart from what the player types.
fn say(text: Str) { Console.print("\n{text}\n") }

fn main() -> u8 {
  options = cli.read<Options>("last-hairs") catch e { return cli.report(e) }
  run(options.save?.path()) catch e { return io.report(1, "last-hairs: {e}") }
  0
}
