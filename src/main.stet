// The Monkey King's Last Hairs. This is the only module that reads or prints.
import cli
import io
import ./command
import ./session { Session }

// A puzzle about reaching a high peach with only a few doubles.
data Options {}

Options is cli.Cli

fn play() {
  var sitting = Session(1), input = io.stdin()
  say("THE MONKEY KING'S LAST HAIRS\n\n{command.help}\n\n{sitting.look()}")
  while input.read_line() is some(line) {
    typed = command.parse(line.utf8_lossy()) else {
      say("Type ledge letters with spaces between them, as in \"a b a\", or type \"help\".")
      continue
    }

    say(sitting.answer(typed))
    if typed is :quit { return }
  }
}

// Blank lines set each answer apart from what the player types.
fn say(text: Str) { Console.print("\n{text}\n") }

fn main() -> u8 {
  _ = cli.read<Options>("last-hairs") catch e { return cli.report(e) }
  play() catch e { return io.report(1, "last-hairs: {e}") }
  0
}
