// The Monkey King's Last Hairs. This is the only module that reads commands or prints.
import cli
import io
import ./command
import ./save_file { SaveFile }
import ./session { Session }

// A puzzle about reaching a high peach with only a few doubles.
data Options {
  save: cli.File?,  // keep your climbs and stars in FILE
}

Options is cli.Cli { save as "--save FILE" }

fn play(path: Path?) {
  var file: SaveFile? = none
  if path is some(named) { file = SaveFile.open(named) }
  var sitting = if edit file is some(opened) { opened.load() } else { Session(1) }
  var input = io.stdin()
  say("THE MONKEY KING'S LAST HAIRS\n\n{command.help}\n\n{sitting.look()}")
  while input.read_line() is some(line) {
    typed = command.parse(line.utf8_lossy()) else {
      say("Type ledge letters with spaces between them, as in \"a b a\", or type \"help\".")
      continue
    }

    answer = sitting.answer(typed)
    if edit file is some(opened) { opened.keep(sitting) }
    if typed is :quit {
      close(file)
      return say(answer)
    }

    say(answer)
  }

  close(file)
}

fn close(take file: SaveFile?) {
  if take file is some(opened) { opened.close() }
}

// Blank lines set each answer apart from what the player types.
fn say(text: Str) { Console.print("\n{text}\n") }

fn main() -> u8 {
  options = cli.read<Options>("last-hairs") catch e { return cli.report(e) }
  play(options.save?.path()) catch e { return io.report(1, "last-hairs: {e}") }
  0
}
