// What the player can type.
import ./cliff { Ledge }
import ./diagram { ledge_named }

pub type Count = Int where it >= 1

pub type Command =
  | play(List<Ledge>)
  | undo(Count)
  | redo(Count)
  | hint
  | list_moves
  | look
  | restart
  | next
  | list_cliffs
  | go_to(Int)
  | help
  | quit

pub const help = """
  A hair becomes a double on a ledge: _a_ is empty, and @a@ has a double.
  The lines below a ledge lead to its helpers. They must all be occupied for a
  double to get up there, and again for him to get down and be a hair once more.
  Put a double on the top ledge to pick the peach, then recover every hair.
  There's a star for that, one for the fewest hairs out at once, and one for the
  fewest moves with that many hairs.

    a b a     place or recall a double on each of these ledges in turn
    undo      take back a move, or several as in "undo 5"
    redo      bring back an undone move, or several as in "redo 5"
    hint      ask Guanyin for the next move
    moves     list this climb's moves, and your best climb here
    look      show the cliff again
    restart   start this cliff again
    next      go to the next cliff
    cliffs    list the cliffs and your stars, or go to one as in "cliff 7"
    help      show this page
    quit      leave the game

  To keep your climbs and stars, start the game with --save FILE.
  """

// Returns none unless the whole line makes sense, so that a typing slip never costs a move.
pub fn parse(line: Str) -> Command? {
  lowered = line.lower_ascii()
  words = lowered.words().list()
  match words {
    [] | ["look"] => :look
    ["undo"] => :undo(1)
    ["undo", count] => :undo(try Count.of(try count.to_int()))
    ["redo"] => :redo(1)
    ["redo", count] => :redo(try Count.of(try count.to_int()))
    ["hint"] => :hint
    ["moves"] => :list_moves
    ["restart"] => :restart
    ["next"] => :next
    ["cliffs" | "cliff"] => :list_cliffs
    ["cliff", number] => :go_to(try number.to_int())
    ["help" | "?"] => :help
    ["quit" | "exit"] => :quit
    else => :play(try parse_ledges(words))
  }
}

// A save's moves are read with this too, so a change here changes which files are accepted.
pub fn parse_ledges(words: [Str]) -> List<Ledge>? {
  var ledges = List<Ledge>()
  for word in words {
    [name] = word.bytes else return none
    ledges.push(try ledge_named(name))
  }

  ledges
}
