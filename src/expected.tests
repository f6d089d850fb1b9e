// What the game should print in src/sittings.tests. It's all written out by hand, and this file
// imports nothing from the game, so that a slip there can't be repeated here.

pub const title = "THE MONKEY KING'S LAST HAIRS"

pub const help = `
  A hair becomes a double on a ledge: _a_ is empty, and @a@ has a double.
  The lines below a ledge lead to its helpers. They must all be occupied for a
  double to get up there, and again for him to get down and be a hair once more.
  Put a double on the top ledge to pick the peach, then recover every hair.
  There's a star for that, one for the fewest hairs out at once, and one for the
  fewest moves with that many hairs.

    a b a     place or recall a double on each of these ledges in turn
    undo      take back a move, or several as in "undo 5"
    redo      bring back an undone move, or several as in "redo 5"
    hint      ask Guanyin for the next move
    moves     list this climb's moves, and your best climb here
    look      show the cliff again
    restart   start this cliff again
    next      go to the next cliff
    cliffs    list the cliffs and your stars, or go to one as in "cliff 7"
    help      show this page
    quit      leave the game

  To keep your climbs and stars, start the game with --save FILE.
  `

pub const not_understood =
  `Type ledge letters with spaces between them, as in "a b a", or type "help".`

pub const peach_picked = "The peach is yours! Now recover every hair."
pub const nothing_to_redo = "There's no move to redo."
pub const cliff_done = `This cliff is done. Type "next" to go on, or "restart" to climb it again.`

pub const last_cliff_done =
  `That was the last cliff. Type "cliffs" to see your stars, or "restart" to climb it again.`

pub const farewell = "You somersault onto a cloud, and are gone."

const names = [
  "Flower-Fruit Mountain",
  "The Water Curtain",
  "The Dragon King's Steps",
  "The Heavenly Stables",
  "The Gold-Banded Staff",
  "The Buddha's Palm",
  "Laozi's Furnace",
  "The Flaming Mountain",
  "The Cave of Silken Webs",
  "The Queen Mother's Orchard",
]

table story(cliff: Int) -> Str? {
  1    => "Two doubles boost a third. Don't call them back too soon: he has to get down!"
  2    => "Three ledges, two hairs. Luckily, a double stays put when his helper leaves."
  3    => "You have one hair more than you need. A true king would leave it unplucked."
  4    => "As in any stable, the one at the bottom does most of the work."
  5    => `"Grow!" you shouted, and it grew. One notch more, and three hairs wouldn't do.`
  6    => "Three pillars at the end of the world. They look oddly like fingers."
  10   => "This peach took nine thousand years to ripen. It can wait while you plan."
  else => none
}

fn empty_picture(cliff: Int) -> Str {
  match cliff {
    1 => `
        ~~,~~
         (_)
         _c_
         / \
       _a_ _b_
      `
    2 => `
          ~~,~~
           (_)
           _c_
           /
         _b_
         /
       _a_
      `
    3 => `
          ~~,~~
           (_)
           _f_
           / \
         _d_ _e_
         / \ / \
       _a_ _b_ _c_
      `
    4 => `
        ~~,~~
         (_)
         _f_
          |
         _e_
         / \
       _d_  |
        |   |
       _c_  |
        |   |
       _b_  |
         \ /
         _a_
      `
    5 => `
      ~~,~~
       (_)
       _g_
        |
       _f_
        |
       _e_
        |
       _d_
        |
       _c_
        |
       _b_
        |
       _a_
      `
    6 => `
          ~~,~~
           (_)
           _j_
           /|\
          / | \
         /  |  \
       _g_ _h_ _i_
        |   |   |
       _d_ _e_ _f_
        |   |   |
       _a_ _b_ _c_
      `
    10 => `
          ~~,~~
           (_)
           _m_
             \
             _l_
             / \
           _j_ _k_
           /   / \
         _g_ _h_ _i_
         / \ /   / \
       _c_ _d_ _e_ _f_
            |    \
           _a_   _b_
      `
    else => panic("this cliff's picture isn't written out")
  }
}

pub fn picture(cliff: Int, doubles: Str, is_picked: Bool) -> Text {
  var rows = empty_picture(cliff).lines()
  if is_picked { rows[1] = "" }
  var drawn = rows.join("\n")
  for ledge in doubles.words() { drawn = drawn.replace("_{ledge}_", "@{ledge}@") }
  drawn
}

// Each board that the sittings show, by its cliff and the climb that leads to it.
const boards = `
  cliff | climb         | doubles | hairs in hand | most out | peach  | can place | can recall
  1     |               |         | 3 of 3        | 0        |        | a b       | none
  1     | a             | a       | 2 of 3        | 1        |        | b         | a
  1     | b             | b       | 2 of 3        | 1        |        | a         | b
  1     | a b           | a b     | 1 of 3        | 2        |        | c         | a b
  1     | a b c         | a b c   | 0 of 3        | 3        | picked | none      | a b c
  1     | a b c c       | a b     | 1 of 3        | 3        | picked | c         | a b
  2     |               |         | 2 of 2        | 0        |        | a         | none
  2     | a             | a       | 1 of 2        | 1        |        | b         | a
  2     | a b           | a b     | 0 of 2        | 2        |        | none      | a b
  2     | a b a         | b       | 1 of 2        | 2        |        | a c       | none
  2     | a b a c       | b c     | 0 of 2        | 2        | picked | none      | c
  2     | a b a c c     | b       | 1 of 2        | 2        | picked | a c       | none
  2     | a b a c c a b | a       | 1 of 2        | 2        | picked | b         | a
  3     |               |         | 5 of 5        | 0        |        | a b c     | none
  3     | a b d         | a b d   | 2 of 5        | 3        |        | c         | a b d
  3     | a b d a       | b d     | 3 of 5        | 3        |        | a c       | b
  3     | a b d a c     | b c d   | 2 of 5        | 3        |        | a e       | b c
  3     | a b d a c e   | b c d e | 1 of 5        | 4        |        | a f       | b c e
  4     |               |         | 3 of 3        | 0        |        | a         | none
  5     |               |         | 3 of 3        | 0        |        | a         | none
  6     |               |         | 6 of 6        | 0        |        | a b c     | none
  10    |               |         | 5 of 5        | 0        |        | a b c f   | none
  `

fn board_row(cliff: Int, climb: Str) -> List<Str> {
  for line in boards.lines() {
    cells = line.split('|').map(cell => cell.trim())
    if cells[0] == "{cliff}" and cells[1] == climb { return cells }
  }

  panic("this board isn't written out")
}

pub fn board(cliff: Int, climb: Str = "") -> Text {
  [_, _, doubles, in_hand, most_out, peach, places, recalls] =
    board_row(cliff, climb) else panic("a board has eight cells")
  moves = climb.words().count()
  peach_note = if peach == "picked" { "   Peach: picked" } else { "" }
  """
    {picture(cliff, doubles, is_picked: peach == "picked")}

    Hairs in hand: {in_hand}   Most out at once: {most_out}   Moves: {moves}{peach_note}
    Can place: {places}   Can recall: {recalls}
    """
}

// Puts a blank line between two parts of an answer.
pub fn above(upper: Str, lower: Str) -> Text { "{upper}\n\n{lower}" }

pub fn heading(cliff: Int) -> Text {
  told = story(cliff) else panic("this cliff's story isn't written out")
  "== Cliff {cliff} of 10: {names[cliff - 1]} ==\n{told}"
}

pub fn look(cliff: Int, climb: Str = "") -> Text { above(heading(cliff), board(cliff, climb)) }

pub fn verdict(hairs_line: Str, moves_line: Str, rank_line: Str, onward: Str = cliff_done) -> Text {
  """
    Every hair is back in place, and the peach is delicious.

      [*] Peach: picked
      {hairs_line}
      {moves_line}

    {rank_line}

    {onward}
    """
}

pub fn three_stars(hairs: Int, moves: Int, onward: Str = cliff_done) -> Text {
  verdict(
    "[*] Hairs: {hairs}, the fewest possible",
    "[*] Moves: {moves}, the fewest possible with {hairs} hairs",
    "[***] Heaven names you Great Sage, Equal of Heaven.",
    onward,
  )
}

pub fn climbs(current: Str, best: Str) -> Text { "This climb: {current}\nBest climb: {best}" }

// The answer to `cliffs`. Each of `rows` replaces the row of the cliff that it names, and the other
// cliffs are shown as untouched.
pub fn cliff_list(stars: Int, rows: [Str]) -> Text {
  expect rows.all(row => names.count(name => row.contains(name)) == 1)

  var text = ""
  for at, name in names {
    untouched = "{"{at + 1}".pad_start(4)} [   ] {name}"
    text.add("{rows.first_where(row => row.contains(name)) else untouched}\n")
  }

  "{text}\nStars: {stars} of 30"
}
