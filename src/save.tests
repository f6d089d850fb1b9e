fn reread(text: Str) -> Text { encode(decode(text) else panic("the test's file is blank")) }

const heading = "last-hairs 1\ncliff 3\n"

test "a game is written cliff by cliff, without the climbs that have no moves" {
  var sitting = Session(3)
  for line in ["a b d", "next", "a", "undo", "cliff 1", "a b c c b a", "cliff 3"] {
    _ = sitting.answer(command.parse(line) else panic("the test typed nonsense"))
  }

  expect encode(sitting)
    == "{heading}best 1 a b c c b a\nclimb 1 a b c c b a\nclimb 3 a b d\nredo 4 a\n"
}

test "the order of climbs, blank lines and extra spaces don't matter" {
  messy =
    "\n last-hairs  1\r\n \ncliff 3 \nclimb 3 a\tb d\n\nclimb 2\nclimb 1 b\nbest  1 a b c c b a"
  expect reread(messy) == "{heading}best 1 a b c c b a\nclimb 1 b\nclimb 3 a b d\n"
}

test "a blank file holds no game" { expect decode(each("", "\n", " \r\n\n")) is none }

test "a climb that wins counts as a later win than the best, wherever its line is" {
  (best, climb, kept) = each(
    ("a b c c b a", "b a c c a b", "a b c c b a"),
    ("a b c c b a", "a a a b c c b a", "a b c c b a"),
    ("a a a b c c b a", "b a c c a b", "b a c c a b"),
  )

  lines = each("best 1 {best}\nclimb 1 {climb}", "climb 1 {climb}\nbest 1 {best}")
  expect reread("{heading}{lines}") == "{heading}best 1 {kept}\nclimb 1 {climb}\n"
  expect reread("{heading}climb 1 {climb}") == "{heading}best 1 {climb}\nclimb 1 {climb}\n"
}

test "undone moves carry on from their climb, wherever its line is, and earn no star" {
  lines = each("climb 1 a b\nredo 1 c c b a", "redo 1 c c b a\nclimb 2\nclimb 01 a b\nredo 2")
  expect reread("{heading}{lines}") == "{heading}climb 1 a b\nredo 1 c c b a\n"
  expect reread("{heading}redo 1 a b c c b a") == "{heading}redo 1 a b c c b a\n"
}

test "the first bad line is given even if a redo comes before its climb" {
  (lines, line_number) = each(
    ("redo 1 c\nplums\nclimb 1 a", 3),
    ("redo 1 c\nplums\nclimb 1 a b", 4),
    ("redo 1 c\nclimb 1 a b z", 4),
    ("redo 1 c\nclimb 1 ab", 4),
    ("redo 1 c\nredo 1 c\nclimb 1 ab", 4),
    ("redo 1\nredo 1 a", 4),
    ("redo 1 c\nclimb 1 a b\nclimb 1 a b", 5),
    ("redo 1 c\nclimb 1 ab\nclimb 1 a", 4),
    ("redo 1 c\nclimb 1 a\nclimb 1 a b", 3),
    ("redo 2 c\nredo 1 c\nclimb 1 a\nclimb 2 a", 3),
    ("redo 1 c\nplums\nredo 2 c\nclimb 1 a b", 4),
  )

  expect decode("{heading}{lines}") fails BadLine(bad) and bad.line_number == line_number
}

test "the first two lines have to come first" {
  (text, line_number, reason) = each(
    ("peaches\nplums\n", 1, `expected "last-hairs 1"`),
    ("\nlast-hairs 2\ncliff 1\n", 2, `expected "last-hairs 1"`),
    ("cliff 1\nlast-hairs 1\n", 1, `expected "last-hairs 1"`),
    ("last-hairs 1\n", 2, expected_cliff),
    ("last-hairs 1\nclimb 1 a\ncliff 1\n", 2, expected_cliff),
    ("last-hairs 1\ncliff 1 a\n", 2, expected_cliff),
    ("last-hairs 1\n\ncliff 11\n", 3, "the cliffs are 1 to 10"),
  )

  expect decode(text) fails BadLine(bad) and bad == BadLine { line_number, reason }
}

test "the first bad line is given, with its reason" {
  (line, reason) = each(
    ("cliff 2", expected_climb),
    ("last-hairs 1", expected_climb),
    ("\u{a0}", expected_climb),
    ("climb", expected_climb),
    ("climb 2 ab", expected_climb),
    ("climb 2 A", expected_climb),
    ("climb a b", "the cliffs are 1 to 10"),
    ("climb 0 a", "the cliffs are 1 to 10"),
    ("best 11 a", "the cliffs are 1 to 10"),
    ("climb 99999999999999999999 a", "the cliffs are 1 to 10"),
    ("best 1 a b c c b a", "cliff 1 already has a best"),
    ("climb 1 a", "cliff 1 already has a climb"),
    ("best 2", "this best doesn't win"),
    ("best 2 a b a c c a b", "this best doesn't win"),
    ("best 2 a b a c c a b a a a", "move 9 comes after the win"),
    ("climb 2 a b a c c a b a a", "move 9 comes after the win"),
    (
      "best 2 a b c c b a",
      "move 3 is refused. You can't place a double on c: you have no hair left.",
    ),
    (
      "climb 2 b",
      "move 1 is refused. You can't place a double on b: he needs help from a to get up.",
    ),
    ("redo 2 ab", expected_climb),
    ("redo 11 a", "the cliffs are 1 to 10"),
    ("redo 1 b c c b a a", "move 6 comes after the win"),
    ("redo 2 a b c", "move 3 is refused. You can't place a double on c: you have no hair left."),
    ("climb 2 d", "move 1 is refused. You can't place a double on d: the ledges here are a to c."),
  )

  text = "{heading}best 1 a b c c b a\nclimb 1 a\n\n{line}\nplums\n"
  expect decode(text) fails BadLine(bad) and bad == BadLine { line_number: 6, reason }
}

test "a slip anywhere in a file is refused, or gives a game that reads back the same" {
  whole = "last-hairs 1\ncliff 2\nbest 1 a b c c b a\nclimb 2 a b a c\nredo 2 c a\n"
  at = each(0..whole.size)
  edited = "{whole[..at]}{each("", " ", "\n", "a", "c", "2", "0", "é")}{whole[at + 1..]}"
  written = reread(edited) catch bad {
    expect bad.line_number >= whole[..at].count("\n") + 1
    return
  }

  expect reread(written) == written
}
