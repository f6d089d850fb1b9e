fn Session.type_line(edit self, line: Str) -> Text {
  @answer(command.parse(line) else panic("the test typed nonsense"))
}

test "a line of moves stops at the first refusal" {
  var session = Session(2)
  answer = session.type_line("a b c a")
  expect answer.starts_with(
    "You can't place a double on c: you have no hair left.\nNot played: c a\n"
  )
  expect session.game.moves == [0, 1]
  expect session.type_line("z")
    .starts_with("You can't place a double on z: the ledges here are a to c.\n\n")
}

test "the peach is announced once" {
  var session = Session(1)
  expect session.type_line("a b c").starts_with("The peach is yours!")
  answer = session.type_line("c c")
  expect answer.contains("Peach: picked") and not answer.contains("The peach is yours!")
}

test "a stray move after a win can't spoil it" {
  var session = Session(1)
  answer = session.type_line("a b c c b a a")
  expect answer.starts_with("Not played: a\n") and answer.contains("[***]")
  expect session.type_line("a").starts_with("This cliff is done.")
  expect session.type_line("look").contains("[***]")
}

test "restart and next begin afresh" {
  var session = Session(1)
  _ = session.type_line("a b c")
  expect session.type_line("restart") == Session(1).look()
  expect session.type_line("next") == Session(2).look()
  session = Session(10)
  expect session.type_line("next") == "This is the last cliff."
}
