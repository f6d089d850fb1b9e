test "case and spacing don't matter" {
  expect parse(" A  b\tz ") == :play([0, 1, 25])
  expect parse("Quit ") == :quit
  expect parse(" ") == :look
}

test "a slip isn't mistaken for moves" {
  expect parse(each("back", "a bc", "a 1", "a \{", "a `", "é", "a quit", "next a")) is none
}
