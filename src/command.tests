test "case and spacing don't matter" {
  expect parse(" A  b\tz ") == :play([0, 1, 25])
  expect parse("Quit ") == :quit
  expect parse(" ") == :look
}

test "a slip isn't mistaken for moves" {
  expect parse(each("back", "a bc", "a 1", "a \{", "a `", "é", "a quit", "next a")) is none
}

test "a command with a word too many isn't obeyed" {
  line = each(
    "undo 2",
    "redo 2",
    "hint",
    "moves",
    "look",
    "restart",
    "next",
    "cliffs",
    "cliff 2",
    "help",
    "quit",
  )
  extra = each("a", "3", "look")
  expect parse("{line} {extra}") is none and parse("{extra} {line}") is none
}

test "undo takes a positive count" {
  expect parse("undo") == :undo(1) and parse("undo 12") == :undo(12)
  expect parse(each("undo 0", "undo -1", "undo a", "undo 99999999999999999999")) is none
}

test "redo takes a positive count" {
  expect parse("redo") == :redo(1) and parse(" Redo  12") == :redo(12)
  expect parse(each("redo 0", "redo -1", "redo a", "redo 99999999999999999999")) is none
}

test parse {
  "look"    => :look
  "hint"    => :hint
  "moves"   => :list_moves
  "restart" => :restart
  "next"    => :next
  "cliffs"  => :list_cliffs
  "cliff"   => :list_cliffs
  "cliff 7" => :go_to(7)
  "cliff a" => none
  "help"    => :help
  "?"       => :help
  "quit"    => :quit
  "exit"    => :quit
}

test "a line of letters is just those moves, in order" (first: Ledge, rest: List<Ledge>) {
  ledges = [first] + rest
  names = ledges.map(ledge => "abcdefghijklmnopqrstuvwxyz"[ledge..ledge + 1])
  expect parse(names.join(" ")) == :play(ledges)
}
