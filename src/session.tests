import ./diagram { letter }
import ./model { Model }
import ./save

fn Session.type_line(edit self, line: Str) -> Text {
  @answer(command.parse(line) else panic("the test typed nonsense"))
}

test "a line of moves stops at the first refusal" {
  var session = Session(2)
  answer = session.type_line("a b c a")
  expect answer.starts_with(
    "You can't place a double on c: you have no hair left.\nNot played: c a\n"
  )
  expect session.game().moves == [0, 1]
  expect session.type_line("z")
    .starts_with("You can't place a double on z: the ledges here are a to c.\n\n")
}

test "the peach is announced once" {
  var session = Session(1)
  expect session.type_line("a b c").starts_with("The peach is yours!")
  answer = session.type_line("c c")
  expect answer.contains("Peach: picked") and not answer.contains("The peach is yours!")
}

test "a stray move after a win can't spoil it" {
  var session = Session(1)
  answer = session.type_line("a b c c b a a")
  expect answer.starts_with("Not played: a\n") and answer.contains("[***]")
  expect session.type_line("a").starts_with("This cliff is done.")
  expect session.type_line("look").contains("[***]")
}

test "restart begins afresh, as does the first visit to a cliff" {
  var session = Session(1)
  _ = session.type_line("a b c")
  expect session.type_line("restart") == Session(1).look()
  expect session.type_line("next") == Session(2).look()
  session = Session(10)
  expect session.type_line("next") == "This is the last cliff."
}

test "a cliff is shown just as it was left, and can be undone to its first move" {
  var session = Session(1)
  _ = session.type_line(each("a b c", "a b c c b a"))
  left = session.look()
  for line in each(["cliff 1"], ["next", "a b"], ["cliff 3", "a", "restart"]) {
    _ = session.type_line(line)
  }

  expect session.type_line("cliff 1") == left
  expect session.type_line("undo 99").ends_with(Session(1).view())
}

test "the list of cliffs marks the climbs that are under way" {
  var session = Session(1)
  for line in ["a b c c b a", "undo", "next", "a b a c c a b a", "next", "a", "next", "a", "undo"] {
    _ = session.type_line(line)
  }

  expect session.type_line("cliffs").lines()[..4] == [
    "   1 [***] Flower-Fruit Mountain (3 hairs, 6 moves) - climbing, 5 moves",
    "   2 [***] The Water Curtain (2 hairs, 8 moves)",
    "   3 [   ] The Dragon King's Steps - climbing, 1 move",
    ">  4 [   ] The Heavenly Stables",
  ]
}

test "undo gives back the moves, the hairs and the peach" {
  var session = Session(1)
  expect session.type_line("undo") == "There's no move to take back."
  before = session.type_line("a b")
  _ = session.type_line("c")
  expect session.type_line("undo") == "You take back 1 move.\n\n{before}"
  _ = session.type_line("c c b a")
  expect session.type_line("undo 99") == "You take back 6 moves.\n\n{Session(1).view()}"
}

test "undos add up, and redoing as many gives the climb back" {
  var session = Session(1)
  _ = session.type_line(each("a b c c b", "a b c c b a"))
  before = copy session
  for line in ["undo 2", "undo 3"] { _ = session.type_line(line) }
  expect session.type_line("redo {each(5, 99)}") == "You redo 5 moves.\n\n{before.view()}"
  expect session.type_line("redo") == "There's no move to redo."
  expect session == before
}

test "only a move or a restart on its own cliff costs a climb its undone moves" {
  var session = Session(1)
  for line in ["a b", "undo 9", "undo", "c a", "hint", "next", "a", "restart", "cliff 1"] {
    _ = session.type_line(line)
  }

  expect session.type_line("redo").starts_with("You redo 1 move.\n\n")
  _ = session.type_line(each("a", "b", "b z", "restart"))
  expect session.type_line("redo") == "There's no move to redo."
}

test "a win that's first reached by redo counts toward the best" {
  var session =
    save.decode("last-hairs 1\ncliff 1\nredo 1 a b c c b a") else panic("it's not blank")
  expect session.type_line("moves") == "This climb: none\nBest climb: none"
  expect session.type_line("redo 6").contains("[***]")
  expect session.type_line("moves") == "This climb: a b c c b a\nBest climb: a b c c b a"
}

test "a hint names the next move, and doesn't make it" {
  var session = Session(2)
  _ = session.type_line("a b")
  expect session.type_line("hint")
    == "Guanyin whispers: recall the double on a. Her way home takes 6 moves."
  expect session.type_line("a c c a b a").contains("[***]")
  expect session.type_line("hint").starts_with("This cliff is done.")
}

test "typing what the hints say earns three stars on every cliff" {
  var session = Session(each(1..=level_count)), answer = ""
  while session.type_line("hint").cut_text("double on ").1 is some(rest) {
    answer = session.type_line(rest[..1])
  }

  expect answer.contains("[***]")
}

test "any cliff can be chosen by its number" {
  var session = Session(1)
  expect session.type_line("cliff {each(-1, 0, 11)}") == "The cliffs are 1 to 10."
  expect session.type_line("cliff 7") == Session(7).look()
}

test "the list of cliffs keeps the best climb of each" {
  var session = Session(1)
  for line in ["a b c c b a", "restart", "a a a b c c b a", "next"] { _ = session.type_line(line) }
  for line in ["a a a a a b a c c a b a", "restart", "a a a b a c c a b a"] {
    _ = session.type_line(line)
  }

  list = session.type_line("cliffs")
  expect list.lines()[0] == "   1 [***] Flower-Fruit Mountain (3 hairs, 6 moves)"
  expect list.lines()[1] == ">  2 [** ] The Water Curtain (2 hairs, 10 moves)"
  expect list.lines()[2] == "   3 [   ] The Dragon King's Steps"
  expect list.ends_with("Stars: 5 of 30")
}

test "of two climbs with as many stars, the one with fewer hairs is kept" {
  quick = "a b d a c e f f e c a d b a"
  lean = "a a a b d a c e c f f c e c a d b a"
  var session = Session(3)
  for line in each([quick, "restart", lean], [lean, "restart", quick]) {
    _ = session.type_line(line)
    expect line == "restart" or rate(session.game())?.stars() == 2
  }

  list = session.type_line("cliffs")
  expect list.lines()[2] == ">  3 [** ] The Dragon King's Steps (4 hairs, 18 moves)"
}

test "moves lists this climb and the best, which a later win has to beat" {
  var session = Session(1)
  expect session.type_line("moves") == "This climb: none\nBest climb: none"
  _ = session.type_line("a a a b c c b a")
  for line in ["restart", "a b c c b a", "restart", "b a c c a b"] { _ = session.type_line(line) }
  expect session.type_line("moves") == "This climb: b a c c a b\nBest climb: a b c c b a"
  for line in ["next", "a b a"] { _ = session.type_line(line) }
  expect session.type_line("moves") == "This climb: a b a\nBest climb: none"
}

type Step = move(Ledge) | undo | redo | follow_hint

// Which ledges have a double, going only by the picture.
fn doubles_in(view: Str) -> List<Bool> {
  "abcdefghijklmnopqrstuvwxyz".char_list().map(name => view.contains("@{name}@"))
}

test "the rules hold in what's printed" (number: LevelNumber, steps: List<Step>) {
  var session = Session(number)
  helpers = diagram_of(number).cliff.helpers
  allowance = session.game().puzzle.allowance
  for step in steps {
    before = doubles_in(session.view())
    _ = session.answer(match step {
      :move(ledge) => :play([ledge % helpers.size])
      :undo => :undo(1)
      :redo => :redo(1)
      :follow_hint => :play([best_finish(session.game())[0]])
    })

    if session.game().is_won() { return }
    after = doubles_in(session.view())
    in_hand = allowance - after.count(is_double => is_double)
    expect session.view().contains("Hairs in hand: {in_hand} of {allowance}")
    for ledge, needed in helpers {
      expect before[ledge] == after[ledge] or needed.all(helper => before[helper] and after[helper])
    }
  }
}

// Random moves seldom get far, so a line can begin with some or all of a solution.
type Lead = nothing | hints(u8) | all_hints | quickest_climb

type Turn =
  | play(Lead, List<Ledge>)
  | undo(Count)
  | redo(Count)
  | look
  | restart
  | next
  | go_to(LevelNumber)
  | come_back  // stop, and carry on from the saved text, while the model stays

// The strays may name one ledge more than the cliff has. A line always has a move.
fn Session.line_of(self, lead: Lead, strays: [Ledge]) -> List<Char> {
  var ledges: List<Ledge> = match lead {
    :nothing => []
    :hints(count) => copy best_finish(@game()).first_items(count)
    :all_hints => best_finish(@game())
    :quickest_climb => copy @game().puzzle.solution
  }

  for stray in strays {
    ledges.push(stray % (diagram_of(@number).cliff.helpers.size + 1))
  }

  if ledges.is_empty() { ['a'] } else { ledges.map(letter) }
}

fn compare_with_model(first: LevelNumber, turns: [Turn]) {
  var session = Session(first), plain = Model(first)
  for turn in turns {
    match turn {
      :play(lead, strays) => {
        line = session.line_of(lead, strays)
        expect session.type_line(line.map(name => "{name}").join(" ")) == plain.play(line)
      }
      :undo(count) => expect session.type_line("undo {count}") == plain.undo(count)
      :redo(count) => expect session.type_line("redo {count}") == plain.redo(count)
      :look => expect session.type_line("look") == plain.look()
      :restart => expect session.type_line("restart") == plain.restart()
      :next => expect session.type_line("next") == plain.next()
      :go_to(number) => expect session.type_line("cliff {number}") == plain.go_to(number)
      :come_back => session = save.decode(save.encode(session)) else panic("a save is never blank")
    }

    expect save.encode(session) == plain.file()
    expect session.type_line("cliffs") == plain.list_cliffs()
    expect session.type_line("moves") == plain.list_moves()
    expect session.type_line("hint") == plain.hint(best_finish(session.game()).map(letter))
  }
}

test "every answer is the model's" (first: LevelNumber, turns: List<Turn>) {
  compare_with_model(first, turns)
}

test "each cliff's wasteful, quick and lean climbs are answered as the model says" {
  compare_with_model(each(1..=level_count), [
    :play(:nothing, [0, 0]),
    :play(:quickest_climb, []),
    :restart,
    :play(:quickest_climb, [0]),
    :come_back,
    :undo(1),
    :play(:all_hints, []),
    :undo(99),
    :redo(3),
    :come_back,
    :redo(99),
    :redo(1),
    :undo(99),
    :play(:nothing, [0, 0]),
    :play(:all_hints, []),
    :restart,
    :play(:all_hints, []),
    :undo(2),
    :come_back,
    :play(:nothing, [0, 0]),
    :play(:all_hints, []),
    :next,
    :come_back,
  ])
}
