// What becomes of a save when its links, its folder or the file itself change during a game.
import io
import server/scenarios { HostProcess, becomes_true, main_host, read_file, run_command, write_file }
import ./helpers { with_game }
import ./model { Model }
import ./save_helpers {
  Way, end_game, expect_stopped_by_edit, link, new_file, point_links_at, start_game, win, won_file,
}

test "switching a link during a game leaves the other player's save alone" with scenarios {
  typed = each("game.txt", "player/game.txt")
  with_game(() => {
    write_file("ann/game.txt", new_file)
    write_file("bob/game.txt", won_file)
    point_links_at("ann")
    game = start_game(typed)
    point_links_at("bob")
    expect end_game(game, "a\n") == 0
    expect read_file("bob/game.txt") == won_file
    expect read_file("ann/game.txt") == "{new_file}climb 1 a\n"
  })
}

test "a link that's switched from a deleted folder isn't followed" with scenarios {
  with_game(() => {
    write_file("ann/game.txt", new_file)
    write_file("bob/notes.txt", "")
    link("player", "ann")
    game = start_game("player/game.txt")
    main_host().run_function(() => io.remove_tree("ann"))
    link("player", "bob")
    expect end_game(game, "a\n") == 1
    expect read_file("bob/game.txt") is none
  })
}

test "a folder that's deleted and made again gets the next save" with scenarios {
  with_game(() => {
    write_file("ann/game.txt", new_file)
    game = start_game("ann/game.txt")
    main_host().run_function(() => {
      io.remove_tree("ann")
      io.make_folders("ann")
    })

    expect end_game(game, win) == 0
    expect read_file("ann/game.txt") == won_file
  })
}

test "an edit during a game stops the next change, and is left alone" with scenarios {
  edited = each("{new_file}best 2 a b a c c a b a\n", "")
  with_game(() => {
    game = start_game("game.txt")
    write_file("game.txt", edited)
    expect_stopped_by_edit(game, "game.txt", "a\n")
    expect read_file("game.txt") == edited
  })
}

test "a link that's put in the file's place is an edit, wherever it leads" with scenarios {
  target = each("same.txt", "missing.txt")
  with_game(() => {
    write_file("same.txt", new_file)
    game = start_game("game.txt")
    link("game.txt", target)
    expect_stopped_by_edit(game, "game.txt", "a\n")
    expect read_file("same.txt") == new_file and read_file("missing.txt") is none
  })
}

table Ending   | typed: Str {
  quit         | "quit\n"
  end_of_input | ""
}

test "a deleted file is written again when the game ends" with scenarios {
  ending = each(Ending.all)
  with_game(() => {
    write_file("game.txt", won_file)
    game = start_game("game.txt")
    scenarios.remove_file("game.txt")
    expect end_game(game, ending.typed) == 0
    expect read_file("game.txt") == won_file
  })
}

test "a deleted file that can't be written again fails the game, unanswered" with scenarios {
  ending = each(Ending.all)
  obstacle = each("a full disk", "no folder", "a folder in its place")
  with_game(() => {
    write_file("ann/game.txt", won_file)
    game = start_game("ann/game.txt")
    shown = game.stdout()
    scenarios.remove_file("ann/game.txt")
    match obstacle {
      "a full disk" => scenarios.set_disk_fault(:full)
      "no folder" => main_host().run_function(() => io.remove_tree("ann"))
      else => main_host().run_function(() => io.make_folders("ann/game.txt"))
    }

    expect end_game(game, ending.typed) == 1
    expect game.stdout() == shown and game.stderr().contains("ann/game.txt")
  })
}

table Line  | typed: Str {
  one_move  | "a"
  six_moves | "a b c c b a"
  undo      | "undo"
  restart   | "restart"
  next      | "next"
  look      | "look"
}

fn answer(edit model: Model, line: Line) -> Text {
  match line {
    :one_move => model.play(['a'])
    :six_moves => model.play(['a', 'b', 'c', 'c', 'b', 'a'])
    :undo => model.undo(1)
    :restart => model.restart()
    :next => model.next()
    :look => model.look()
  }
}

type Edit = paste_best | empty | add_blank_line | keep_size | garble | put_back

fn edited(text: Str, how: Edit) -> Text {
  match how {
    :paste_best => "{text}best 2 a b a c c a b a\n"
    :empty => ""
    :add_blank_line => "{text}\n"
    :keep_size => text.replace("last-hairs ", "last-hairs\t")
    :garble => "peaches"
    :put_back => text
  }
}

// What can happen while Ann is playing.
type Step =
  | enter(Line)
  | point_at_ann
  | point_at_bob
  | swap_folders
  | edit_file(Edit)
  | delete_file
  | second_game

// Ann's running game, and what's right for it. Her folder and Bob's can swap names.
type World {
  game: HostProcess,
  typed: Text,
  model: Model,
  anns_folder: Text = "ann",
  bobs_folder: Text = "bob",
  anns_file: Text? = new_file,
  bobs_file: Text?,
  was_stopped: Bool = false,
}

fn World.anns_path(self) -> Text { "{@anns_folder}/game.txt" }

fn World.take_step(edit self, step: Step) {
  match step {
    :enter(line) => @enter(line)
    :point_at_ann => point_links_at(@anns_folder)
    :point_at_bob => point_links_at(@bobs_folder)
    :swap_folders => {
      main_host().run_function(() => { _ = io.swap("ann", "bob") })
      swap(edit @anns_folder, edit @bobs_folder)
    }
    :edit_file(how) => {
      text = edited(@model.file(), how)
      write_file(@anns_path(), text)
      @anns_file = text
    }
    :delete_file => {
      scenarios.remove_file(@anns_path())
      @anns_file = none
    }
    :second_game => {
      scenarios.remove_file("{@anns_path()}.lock")
      _ = run_command("--save {@anns_path()}", input: "cliff 2\nrestart\na b a c c a b a\n")
      @anns_file = read_file(@anns_path())
    }
  }
}

fn World.enter(edit self, line: Line) {
  before = @model.file()
  shown = "{@game.stdout()}\n{answer(edit @model, line)}\n\n"
  if @model.file() != before {
    @was_stopped = @anns_file is some(text) and text != before
    if @was_stopped {
      return expect_stopped_by_edit(@game, @typed, "{line.typed}\n")
    }

    @anns_file = @model.file()
  }

  @game.type_text("{line.typed}\n")
  expect becomes_true(1s, () => @game.stdout() == shown)
}

fn World.check_files(self) {
  expect read_file(@anns_path()) == @anns_file
  expect read_file("{@bobs_folder}/game.txt") == @bobs_file
}

// A save that's missing or just like Ann's can't be told from hers by what it holds.
table Neighbor | file: Str? {
  with_stars   | won_file
  just_begun   | new_file
  not_begun    | none
}

fn check_game(way: Way, bob: Neighbor, steps: [Step], ending: Ending) {
  with_game(() => {
    write_file("ann/game.txt", new_file)
    main_host().run_function(() => io.make_folders("bob"))
    if bob.file is some(text) { write_file("bob/game.txt", text) }
    point_links_at("ann")
    game = start_game(way.typed)
    var world = World { game, typed: way.typed, model: Model(1), bobs_file: bob.file }
    for step in steps {
      world.take_step(step)
      world.check_files()
      if world.was_stopped { return }
    }

    expect end_game(game, ending.typed) == 0
    if world.anns_file is none { world.anns_file = world.model.file() }
    scenarios.power_loss()
    world.check_files()
  })
}

test "a game keeps to its own save and spares edits, whatever happens around it" (
  way: Way,
  bob: Neighbor,
  steps: List<Step>,
  ending: Ending,
) with scenarios {
  check_game(way, bob, steps, ending)
}

// A long game is usually stopped by an edit, so it takes short ones to try the endings well.
test "a win is kept to the end, whatever two things happen around it" with scenarios {
  steps: List<Step> = [
    :enter(:one_move),
    :enter(:restart),
    :point_at_bob,
    :swap_folders,
    :edit_file(:empty),
    :delete_file,
    :second_game,
  ]
  check_game(
    :link_through_folder,
    :not_begun,
    [:enter(:six_moves), each(steps), each(steps)],
    each(Ending.all),
  )
}
