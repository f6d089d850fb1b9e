// What happens when a second game, or another program, wants the same save.
import file_details
import io
import sim
import server/scenarios {
  CommandResult, becomes_true, main_host, read_file, run_command, start_command, write_file,
}
import ./helpers { with_game }
import ./save_helpers { end_game, expect_stopped_by_edit, new_file, start_game, win, won_file }

test "a second game is refused for as long as the first has the file" with scenarios {
  name = each("game.txt", "./game.txt", "link.txt")
  with_game(() => {
    main_host().run_function(() => file_details.make_symlink("game.txt", "link.txt"))
    first = start_command("--save game.txt", has_terminal: true)
    for moves in 0..3 {
      expect becomes_true(1s, () => first.terminal_output().contains("Moves: {moves}"))
      held = read_file("game.txt")
      expect run_command("--save {name}", input: "next\n")
        == CommandResult { exit_code: 1, stderr: "last-hairs: {name}: in use by another game\n" }
      expect read_file("game.txt") == held
      first.type_text("a\n")
    }

    expect run_command("--save other.txt").exit_code == 0
    first.signal(:kill)
    expect first.wait_for_exit(1s) is not none
    expect run_command("--save {name}").exit_code == 0
  })
}

test "two games that start together never lose each other's moves" with scenarios {
  with_game(() => {
    command = "--save game.txt"
    scenarios.check_concurrent(
      command,
      command,
      busy: ["in use"],
      first_input: "a\n",
      second_input: "b\n",
    )
  })
}

test "a second game's stars are kept, though the first one's lock was deleted" with scenarios {
  with_game(() => {
    first = start_game("game.txt")
    scenarios.remove_file("game.txt.lock")
    expect run_command("--save game.txt", input: win).exit_code == 0
    expect_stopped_by_edit(first, "game.txt", "a\n")
    expect read_file("game.txt") == won_file
  })
}

test "two games that save at once keep each win that they answer" with scenarios {
  operation = each(1..=30)
  with_game(() => {
    first = start_game("game.txt")
    scenarios.remove_file("game.txt.lock")
    (first_code, second) = sim.pause_at_file_operation(
      operation,
      500ms,
      () => end_game(first, win),
      _ => run_command("--save game.txt", input: "cliff 2\na b a c c a b a\n"),
    )

    if operation == 30 { expect second is none }  // So no operation was left out.
    saved = read_file("game.txt") else ""
    expect (first_code == 0) == saved.contains("best 1")
    expect (second?.exit_code == 0) == saved.contains("best 2")
    expect saved.contains("best")
  })
}

test "another program's lock on the folder doesn't stop a save" with scenarios {
  with_game(() => {
    write_file("ann/game.txt", new_file)
    _held = main_host().run_function(() => io.lock("ann/"))
    expect run_command("--save ann/game.txt", input: win).exit_code == 0
    expect read_file("ann/game.txt") == won_file
  })
}
