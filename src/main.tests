// These tests run the real main on a simulated machine.
import file_details
import server/scenarios {
  CommandResult, becomes_true, check_all_or_nothing, main_host, read_file, run_command,
  set_disk_fault, start_command, write_file,
}
import ./helpers { new_file, with_game }

test "a whole climb is rated, and quit ends the game" with scenarios {
  with_game(() => {
    run = run_command("", input: "a b c\r\nc b a\nquit\nnext\n")
    expect run.exit_code == 0 and run.stderr == ""
    expect run.stdout.contains("[***] Heaven names you Great Sage, Equal of Heaven.")
    expect run.stdout.ends_with("You somersault onto a cloud, and are gone.\n\n")
  })
}

test "each line is answered before the next is typed" with scenarios {
  with_game(() => {
    process = start_command("", has_terminal: true)
    expect becomes_true(1s, () => process.terminal_output().contains("Hairs in hand: 3 of 3"))
    process.type_text("a\n")
    expect becomes_true(1s, () => process.terminal_output().contains("Hairs in hand: 2 of 3"))
    process.type_text("quit\n")
    expect process.wait_for_exit(1s) == 0
  })
}

test "any bytes are answered in whole lines" (input: List<u8>) with scenarios {
  with_game(() => {
    run = run_command("", input: input)
    expect run.exit_code == 0 and run.stderr == "" and run.stdout.ends_with("\n")
  })
}

test "nonsense gets a pointer to the help" with scenarios {
  with_game(() => {
    expect run_command("", input: [0xff]).stdout.ends_with("or type \"help\".\n\n")
  })
}

fn output_for(input: Str) -> Text { run_command("", input: input).stdout }

test "the game opens with its rules and the first cliff" with scenarios {
  with_game(() => {
    expect output_for("")
      == "\nTHE MONKEY KING'S LAST HAIRS\n\n{command.help}\n\n{Session(1).look()}\n\n"
  })
}

test "a line that isn't understood plays nothing, and the climb goes on" with scenarios {
  with_game(() => {
    before = output_for("a b\n")
    rest = output_for("a b\nc c b a\n").trim_prefix(before)
    pointer = `Type ledge letters with spaces between them, as in "a b a", or type "help".`
    expect rest.contains("[***]")
    expect output_for("a b\nc cb a\nc c b a\n") == "{before}\n{pointer}\n\n{rest}"
  })
}

test "a blank line shows the cliff, and the last line needs no newline" with scenarios {
  with_game(() => {
    expect output_for("\nhelp") == "{output_for("")}\n{Session(1).look()}\n\n\n{command.help}\n\n"
  })
}

test "a stray argument is refused" with scenarios {
  with_game(() => {
    run = run_command("7")
    expect run.exit_code == 2 and run.stdout == ""
  })
}

fn run_saved(input: Str) -> CommandResult { run_command("--save game.txt", input: input) }

test "without --save, no file is touched" with scenarios {
  with_game(() => {
    before = main_host().edit_disk(disk => disk.files.keys())
    _ = output_for("a b c c b a\nnext\nquit\n")
    expect main_host().edit_disk(disk => disk.files.keys()) == before
  })
}

test "a missing or empty file begins a new game, and is written at once" with scenarios {
  is_missing = each(true, false)
  with_game(() => {
    if not is_missing { write_file("game.txt", "") }
    expect run_saved("") == CommandResult { stdout: output_for("") }
    expect read_file("game.txt") == new_file
  })
}

test "each change is in the file by the time it's answered, and outlasts a kill" with scenarios {
  with_game(() => {
    process = start_command("--save game.txt", has_terminal: true)
    process.type_text("a b\n")
    expect becomes_true(1s, () => process.terminal_output().contains("Moves: 2"))
    expect read_file("game.txt") == "{new_file}climb 1 a b\n"
    process.signal(:kill)
    expect process.wait_for_exit(1s) is not none
    expect run_saved("moves\n").stdout.ends_with("This climb: a b\nBest climb: none\n\n")
  })
}

test "undone moves can be redone in a later sitting, as if the player had stayed" with scenarios {
  with_game(() => {
    first = "a b c c b a\nundo 4\nnext\na b\nundo 2\n"
    later = "redo\ncliff 1\nredo 9\nredo\nnext\nredo 9\n"
    stayed = output_for(first + later).trim_prefix(output_for(first))
    expect stayed.contains("You redo 4 moves.")
    expect run_saved("{first}quit\n").exit_code == 0
    expect run_saved(later).stdout.ends_with(stayed)
  })
}

test "a file is left as it was written until something changes" with scenarios {
  with_game(() => {
    by_hand = "last-hairs 1\n\ncliff  2\nclimb 1 a b c c b a\n"
    write_file("game.txt", by_hand)
    expect run_saved("look\nmoves\nhint\nc\nundo\nredo\nrestart\ncliff 2\ncliffs\nquit\n").exit_code
      == 0
    expect read_file("game.txt") == by_hand
    expect run_saved("cliff 1\nrestart\n").exit_code == 0
    expect read_file("game.txt") == "{new_file}best 1 a b c c b a\n"
  })
}

test "a refused file is named with its line and the reason, and is left alone" with scenarios {
  with_game(() => {
    damaged = concat(["{new_file}\nclimb 1 a ", [0xff]])
    write_file("game.txt", damaged)
    reason = `expected "best", "climb" or "redo", a cliff's number, and ledge letters`
    expect run_saved("a\n")
      == CommandResult { exit_code: 1, stderr: "last-hairs: game.txt: line 4: {reason}\n" }
    expect scenarios.read_file_bytes("game.txt") == damaged
  })
}

test "a file that can't be read or made ends the game before it opens" with scenarios {
  name = each("folder", "nowhere/game.txt")
  with_game(() => {
    write_file("folder/other.txt", "")
    run = run_command("--save {name}", input: "a\n")
    expect run.exit_code == 1 and run.stdout == "" and run.stderr.contains(name)
    expect read_file("nowhere/game.txt") is none
  })
}

test "a command that can't be saved isn't answered" with scenarios {
  with_game(() => {
    answered = run_saved("moves\n").stdout
    set_disk_fault(:full)
    run = run_saved("moves\na\nmoves\n")
    expect run.exit_code == 1 and run.stdout == answered and run.stderr.contains("game.txt")
    expect read_file("game.txt") == new_file
  })
}

test "a crash or a failing disk leaves the old game or the new" with scenarios {
  with_game(() => {
    write_file("game.txt", "{new_file}climb 1 a b c\n")
    check_all_or_nothing("--save game.txt", input: "c b a\n")
  })
}

test "a second game is refused for as long as the first has the file" with scenarios {
  name = each("game.txt", "./game.txt", "link.txt")
  with_game(() => {
    main_host().run_function(() => file_details.make_symlink("game.txt", "link.txt"))
    first = start_command("--save game.txt", has_terminal: true)
    for moves in 0..3 {
      expect becomes_true(1s, () => first.terminal_output().contains("Moves: {moves}"))
      held = read_file("game.txt")
      expect run_command("--save {name}", input: "next\n")
        == CommandResult { exit_code: 1, stderr: "last-hairs: {name}: in use by another game\n" }
      expect read_file("game.txt") == held
      first.type_text("a\n")
    }

    expect run_command("--save other.txt").exit_code == 0
    first.signal(:kill)
    expect first.wait_for_exit(1s) is not none
    expect run_command("--save {name}").exit_code == 0
  })
}

test "two games that start together never lose each other's moves" with scenarios {
  with_game(() => {
    command = "--save game.txt"
    scenarios.check_concurrent(
      command,
      command,
      busy: ["in use"],
      first_input: "a\n",
      second_input: "b\n",
    )
  })
}
