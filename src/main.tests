// These tests run the real main on a simulated machine, without --save.
import server/scenarios { becomes_true, main_host, run_command, start_command }
import ./helpers { output_for, with_game }

test "a whole climb is rated, and quit ends the game" with scenarios {
  with_game(() => {
    run = run_command("", input: "a b c\r\nc b a\nquit\nnext\n")
    expect run.exit_code == 0 and run.stderr == ""
    expect run.stdout.contains("[***] Heaven names you Great Sage, Equal of Heaven.")
    expect run.stdout.ends_with("You somersault onto a cloud, and are gone.\n\n")
  })
}

test "each line is answered before the next is typed" with scenarios {
  with_game(() => {
    process = start_command("", has_terminal: true)
    expect becomes_true(1s, () => process.terminal_output().contains("Hairs in hand: 3 of 3"))
    process.type_text("a\n")
    expect becomes_true(1s, () => process.terminal_output().contains("Hairs in hand: 2 of 3"))
    process.type_text("quit\n")
    expect process.wait_for_exit(1s) == 0
  })
}

test "any bytes are answered in whole lines" (input: List<u8>) with scenarios {
  with_game(() => {
    run = run_command("", input: input)
    expect run.exit_code == 0 and run.stderr == "" and run.stdout.ends_with("\n")
  })
}

test "nonsense gets a pointer to the help" with scenarios {
  with_game(() => {
    expect run_command("", input: [0xff]).stdout.ends_with("or type \"help\".\n\n")
  })
}

test "the game opens with its rules and the first cliff" with scenarios {
  with_game(() => {
    expect output_for("")
      == "\nTHE MONKEY KING'S LAST HAIRS\n\n{command.help}\n\n{Session(1).look()}\n\n"
  })
}

test "a line that isn't understood plays nothing, and the climb goes on" with scenarios {
  with_game(() => {
    before = output_for("a b\n")
    rest = output_for("a b\nc c b a\n").trim_prefix(before)
    pointer = `Type ledge letters with spaces between them, as in "a b a", or type "help".`
    expect rest.contains("[***]")
    expect output_for("a b\nc cb a\nc c b a\n") == "{before}\n{pointer}\n\n{rest}"
  })
}

test "a blank line shows the cliff, and the last line needs no newline" with scenarios {
  with_game(() => {
    expect output_for("\nhelp") == "{output_for("")}\n{Session(1).look()}\n\n\n{command.help}\n\n"
  })
}

test "a stray argument is refused" with scenarios {
  with_game(() => {
    run = run_command("7")
    expect run.exit_code == 2 and run.stdout == ""
  })
}

test "without --save, no file is touched" with scenarios {
  with_game(() => {
    before = main_host().edit_disk(disk => disk.files.keys())
    _ = output_for("a b c c b a\nnext\nquit\n")
    expect main_host().edit_disk(disk => disk.files.keys()) == before
  })
}
