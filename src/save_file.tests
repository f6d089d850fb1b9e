// How the real main opens, reads and writes a save when nothing else is in its way.
import server/scenarios { CommandResult, main_host, read_file, run_command, write_file }
import ./helpers { output_for, with_game }
import ./save_helpers { new_file, run_saved, win, won_file }

test "a missing or empty file begins a new game, and is written at once" with scenarios {
  is_missing = each(true, false)
  with_game(() => {
    if not is_missing { write_file("game.txt", "") }
    expect run_saved("") == CommandResult { stdout: output_for("") }
    expect read_file("game.txt") == new_file
  })
}

test "undone moves can be redone in a later sitting, as if the player had stayed" with scenarios {
  with_game(() => {
    first = "a b c c b a\nundo 4\nnext\na b\nundo 2\n"
    later = "redo\ncliff 1\nredo 9\nredo\nnext\nredo 9\n"
    stayed = output_for(first + later).trim_prefix(output_for(first))
    expect stayed.contains("You redo 4 moves.")
    expect run_saved("{first}quit\n").exit_code == 0
    expect run_saved(later).stdout.ends_with(stayed)
  })
}

test "a file is left as it was written until something changes" with scenarios {
  with_game(() => {
    by_hand = "last-hairs 1\n\ncliff  2\nclimb 1 a b c c b a\n"
    write_file("game.txt", by_hand)
    expect run_saved("look\nmoves\nhint\nc\nundo\nredo\nrestart\ncliff 2\ncliffs\nquit\n").exit_code
      == 0
    expect read_file("game.txt") == by_hand
    expect run_saved("cliff 1\nrestart\n").exit_code == 0
    expect read_file("game.txt") == "{new_file}best 1 a b c c b a\n"
  })
}

test "a refused file is named with its line and the reason, and is left alone" with scenarios {
  with_game(() => {
    damaged = concat(["{new_file}\nclimb 1 a ", [0xff]])
    write_file("game.txt", damaged)
    reason = `expected "best", "climb" or "redo", a cliff's number, and ledge letters`
    expect run_saved("a\n")
      == CommandResult { exit_code: 1, stderr: "last-hairs: game.txt: line 4: {reason}\n" }
    expect scenarios.read_file_bytes("game.txt") == damaged
  })
}

test "a file that can't be read or made ends the game before it opens" with scenarios {
  name = each("folder", "nowhere/game.txt")
  with_game(() => {
    write_file("folder/other.txt", "")
    run = run_command("--save {name}", input: "a\n")
    expect run.exit_code == 1 and run.stdout == "" and run.stderr.contains(name)
    expect read_file("nowhere/game.txt") is none
  })
}

test "a save works in a folder that can be written but not listed" with scenarios {
  with_game(() => {
    write_file("ann/game.txt", new_file)
    main_host().run_function(() => file_details.chmod("ann", 0o300))
    expect run_command("--save ann/game.txt", input: win).exit_code == 0
    expect read_file("ann/game.txt") == won_file
  })
}
