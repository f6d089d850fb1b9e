// What becomes of a save when the game is killed, the power is cut or the disk fails.
import io
import server/scenarios {
  becomes_true, check_all_or_nothing, main_host, read_file, run_command, set_disk_fault,
  start_command, write_file,
}
import ./helpers { with_game }
import ./save_helpers { Way, link, new_file, point_links_at, run_saved, win, won_file }

test "each change is in the file by the time it's answered, and outlasts a kill" with scenarios {
  with_game(() => {
    process = start_command("--save game.txt", has_terminal: true)
    process.type_text("a b\n")
    expect becomes_true(1s, () => process.terminal_output().contains("Moves: 2"))
    expect read_file("game.txt") == "{new_file}climb 1 a b\n"
    process.signal(:kill)
    expect process.wait_for_exit(1s) is not none
    expect run_saved("moves\n").stdout.ends_with("This climb: a b\nBest climb: none\n\n")
  })
}

test "a crash or a failing disk leaves the old game or the new" with scenarios {
  with_game(() => {
    write_file("game.txt", "{new_file}climb 1 a b c\n")
    check_all_or_nothing("--save game.txt", input: "c b a\n")
  })
}

test "stars that were shown through a link to another folder outlast a power cut" with scenarios {
  with_game(() => {
    write_file("saves/real.txt", new_file)
    link("game.txt", "saves/real.txt")
    check_all_or_nothing("--save game.txt", input: win)
  })
}

test "a save is whole and lasts, however it's named and interrupted" with scenarios {
  way = each(Way.all)
  with_game(() => {
    write_file("ann/game.txt", new_file)
    point_links_at("ann")
    check_all_or_nothing("--save {way.typed}", input: win)
  })
}

test "a game that was opened outlasts a power cut, even if it was only just copied" with scenarios {
  way = each(Way.all)
  losses = each(0..10)
  with_game(() => {
    write_file("ann/game.txt", new_file)
    point_links_at("ann")
    main_host().run_function(() => io.save("ann/game.txt", won_file, durable: false))
    expect run_command("--save {way.typed}", input: "quit\n").exit_code == 0
    main_host().edit_disk(disk => disk.restart(losses))
    expect read_file("ann/game.txt") == won_file
  })
}

test "a command that can't be saved isn't answered" with scenarios {
  with_game(() => {
    answered = run_saved("moves\n").stdout
    set_disk_fault(:full)
    run = run_saved("moves\na\nmoves\n")
    expect run.exit_code == 1 and run.stdout == answered and run.stderr.contains("game.txt")
    expect read_file("game.txt") == new_file
  })
}

test "an error names the file as it was typed" with scenarios {
  way = each(Way.all)
  with_game(() => {
    write_file("ann/game.txt", new_file)
    point_links_at("ann")
    set_disk_fault(:full)
    run = run_command("--save {way.typed}", input: "a\n")
    expect run.exit_code == 1
    expect run.stderr == "last-hairs: \"{way.typed}\": the disk is full\n"
  })
}
