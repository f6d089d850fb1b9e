// What becomes of a save when links, files and disks change around the real main.
import server/scenarios {
  HostProcess, becomes_true, check_all_or_nothing, main_host, read_file, run_command, start_command,
  write_file,
}
import ./main

fn with_game(scene: fn()) { scenarios.run(main.main, autostart: false, scene) }

const new_file = "last-hairs 1\ncliff 1\n"
const won_file = "{new_file}best 1 a b c c b a\nclimb 1 a b c c b a\n"
const win = "a b c c b a\n"

// Makes a symbolic link that outlasts a power cut, in place of whatever had that name.
fn link(at: Path, target: Str) {
  main_host().run_function(() => {
    io.remove(at)
    file_details.make_symlink(system.any_path(target), at)
    io.sync_parent(at)
  })
}

// The ways to name ann/game.txt, once the links point at Ann.
table Way             | typed: Str {
  direct              | "ann/game.txt"
  link_beside         | "ann/link.txt"
  link_elsewhere      | "game.txt"
  chain_of_links      | "chain.txt"
  linked_folder       | "player/game.txt"
  link_through_folder | "through.txt"
}

fn point_links_at(player: Str) {
  link("ann/link.txt", "../{player}/game.txt")
  link("game.txt", "{player}/game.txt")
  link("chain.txt", "game.txt")
  link("player", player)
  link("through.txt", "player/game.txt")
}

test "stars that were shown through a link to another folder outlast a power cut" with scenarios {
  with_game(() => {
    write_file("saves/real.txt", new_file)
    link("game.txt", "saves/real.txt")
    check_all_or_nothing("--save game.txt", input: win)
  })
}

test "a save is whole and lasts, however it's named and interrupted" with scenarios {
  way = each(Way.all)
  with_game(() => {
    write_file("ann/game.txt", new_file)
    point_links_at("ann")
    check_all_or_nothing("--save {way.typed}", input: win)
  })
}

test "a game that was opened outlasts a power cut, even if it was only just copied" with scenarios {
  way = each(Way.all)
  losses = each(0..10)
  with_game(() => {
    write_file("ann/game.txt", new_file)
    point_links_at("ann")
    main_host().run_function(() => io.save("ann/game.txt", won_file, durable: false))
    expect run_command("--save {way.typed}", input: "quit\n").exit_code == 0
    main_host().edit_disk(disk => disk.restart(losses))
    expect read_file("ann/game.txt") == won_file
  })
}

// Starts a game, and waits for its opening screen.
fn start_game(typed: Str) -> HostProcess {
  game = start_command("--save {typed}")
  expect becomes_true(1s, () => game.stdout().contains("== Cliff"))
  game
}

// Types the last of a game's input, and returns its exit code.
fn end_game(game: HostProcess, input: Str) -> Int? {
  game.type_text(input)
  game.close_input()
  game.wait_for_exit(1s)
}

test "switching a link during a game leaves the other player's save alone" with scenarios {
  typed = each("game.txt", "player/game.txt")
  with_game(() => {
    write_file("ann/game.txt", new_file)
    write_file("bob/game.txt", won_file)
    point_links_at("ann")
    game = start_game(typed)
    point_links_at("bob")
    expect end_game(game, "a\n") == 0
    expect read_file("bob/game.txt") == won_file
    expect read_file("ann/game.txt") == "{new_file}climb 1 a\n"
  })
}
