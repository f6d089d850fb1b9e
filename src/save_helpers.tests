// What the tests of --save share. Those are in save_file.tests, for a game that's left in peace,
// and in crashes.tests, second_game.tests and meddling.tests.
import file_details
import io
import server/scenarios {
  CommandResult, HostProcess, becomes_true, main_host, run_command, start_command,
}
import system

pub const new_file = "last-hairs 1\ncliff 1\n"
pub const won_file = "{new_file}best 1 a b c c b a\nclimb 1 a b c c b a\n"
pub const win = "a b c c b a\n"

// Makes a symbolic link that outlasts a power cut, in place of whatever had that name.
pub fn link(at: Path, target: Str) {
  main_host().run_function(() => {
    io.remove(at)
    file_details.make_symlink(system.any_path(target), at)
    io.sync_parent(at)
  })
}

// The ways to name ann/game.txt, once the links point at Ann.
pub table Way         | typed: Str {
  direct              | "ann/game.txt"
  link_beside         | "ann/link.txt"
  link_elsewhere      | "game.txt"
  chain_of_links      | "chain.txt"
  linked_folder       | "player/game.txt"
  link_through_folder | "through.txt"
}

pub fn point_links_at(player: Str) {
  link("ann/link.txt", "../{player}/game.txt")
  link("game.txt", "{player}/game.txt")
  link("chain.txt", "game.txt")
  link("player", player)
  link("through.txt", "player/game.txt")
}

pub fn run_saved(input: Str) -> CommandResult { run_command("--save game.txt", input: input) }

// Starts a game, and waits for its opening screen.
pub fn start_game(typed: Str) -> HostProcess {
  game = start_command("--save {typed}")
  expect becomes_true(1s, () => game.stdout().contains("== Cliff"))
  game
}

// Types the last of a game's input, and returns its exit code.
pub fn end_game(game: HostProcess, input: Str) -> Int? {
  game.type_text(input)
  game.close_input()
  game.wait_for_exit(1s)
}

pub fn expect_stopped_by_edit(game: HostProcess, typed: Str, input: Str) {
  shown = game.stdout()
  game.type_text(input)
  expect game.wait_for_exit(1s) == 1
  expect game.stdout() == shown
  expect game.stderr() == "last-hairs: {typed}: changed outside this game\n"
}
