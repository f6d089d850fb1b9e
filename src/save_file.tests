// What becomes of a save when links, files and disks change around the real main.
import server/scenarios { check_all_or_nothing, main_host, write_file }
import ./main

fn with_game(scene: fn()) { scenarios.run(main.main, autostart: false, scene) }

const new_file = "last-hairs 1\ncliff 1\n"
const win = "a b c c b a\n"

// Makes a symbolic link that outlasts a power cut, in place of whatever had that name.
fn link(at: Path, target: Path) {
  main_host().run_function(() => {
    io.remove(at)
    file_details.make_symlink(target, at)
    io.sync_parent(at)
  })
}

test "stars that were shown through a link to another folder outlast a power cut" with scenarios {
  with_game(() => {
    write_file("saves/real.txt", new_file)
    link("game.txt", "saves/real.txt")
    check_all_or_nothing("--save game.txt", input: win)
  })
}
