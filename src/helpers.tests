// What the other test files share.
import server/scenarios { run_command }
import ./cliff { Cliff, Ledge }
import ./game { Game }
import ./main
import ./puzzle { Budget, Puzzle }

// A new game on a ladder of three rungs. It takes 8 moves with the 2 hairs of a tight budget, or 6
// moves with the 3 of a roomy one.
pub fn ladder(budget: Budget) -> Game {
  Game(Puzzle.solve(Cliff { helpers: [[], [0], [1]] }, budget))
}

pub fn after(take game: Game, moves: [Ledge]) -> Game {
  for ledge in moves { game.play(ledge) }
  game
}

// Sets up a simulated machine, where the scene can run the real main.
pub fn with_game(scene: fn()) { scenarios.run(main.main, autostart: false, scene) }

pub fn output_for(input: Str) -> Text { run_command("", input: input).stdout }
