// One sitting at the game: it takes commands, and answers each with text.
import ./cliff { Ledge }
import ./climb {
  is_climb_on, is_line_played, is_puzzle_of, is_redone, is_undone, new_game, play_line, redo_up_to,
  undo_up_to,
}
import ./command { Command, Count }
import ./game { Game }
import ./hint { best_finish }
import ./levels { LevelNumber, diagram_of, level_count }
import ./rating { rate }
import ./screen
import ./session_spec { destination, has_as_good, is_kept_or_beaten }
import ./win { Win }

pub type Session {
  pub readonly number: LevelNumber,
  climbs: Map<LevelNumber, Game>,  // only those that have been needed, since each takes solving
  best: Map<LevelNumber, Win> = Map(),
}
  // The current cliff has a climb, and each climb is on the cliff that's drawn for its number.
  claim @climbs.has(@number)
  claim every number, climb in @climbs { is_climb_on(number, climb) }

  // A best was won on its own cliff, even if it came from a file.
  claim every number, win in @best { is_puzzle_of(number, win.puzzle) }

  // Nothing that's done on one cliff changes another's climb, undone moves or best.
  claim every method {
    every other: LevelNumber {
      if other != old @number {
        @moves_on(other) == (old self).moves_on(other)
          and @undone_on(other) == (old self).undone_on(other)
          and @best.get(other) == (old @best).get(other)
      }
    }
  }

  // Every win counts toward its cliff's best rating, and a best rating never gets worse.
  claim every number, climb in @climbs {
    if rate(climb) is some(earned) { has_as_good(@best, number, earned) }
  }

  claim every method {
    every number, earlier in old @best { has_as_good(@best, number, earlier.rating) }
  }

  // A best only changes to a win that has just been earned on that cliff, and never on a tie.
  claim every method {
    every number, kept in @best {
      (old @best).get(number) == kept
        or (number == @number
          and Win.of(@game()) == kept
          and not has_as_good(old @best, number, kept.rating))
    }
  }

pub fn Session.new(number: LevelNumber) -> Session {
  claim result.number == number and result.best.is_empty()
  claim every other: LevelNumber {
    result.moves_on(other).is_empty() and result.undone_on(other).is_empty()
  }

  Session { number, climbs: Map.of_pairs([(number, new_game(number))]) }
}

// Carries on from an earlier sitting. A climb that has won counts as a later win than the best.
pub fn Session.resume(
  number: LevelNumber,
  take best: Map<LevelNumber, Win>,
  take climbs: Map<LevelNumber, Game>,
) -> Session {
  proved require every other, win in best { is_puzzle_of(other, win.puzzle) }
  proved require every other, climb in climbs { is_climb_on(other, climb) }
  claim result.number == number
  claim every other: LevelNumber {
    if (old climbs).get(other) is some(climb) {
      result.moves_on(other) == climb.moves and result.undone_on(other) == climb.undone
    } else {
      result.moves_on(other).is_empty() and result.undone_on(other).is_empty()
    }
  }

  // Each best is the one that was given, unless that cliff's climb has beaten it.
  claim is_kept_or_beaten(old best, old climbs, result.best)

  for other, climb in climbs {
    invariant every counted, done in climbs {
      if not _rest.has(counted) and rate(done) is some(earned) {
        has_as_good(best, counted, earned)
      }
    }

    count_if_won(edit best, other, climb)
  }

  if not climbs.has(number) { climbs[number] = new_game(number) }
  Session { number, climbs, best }
}

// The climb on the current cliff.
fn Session.game(self) -> read Game { @climbs[@number] }

pub fn Session.moves_on(self, number: LevelNumber) -> [Ledge] {
  climb = @climbs.get(number) else return []
  climb.moves
}

// The next move to redo comes last.
pub fn Session.undone_on(self, number: LevelNumber) -> [Ledge] {
  climb = @climbs.get(number) else return []
  climb.undone
}

pub fn Session.best_moves_on(self, number: LevelNumber) -> [Ledge] {
  win = @best.get(number) else return []
  win.moves
}

pub fn Session.look(self) -> Text { "{screen.heading(@number)}\n\n{@view()}" }

// Shows the board, or the verdict once the game is won.
fn Session.view(self) -> Text {
  game = @game()
  earned = rate(game) else return screen.board(diagram_of(@number), game)
  "{screen.verdict(earned)}\n\n{screen.onward(@number)}"
}

pub fn Session.answer(edit self, typed: Command) -> Text {
  // A command either goes to a cliff and keeps the climb that it leaves, or stays with that climb.
  claim if destination(old @number, typed) is some(number) and 1 <= number <= level_count {
    succeeds
      and @number == number
      and @moves_on(old @number) == (old self).game().moves
      and @undone_on(old @number) == (old self).game().undone
  } else {
    succeeds and @number == old @number and match typed {
      :play(ledges) => is_line_played((old self).game(), ledges, @game())
      :undo(count) => is_undone((old self).game(), count, @game())
      :redo(count) => is_redone((old self).game(), count, @game())
      :restart => @game().route().is_empty()
      else => identical(self, old self)
    }
  }

  match typed {
    :play(ledges) => @play(ledges)
    :undo(count) => @undo(count)
    :redo(count) => @redo(count)
    :hint => @hint()
    :list_moves => screen.climbs(@game().moves, @best_moves_on(@number))
    :look => @look()
    :restart => @restart()
    :next => @enter(LevelNumber.of(@number + 1) else return "This is the last cliff.")
    :list_cliffs => screen.scoreboard(@best, @unfinished(), @number)
    :go_to(number) =>
      @enter(LevelNumber.of(number) else return "The cliffs are 1 to {level_count}.")
    :help => command.help
    :quit => "You somersault onto a cloud, and are gone."
  }
}

fn Session.enter(edit self, number: LevelNumber) -> Text {
  if not @climbs.has(number) { @climbs[number] = new_game(number) }
  @number = number
  @look()
}

fn Session.restart(edit self) -> Text {
  @climbs[@number] = Game(@game().puzzle)
  @look()
}

// Counts the moves of each climb that has been begun but not won.
fn Session.unfinished(self) -> Map<LevelNumber, Int> {
  var counts = Map<LevelNumber, Int>()
  for number, climb in @climbs {
    if not climb.moves.is_empty() and not climb.is_won() { counts[number] = climb.moves.size }
  }

  counts
}

fn Session.play(edit self, ledges: [Ledge]) -> Text {
  claim @number == old @number and is_line_played((old self).game(), ledges, @game())

  edit game = @climbs[@number]
  if game.is_won() { return screen.onward(@number) }
  had_peach = game.position.has_peach
  (played, refusal) = play_line(edit game, ledges)
  count_if_won(edit @best, @number, game)

  var notes = List<Text>()
  if game.position.has_peach and not had_peach and not game.is_won() {
    notes.push("The peach is yours! Now recover every hair.")
  }

  if refusal is some(reason) { notes.push(screen.refused(game, ledges[played], reason)) }
  if ledges.size > 1 and played < ledges.size { notes.push(screen.not_played(ledges[played..])) }
  if notes.is_empty() { @view() } else { "{notes.join("\n")}\n\n{@view()}" }
}

// Of equally good wins, the earlier stays. A Win copies its moves, so only a new best gets one.
fn count_if_won(edit best: Map<LevelNumber, Win>, number: LevelNumber, climb: Game) {
  earned = rate(climb) else return
  if best.get(number) is some(kept) and not earned.beats(kept.rating) { return }
  best[number] = Win(climb, earned)
}

fn Session.undo(edit self, count: Count) -> Text {
  claim @number == old @number and is_undone((old self).game(), count, @game())

  undone = undo_up_to(edit @climbs[@number], count)
  if undone == 0 { return "There's no move to take back." }

  // No move comes after a win, so undoing one can't lead to a win that has yet to be counted.
  prove not @climbs[@number].position.is_won()
  "You take back {undone.with_noun("move", "moves")}.\n\n{@view()}"
}

fn Session.redo(edit self, count: Count) -> Text {
  claim @number == old @number and is_redone((old self).game(), count, @game())

  redone = redo_up_to(edit @climbs[@number], count)
  if redone == 0 { return "There's no move to redo." }
  count_if_won(edit @best, @number, @climbs[@number])
  "You redo {redone.with_noun("move", "moves")}.\n\n{@view()}"
}

fn Session.hint(self) -> Text {
  // Until the cliff is won, asking for a hint always gets one.
  claim if not @game().is_won() { screen.advice returned result }

  finish = best_finish(@game())
  first = finish.first() else return screen.onward(@number)
  screen.advice(@game(), first, finish.size)
}
