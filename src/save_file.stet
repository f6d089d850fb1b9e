// The file that --save names. Only this module and pinned_file write to files.
import file_details
import io
import system { unquoted_line }
import ./pinned_file { PinnedFile }
import ./save { BadLine }
import ./session { Session }

// `encoded_game` is what `save.encode` gave for the game that was last loaded or saved. It tells
// whether the game has changed, and needn't be the file's bytes, which may be laid out by hand.
pub type SaveFile { file: PinnedFile, _lock: io.Lock, encoded_game: Text = "" }

// Everything that a SaveFile fails with.
pub type Problem =
  | not_a_file
  | in_use
  | cannot_lock(io.Error)
  | bad_line(BadLine)
  | edited
  | disk(io.Error)

// A problem is told under the name that the player typed, wherever that led.
pub data SaveError { typed: Text, problem: Problem }

pub SaveError is Shown {
  fn text(self) -> LogLine {
    reason: Text = match @problem {
      :not_a_file => "it isn't a plain file"
      :in_use => "in use by another game"
      :cannot_lock(e) => "can't lock {e.unquoted()}"
      :bad_line(bad) => "line {bad.line_number}: {bad.reason}"
      :edited => "changed outside this game"
      :disk(e) => return io.Error { ..e, path: @typed }.text()
    }

    "{unquoted_line(@typed)}: {unquoted_line(reason)}"
  }
}

// Keeps other games out until the result is dropped, or the program ends in any way.
pub fn SaveFile.open(path: Path) -> SaveFile {
  // A folder, a pipe or a device can't keep a game, so it gets no lock beside it.
  existing = io.stat(path) catch e { fail Problem.disk(e) }
  if existing is some(found) and found.kind is not :file { fail Problem.not_a_file }

  // Each save replaces the file, so the lock is a file of its own. It's beside the real file, so
  // that every link to that leads to the same lock.
  real = file_details.resolve_link(path) catch e { fail lock_problem(e) }
  lock = io.lock("{real}.lock", 0s) catch e { fail lock_problem(e) }
  file = PinnedFile.open(real) catch e { fail Problem.disk(e) }
  SaveFile { file, _lock: lock }
}

// A missing or empty file begins a new game, and is written at once.
pub fn SaveFile.load(edit self) -> Session {
  contents = @file.read() catch e { fail Problem.disk(e) }
  saved = save.decode(contents.utf8_lossy()) catch bad { fail Problem.bad_line(bad) }
  if saved is some(sitting) {
    // An interrupted save or a copy may have left a game that a power cut could still take back.
    @file.sync() catch e { fail Problem.disk(e) }
    @encoded_game = save.encode(sitting)
    return sitting
  }

  fresh = Session(1)
  @keep(fresh)
  fresh
}

// Brings the file up to date, unless it already is.
pub fn SaveFile.keep(edit self, sitting: Session) {
  text = save.encode(sitting)
  if text == @encoded_game { return }
  @file.save(text) catch e { fail write_problem(e) }
  @encoded_game = text
}

// Writes the file again if it was deleted. One that was edited is left as it is.
pub fn SaveFile.close(take self) {
  @file.save_if_gone(@encoded_game) catch e { fail write_problem(e) }
}

fn lock_problem(e: io.Error) -> Problem {
  if e.reason is :busy { :in_use } else { :cannot_lock(e) }
}

fn write_problem(e: io.Error) -> Problem {
  if e.reason is :changed { :edited } else { :disk(e) }
}
