// The file that --save names. This is the only module that writes to files.
import file_details
import io
import system { unquoted_line }
import ./save
import ./session { Session }

// `kept` is the text of the game that the file holds, though a player may have laid it out
// otherwise.
pub type SaveFile { path: Path, _lock: io.Lock, kept: Text = "" }

pub data Refused { name: Text, reason: Text }

pub Refused is Shown {
  fn text(self) -> LogLine { "{unquoted_line(@name)}: {unquoted_line(@reason)}" }
}

// Keeps other games out until the result is dropped, or the program ends in any way.
pub fn SaveFile.open(path: Path) -> SaveFile {
  // A folder, a pipe or a device can't keep a game, so it gets no lock beside it.
  if io.stat(path) is some(found) and found.kind is not :file {
    fail Refused { name: "{path}", reason: "it isn't a plain file" }
  }

  // Each save replaces the file, so the lock is a file of its own. It's beside the real file, so
  // that every link to that leads to the same lock.
  lock = io.lock("{file_details.resolve_link(path)}.lock", 0s) catch e {
    reason = if e.reason is :busy { "in use by another game" } else { "can't lock {e.unquoted()}" }
    fail Refused { name: "{path}", reason }
  }

  SaveFile { path, _lock: lock }
}

// A missing or empty file begins a new game, and is written at once.
pub fn SaveFile.load(edit self) -> Session {
  contents = io.read(@path) catch io.Error { reason: :missing, .. } { List<u8>() }
  saved = save.decode(contents.utf8_lossy()) catch bad {
    fail Refused { name: "{@path}", reason: "line {bad.line_number}: {bad.reason}" }
  }

  if saved is some(sitting) {
    // An interrupted save or a copy may have left a game that a power cut could still take back.
    io.sync(@path)
    io.sync_parent(file_details.resolve_link(@path))
    @kept = save.encode(sitting)
    return sitting
  }

  fresh = Session(1)
  @keep(fresh)
  fresh
}

// Brings the file up to date, unless it already is.
pub fn SaveFile.keep(edit self, sitting: Session) {
  text = save.encode(sitting)
  if text == @kept { return }
  io.save(@path, text)
  @kept = text
}
