// The file that --save names. Only this module and pinned_file write to files.
import file_details
import io
import system { unquoted_line }
import ./pinned_file { PinnedFile }
import ./save
import ./session { Session }

// `typed` is only for messages, since it may lead somewhere else by now. `kept` is the text of the
// game that the file holds, though a player may have laid it out otherwise.
pub type SaveFile { typed: Text, file: PinnedFile, _lock: io.Lock, kept: Text = "" }

pub data Refused { name: Text, reason: Text }

pub Refused is Shown {
  fn text(self) -> LogLine { "{unquoted_line(@name)}: {unquoted_line(@reason)}" }
}

// Keeps other games out until the result is dropped, or the program ends in any way.
pub fn SaveFile.open(path: Path) -> SaveFile {
  // A folder, a pipe or a device can't keep a game, so it gets no lock beside it.
  if io.stat(path) is some(found) and found.kind is not :file {
    fail Refused { name: "{path}", reason: "it isn't a plain file" }
  }

  // Each save replaces the file, so the lock is a file of its own. It's beside the real file, so
  // that every link to that leads to the same lock.
  real = file_details.resolve_link(path) catch e { fail lock_refusal(path, e) }
  lock = io.lock("{real}.lock", 0s) catch e { fail lock_refusal(path, e) }
  file = PinnedFile.open(real) catch e { fail io.error(path, e.reason) }
  SaveFile { typed: "{path}", file, _lock: lock }
}

fn lock_refusal(path: Path, e: io.Error) -> Refused {
  reason = if e.reason is :busy { "in use by another game" } else { "can't lock {e.unquoted()}" }
  Refused { name: "{path}", reason }
}

// A missing or empty file begins a new game, and is written at once.
pub fn SaveFile.load(edit self) -> Session {
  contents = @file.read() catch e { fail @as_typed(e) }
  saved = save.decode(contents.utf8_lossy()) catch bad {
    fail Refused { name: @typed, reason: "line {bad.line_number}: {bad.reason}" }
  }

  if saved is some(sitting) {
    // An interrupted save or a copy may have left a game that a power cut could still take back.
    @file.sync() catch e { fail @as_typed(e) }
    @kept = save.encode(sitting)
    return sitting
  }

  fresh = Session(1)
  @keep(fresh)
  fresh
}

// Brings the file up to date, unless it already is.
pub fn SaveFile.keep(edit self, sitting: Session) {
  text = save.encode(sitting)
  if text != @kept { @write(text) }
}

// Writes the file again if it was deleted. One that was edited is left as it is.
pub fn SaveFile.close(take self) {
  is_missing = @file.is_missing() catch e { fail @as_typed(e) }
  if is_missing { @write(@kept) }
}

fn SaveFile.write(edit self, text: Str) {
  @file.save(text) catch e {
    if e.reason is :changed {
      fail Refused { name: @typed, reason: "changed outside this game" }
    }

    fail @as_typed(e)
  }

  @kept = text
}

fn SaveFile.as_typed(self, e: io.Error) -> io.Error { io.Error { ..e, path: @typed } }
