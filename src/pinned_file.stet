// A file that stays the one that was opened, however links are switched or folders are moved.
import file_details
import io

pub type PinnedFile {
  folder: io.Folder,
  name: Text,
  folder_path: Path,
  opened_at: Text?,               // where `folder_path` led when the file was opened
  expected_bytes: List<u8> = [],  // exactly what was last read or saved, so an edit can be noticed
}

// The last name in `path` mustn't be a link. The file needn't exist, but its folder must.
pub fn PinnedFile.open(path: Path) -> PinnedFile {
  name = path.name() else fail io.error(path, :is_folder)
  folder_path = path.parent() else "."
  folder = io.Folder.open_to_edit(folder_path)

  // A folder can be usable though its full path isn't, as when that's too long.
  opened_at: Text? = io.real_path(folder_path) catch _ { none }
  PinnedFile { folder, name: name.text(), folder_path, opened_at }
}

// A missing file is read as empty.
pub fn PinnedFile.read(edit self) -> List<u8> {
  @expected_bytes = @folder.read(@name) catch io.Error { reason: :missing, .. } { List<u8>() }
  @expected_bytes
}

// Makes the file outlast a power cut, as far as its disk and its folder's permissions allow.
pub fn PinnedFile.sync(self) {
  @folder.sync(@name)
  @folder.sync() catch io.Error { reason: :unsupported, .. } {}
}

// Fails with `changed`, and leaves the file alone, if it was edited since the last read or save.
pub fn PinnedFile.save(edit self, text: Str) {
  @reopen_if_deleted()
  _turn = @take_turn()
  if @is_edited() { fail @folder.error(@name, :changed) }
  @folder.save(@name, text)
  @expected_bytes = copy text.bytes
}

// Saves only if the file is no longer there. A link in its place is an edit, and is left alone. A
// folder or a pipe there means that the file is gone, so the save is tried, and fails.
pub fn PinnedFile.save_if_gone(edit self, text: Str) {
  @reopen_if_deleted()
  if @folder.stat(@name) is some(found) and found.kind is :file | :link { return }
  @save(text)
}

// Keeps another game's save from coming between this one's check and its write. The lock is on the
// folder, since a lock file can be deleted. If the folder can't be locked, or some other program
// holds it, the save goes ahead on its check alone.
fn PinnedFile.take_turn(self) -> io.Lock? {
  @folder.lock(2s) catch io.Error { reason: :busy | :denied | :unsupported, .. } { none }
}

fn PinnedFile.is_edited(self) -> Bool {
  contents = @folder.read(@name) catch e {
    match e.reason {
      :missing => return false
      :link => return true  // It leads to some other file.
      else => fail e
    }
  }

  contents != @expected_bytes
}

// A folder that was deleted may have been made again in the same place.
fn PinnedFile.reopen_if_deleted(edit self) {
  is_deleted = file_details.metadata_of(@folder).links == 0
  if is_deleted and io.real_path(@folder_path) == @opened_at {
    @folder = io.Folder.open_to_edit(@folder_path)
  }
}
