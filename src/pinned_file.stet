// A file that stays the one that was opened, however links are switched or folders are moved.
import file_details
import io

pub type PinnedFile {
  folder: io.Folder,
  name: Text,
  folder_path: Path,
  opened_at: Text?,  // where `folder_path` led when the file was opened
}

// The last name in `path` mustn't be a link. The file needn't exist, but its folder must.
pub fn PinnedFile.open(path: Path) -> PinnedFile {
  name = path.name() else fail io.error(path, :is_folder)
  folder_path = path.parent() else "."
  folder = io.Folder.open_to_edit(folder_path)

  // A folder can be usable though its full path isn't, as when that's too long.
  opened_at: Text? = io.real_path(folder_path) catch _ { none }
  PinnedFile { folder, name: name.text(), folder_path, opened_at }
}

// Returns none if the file is missing.
pub fn PinnedFile.read(self) -> List<u8>? {
  @folder.read(@name) catch io.Error { reason: :missing, .. } { none }
}

// Makes the file outlast a power cut, as far as its disk and its folder's permissions allow.
pub fn PinnedFile.sync(self) {
  @folder.sync(@name)
  @folder.sync() catch io.Error { reason: :unsupported, .. } {}
}

pub fn PinnedFile.save(edit self, text: Str) {
  @reopen_if_deleted()
  @folder.save(@name, text)
}

// A folder that was deleted may have been made again in the same place.
fn PinnedFile.reopen_if_deleted(edit self) {
  is_deleted = file_details.metadata_of(@folder).links == 0
  if is_deleted and io.real_path(@folder_path) == @opened_at {
    @folder = io.Folder.open_to_edit(@folder_path)
  }
}
