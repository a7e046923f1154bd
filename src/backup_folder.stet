// Locks the backup folder, and says which files are backups in it.
import file_details
import io
import ./backup_names
import ./locations { Location, file_name_in }

pub fn path_of(folder: Path, name: Str) -> Path { "{folder}/{name}" }

// Runs take turns to save, so that two don't choose the same name for their backups.
pub fn lock_to_save(folder: Path) -> io.Lock {
  io.make_folders(folder)
  io.lock(folder)
}

// While this is held, no run is saving with these backups. It doesn't make a missing folder.
pub fn lock_to_read(folder: Path) -> io.Lock { io.Folder.open_to_read(folder).lock(shared: true) }

// Tells which of a run's entries are backups in the folder. It's made once for all of them, since
// that may take a look at every file there.
pub type BackupCheck {
  pub readonly folder: Path,
  pub readonly entries: [Path],
  linked: Set<Text>,  // the real paths of the backups that somebody has made into symbolic links
}

pub fn BackupCheck.new(folder: Path, entries: [Path]) -> BackupCheck {
  claim if succeeds { result.folder == folder and result.entries == entries }

  // A link that leads out of the folder can't be followed, so only an entry in it can be linked.
  linked = if holds_any(folder, entries) { linked_backups(folder) } else { Set<Text>() }
  BackupCheck { folder, entries, linked }
}

// Whether replacing this entry would change one of the folder's backups.
pub fn BackupCheck.is_backup(self, entry: Location) -> Bool {
  proved require @entries.has(entry.path)

  names = [file_name_in(entry.real_path), file_name_in(entry.path.display())]
  @linked.has(entry.real_path) or names.any(name => {
    backup_names.is_backup_name(name) and is_replaced_with(path_of(@folder, name), entry.path)
  })
}

// Another hard link keeps the old contents. But a file with one link may have two real paths, if
// its folder is mounted twice.
fn is_replaced_with(other: Path, path: Path) -> Bool {
  io.is_same_file(other, path)
    and (file_details.metadata(path, follow: true)?.links == 1
      or io.real_path(other) == io.real_path(path))
}

fn holds_any(folder: Path, paths: [Path]) -> Bool {
  paths.any(path => {
    io.is_within(path, folder) catch io.Error { reason: :not_folder | :denied | :invalid, .. } {
      false
    }
  })
}

fn linked_backups(folder: Path) -> Set<Text> {
  var linked = Set<Text>()
  if io.stat(folder)?.kind is not some(:folder) { return linked }
  for item in io.list(folder) {
    if item.stat.kind is not :link or not backup_names.is_backup_name(item.name) { continue }
    real_path = io.real_path(path_of(folder, item.name)) catch io.Error {
      reason: :missing | :not_folder | :denied | :invalid,
      ..,
    } {
      continue
    }

    linked.add(real_path)
  }

  linked
}
