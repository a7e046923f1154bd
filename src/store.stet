// Replaces a boot entry, once its backup is safely on the disk. Nothing else writes to an entry.
import file_changes { Snapshot }
import io
import system
import ./approval { Approved }
import ./entry { Entry }

pub type SaveError =
  | changed  // Somebody else has changed the entry since it was read.
  | not_backed_up(io.Error)
  | not_replaced(io.Error)
  | in_doubt(io.Error, backup: Text)  // The disk failed, and may hold either version of the entry.

// `entry` is what was read from `path`. Returns the name of the backup.
pub fn replace_line(path: Path, entry: Entry, line: Approved, backups: Path) -> Text {
  // `save_new_private` returns only once the file and its name are synced, and overwrites nothing.
  claim before Snapshot.replace_if_unchanged(replaced, _, _, _) {
    any io.save_new_private(_, copied, _) returned _ { replaced.bytes == copied }
  }

  claim before Snapshot.replace_if_unchanged(replaced, target, written, _) {
    target == path
      and replaced.bytes == entry.before + entry.line.bytes + entry.after
      and written == entry.before + line.text.bytes + entry.after
  }

  claim if succeeds { Snapshot.replace_if_unchanged returned _ }
  claim if fails :not_backed_up(_) { Snapshot.replace_if_unchanged never called }
  claim never uses files except [
    files.read,
    io.make_folders,
    io.lock,
    io.sync_parent,
    io.save_new_private,
    Snapshot.replace_if_unchanged,
  ]

  original = entry.with_line(entry.line)

  // Runs take turns, so that two don't choose the same name for their backups.
  _lock = lock_folder(backups) catch e { fail SaveError.not_backed_up(e) }
  current = file_changes.snapshot(path) catch e { fail SaveError.not_replaced(e) }
  if current.bytes != original { fail SaveError.changed }

  backup = back_up(path, original, backups) catch e { fail SaveError.not_backed_up(e) }
  sync_way_to(path) catch e { fail SaveError.not_replaced(e) }
  current.replace_if_unchanged(path, entry.with_line(line.text)) catch e {
    fail match e.reason {
      :changed => SaveError.changed
      :other => SaveError.in_doubt(e, backup)
      else => SaveError.not_replaced(e)
    }
  }

  backup
}

// A run that was killed, or whose last sync failed, may have replaced the entry only in memory, and
// so may a `cp` of a backup. So call this before saying that an entry needs no change.
pub fn sync_entry(path: Path) {
  io.sync(path)
  sync_way_to(path)
}

// A power cut takes a file away with any folder above it whose name isn't synced, as after a
// `mkdir -p`. This syncs each name from the file's own up to the root, wherever links have led.
// Stet warns that it can't trace these paths, but the limits do allow syncing above a listed one.
fn sync_way_to(path: Path) {
  var place = system.any_path(io.real_path(path))
  while place.parent() is some(parent) {
    io.sync_parent(place)
    place = parent
  }
}

fn lock_folder(folder: Path) -> io.Lock {
  io.make_folders(folder)
  io.lock(folder)
}

// A backup is private, since a command line can hold a password.
fn back_up(path: Path, contents: [u8], backups: Path) -> Text {
  file_name = path.name() else fail io.error(path, :invalid)
  name = next_backup_name(system.decode_file_name(file_name.bytes), io.list_names(backups))
  backup: Path = "{backups}/{name}"
  sync_way_to(backups)
  io.save_new_private(backup, contents)
  backup.display()
}

// The newest backup has the highest number, even if older ones have been deleted.
fn next_backup_name(entry_name: Str, taken: [Text]) -> Text {
  numbers =
    taken.filter_map(name => name.strip_prefix("{entry_name}.")?.strip_suffix(".bak")?.to_u64())
  "{entry_name}.{i128(numbers.max() else 0) + 1}.bak"
}
