// Replaces boot entries, once all their backups are safely on the disk. Nothing else writes to an
// entry.
import file_changes { Snapshot }
import io
import system
import ./approval { Approved }
import ./backup_folder
import ./backup_names { Maker }
import ./entry { Entry }
import ./locations { file_name_in }

pub type SaveError =
  | changed  // Somebody else has changed the entry since it was read.
  | not_backed_up(io.Error)
  | not_replaced(io.Error)
  | in_doubt(io.Error, backup: Text)  // The disk failed, and may hold either version of the entry.

// `entry` is what was read from `path`, which then led to `real_path`.
pub data Replacement { path: Path, real_path: Text, entry: Entry, line: Approved }

pub data Stopped {
  at: Size,  // which entry met the failure
  reason: SaveError,
  backups_of_replaced: List<Text> = [],  // one for each of the first entries, which were replaced
}

fn Replacement.old_bytes(self) -> List<u8> { @entry.with_line(@entry.line) }

// The entries' real paths need different file names. Returns the names of their backups.
pub fn replace_lines(replacements: [Replacement], backups: Path, maker: Maker) -> List<Text> {
  // No entry is touched until every one has a backup of its own.
  claim before Snapshot.replace_if_unchanged {
    every replacement in replacements {
      any back_up(real_path, copied) returned _ {
        real_path == replacement.real_path
          and copied
            == replacement.entry.before + replacement.entry.line.bytes + replacement.entry.after
      }
    }
  }

  // They're replaced in order, each once, and none after a failure.
  claim before Snapshot.replace_if_unchanged(replaced, target, written, _) {
    Snapshot.replace_if_unchanged never failed
      and replacements.get(Snapshot.replace_if_unchanged.calls.size) is some(next)
      and target == next.path
      and replaced.bytes == next.entry.before + next.entry.line.bytes + next.entry.after
      and written == next.entry.before + next.line.text.bytes + next.entry.after
  }

  claim if succeeds {
    Snapshot.replace_if_unchanged never failed
      and Snapshot.replace_if_unchanged.calls.size == replacements.size
  }

  claim if fails Stopped { reason: :not_backed_up(_), .. } {
    Snapshot.replace_if_unchanged never called
  }

  claim before backup_names.next(_, named_for, _) { named_for == maker }

  claim never uses files except [
    files.read,
    io.make_folders,
    io.lock,
    io.sync_parent,
    io.save_new_private,
    Snapshot.replace_if_unchanged,
  ]

  _lock = backup_folder.lock_to_save(backups) catch e {
    fail Stopped { at: 0, reason: :not_backed_up(e) }
  }

  for at, replacement in replacements {
    check_unchanged(replacement) catch reason { fail Stopped { at, reason } }
  }

  saved = back_up_all(replacements, backups, maker)
  for at, replacement in replacements {
    sync_way_to(replacement.path) catch e { fail Stopped { at, reason: :not_replaced(e) } }
  }

  // The backups took a while, and a change to any entry since then should still stop them all.
  // The first entry needs no second look here, since replacing it is the very next step.
  for at in 1..replacements.size {
    check_unchanged(replacements[at]) catch reason { fail Stopped { at, reason } }
  }

  for at, replacement in replacements {
    replace_entry(replacement, saved[at]) catch reason {
      fail Stopped { at, reason, backups_of_replaced: saved[..at] }
    }
  }

  saved
}

// Fails with :changed unless the entry is still the same file, with the bytes that were read.
fn check_unchanged(replacement: Replacement) {
  current = file_changes.snapshot(replacement.path) catch e { fail SaveError.not_replaced(e) }
  if current.bytes != replacement.old_bytes() { fail SaveError.changed }
  check_unmoved(replacement)
}

// If a link has moved, the backup isn't that of the file it leads to now, even if their bytes
// match.
fn check_unmoved(replacement: Replacement) {
  real_path = io.real_path(replacement.path) catch e {
    fail if e.reason is :missing { SaveError.changed } else { SaveError.not_replaced(e) }
  }

  if real_path != replacement.real_path { fail SaveError.changed }
}

// This finds any change that `check_unchanged` would, before it writes.
fn replace_entry(replacement: Replacement, backup: Str) {
  check_unmoved(replacement)
  original = Snapshot { bytes: replacement.old_bytes() }
  new_bytes = replacement.entry.with_line(replacement.line.text)
  original.replace_if_unchanged(replacement.path, new_bytes) catch e {
    match e.reason {
      :changed => fail SaveError.changed
      :other => fail SaveError.in_doubt(e, backup)
      else => fail SaveError.not_replaced(e)
    }
  }
}

// A run that was killed, or whose last sync failed, may have replaced the entry only in memory, and
// so may a `cp` of a backup. So call this before saying that an entry needs no change.
pub fn sync_entry(path: Path) {
  io.sync(path)
  sync_way_to(path)
}

// A power cut takes a file away with any folder above it whose name isn't synced, as after a
// `mkdir -p`. This syncs each name from the file's own up to the root, wherever links have led.
// Stet warns that it can't trace these paths, but the limits do allow syncing above a listed one.
fn sync_way_to(path: Path) {
  var place = system.any_path(io.real_path(path))
  while place.parent() is some(parent) {
    io.sync_parent(place)
    place = parent
  }
}

fn back_up_all(replacements: [Replacement], backups: Path, maker: Maker) -> List<Text> {
  taken = {
    sync_way_to(backups)
    io.list_names(backups)
  } catch e {
    fail Stopped { at: 0, reason: :not_backed_up(e) }
  }

  var names = List<Text>()
  for at, replacement in replacements {
    name = back_up(replacement.real_path, replacement.old_bytes(), backups, maker, taken) catch e {
      fail Stopped { at, reason: :not_backed_up(e) }
    }

    names.push(name)
  }

  names
}

// A backup is private, since a command line can hold a password.
fn back_up(real_path: Str, contents: [u8], backups: Path, maker: Maker, taken: [Text]) -> Text {
  // `save_new_private` returns only once the file and its name are synced, and overwrites nothing.
  claim if succeeds {
    any io.save_new_private(_, copied, _) returned _ { copied == contents }
  }

  name = backup_names.next(file_name_in(real_path), maker, taken)
  backup = backup_folder.path_of(backups, name)
  io.save_new_private(backup, contents)
  backup.display()
}
