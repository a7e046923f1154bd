// Reads the schema and the entries, and refuses those that can't be used, before anything is shown.
//
// `for_rewrite` and `for_undo` are made of the same steps. Their order decides which fault is named
// when there are several, and each command has its own:
// - `rewrite` locates each entry as it reads it, refuses backups, and then refuses shared names.
// - `undo` reads them all, refuses shared names as it locates them, and only then turns to the
//   backup folder.
import io
import ./amendments { Amendments }
import ./backup_folder { BackupCheck }
import ./backup_names { Maker }
import ./command_line
import ./entry { Entry }
import ./locations { Location }
import ./review { Draft }
import ./schema { Schema }

// An input can't be used, for this reason.
pub data BadInput { message: Text }

// An entry that's ready for its review, which starts from `draft`.
pub data Target { location: Location, entry: Entry, draft: Draft }

pub fn load_schema(path: Path) -> Schema {
  schema.parse(io.read_text(path)) catch schema.SchemaError(e) {
    fail BadInput { message: "{path}:{e.line_number}: {e.message}" }
  }
}

pub fn load_entry(path: Path) -> Entry {
  entry.parse(io.read(path)) catch entry.EntryError(e) {
    fail BadInput { message: "{path}: {e.message}" }
  }
}

pub spec fn is_read_from(path: Path, original: Entry) -> Bool {
  any io.read(source, _) returned contents {
    source == path and contents == original.before + original.line.bytes + original.after
  }
}

// Each draft is the entry's own line, with the options applied.
pub fn for_rewrite(
  site_schema: Schema,
  paths: [Path],
  backups: Path,
  requested: Amendments,
) -> List<Target> {
  var targets = List<Target>()
  for path in paths {
    invariant every target in targets { is_read_from(target.location.path, target.entry) }
    invariant every target in targets {
      target.draft.text == requested.apply(site_schema, target.entry.line).text
    }

    found = load_entry(path)

    // Without options, a line that can't be parsed is a problem in the review, for an edit to mend.
    if not requested.is_empty() { check_parses(path, found) }
    amended = requested.apply(site_schema, found.line)
    draft = Draft { text: amended.text, notes: amended.notes() }
    targets.push(Target { location: locations.locate(path), entry: found, draft })
  }

  backup_check = BackupCheck(backups, paths)
  for at, target in targets {
    invariant every checked in targets[..at] { is_no_backup(checked.location.path, backups) }

    check_not_backup(target.location, backup_check, :rewrite)
  }

  // An entry on its own needs no file name to be reviewed, so it may be a pipe.
  if targets.size > 1 {
    var names = FileNames()
    for target in targets { names.add(target.location) }
  }

  targets
}

// Each draft is the line in the last backup that `rewrite` made of the entry.
pub fn for_undo(paths: [Path], backups: Path) -> List<Target> {
  // Without the lock, a rewrite could come between reading an entry and choosing its backup.
  (_lock, names) = (backup_folder.lock_to_read(backups), io.list_names(backups)) catch e {
    _ = load_distinct(paths)  // What's wrong with an entry comes first, as in `rewrite`.
    fail BadInput { message: "{paths[0]} has no backup to go back to: {backups}: {e.reason}" }
  }

  entries = load_distinct(paths)
  backup_check = BackupCheck(backups, paths)
  last_rewrites = backup_names.last_rewrites(names)
  var targets = List<Target>()
  for loaded in entries {
    invariant every target in targets { is_read_from(target.location.path, target.entry) }
    invariant every target in targets { is_no_backup(target.location.path, backups) }
    invariant every target in targets { starts_from_backup(target, backups) }

    location = loaded.location
    check_not_backup(location, backup_check, :undo)
    name = last_rewrites.get(location.file_name())
      else fail BadInput { message: "{location.path} has no backup that rewrite made in {backups}" }

    // `file_name` refuses a pipe, so the name came from a real path.
    prove locations.is_located(location) and not location.is_pipe
    backup = backup_folder.path_of(backups, name)
    draft = Draft { text: load_entry(backup).line, notes: ["the line is taken from {backup}"] }
    targets.push(Target { location, entry: loaded.entry, draft })
  }

  targets
}

pub spec fn starts_from_backup(target: Target, backups: Path) -> Bool {
  last io.list_names(backups) returned names and any io.real_path(path) returned real_path {
    path == target.location.path
      and real_path == target.location.real_path
      and backup_names.last_rewrites(names).get(locations.file_name_in(real_path)) is some(name)
      and any load_entry(backup) returned saved {
        backup == backup_folder.path_of(backups, name) and saved.line == target.draft.text
      }
  }
}

// An entry whose draft is yet to be found.
data Loaded { location: Location, entry: Entry }

// Reads and locates entries that each need a file name of their own.
fn load_distinct(paths: [Path]) -> List<Loaded> {
  claim if succeeds {
    result.size == paths.size and every at, loaded in result {
      loaded.location.path == paths[at]
        and is_read_from(paths[at], loaded.entry)
        and locations.is_located(loaded.location)
    }
  }

  var entries = List<Entry>()
  for path in paths { entries.push(load_entry(path)) }

  var all_loaded = List<Loaded>(), names = FileNames()
  for at, found in take entries {
    location = locations.locate(paths[at])
    names.add(location)
    all_loaded.push(Loaded { location, entry: found })
  }

  all_loaded
}

fn check_parses(path: Path, found: Entry) {
  _ = command_line.parse(found.line) catch e { fail BadInput { message: "{path}: {e.message}" } }
}

fn check_not_backup(location: Location, backup_check: BackupCheck, maker: Maker) {
  proved require backup_check.entries.has(location.path)

  if not backup_check.is_backup(location) { return }
  backups = backup_check.folder
  fail BadInput {
    message: "{location.path} is one of the backups in {backups}, which {maker.name} never changes",
  }
}

pub spec fn is_no_backup(path: Path, backups: Path) -> Bool {
  any BackupCheck.is_backup(backup_check, checked) returned false {
    checked.path == path and backup_check.folder == backups
  }
}

// The file names of the entries so far, each with the entry that has it.
type FileNames { owners: Map<Text, Location> }

fn FileNames.new() -> FileNames { FileNames { owners: Map() } }

// Refuses a name that's taken. Two hard links aren't one entry, since replacing either leaves the
// other as it was.
fn FileNames.add(edit self, location: Location) {
  name = location.file_name()
  other = @owners.get(name) else {
    @owners[name] = location
    return
  }

  // That they're one file is only said where their names would hide it.
  both = "{other.path} and {location.path}"
  if other.real_path == location.real_path and other.path.name() != location.path.name() {
    fail BadInput { message: "{both} are one file" }
  }

  fail BadInput {
    message: "{both} have the same file name, so their backups couldn't be told apart",
  }
}
