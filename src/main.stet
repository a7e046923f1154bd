// bootparams checks a boot entry's kernel command line against a schema, rewrites it, and undoes
// a rewrite.
import cli
import io
import user
import ./amendments
import ./approval
import ./backup_names
import ./loading { BadInput, Target, is_no_backup, is_read_from, load_entry, load_schema }
import ./locations
import ./report
import ./review { Draft }
import ./schema { Schema }
import ./session { is_shown_among_several }
import ./store { Replacement }

// An entry is only given a line that was confirmed, in a review of that entry's own line.
claim before store.replace_lines(replacements, _) {
  every replacement in replacements {
    is_confirmed_alone(replacement)
      or (is_shown_among_several(replacement) and last review.confirm_several returned true)
  }
}

spec fn is_confirmed_alone(replacement: Replacement) -> Bool {
  last review.decide(current: reviewed) returned :confirmed(confirmed)
    and confirmed == replacement.line
    and reviewed == replacement.entry.line
}

// The question comes after all of the entries, and only if none has a problem.
claim before review.show_entry { review.confirm_several never called }
claim before review.confirm_several { review.show_entry never returned :refused(_) }

// A run saves all its entries together, so none is replaced before another's backup.
claim before store.replace_lines { store.replace_lines never called }

// No command replaces an entry without having found that it isn't one of the folder's backups.
claim before store.replace_lines(replacements, backups, _) {
  every replacement in replacements { is_no_backup(replacement.path, backups) }
}

// The schema allows each line that an entry is given.
claim before store.replace_lines(replacements, _) {
  last load_schema returned site_schema and every replacement in replacements {
    approval.is_allowed(site_schema, replacement.line.text)
  }
}

// What's backed up, and kept around the new line, is all that was read from that entry.
claim before store.replace_lines(replacements, _) {
  every replacement in replacements { is_read_from(replacement.path, replacement.entry) }
}

claim never uses files except [
  files.read,
  store.lock_to_read,
  store.replace_lines,
  io.sync,
  io.sync_parent,
  user.any_editor,
]

// Checks boot entries' kernel parameters against a schema.
type Command =
  | check(entries: Files, CheckOptions)      // list the problems, and change nothing
  | rewrite(entries: Files, RewriteOptions)  // propose lines, and replace the entries if you agree
  | undo(entries: Files, UndoOptions)        // propose the lines from before the last rewrite

type Files = List<cli.File> where it.size > 0

data CheckOptions {
  schema: cli.File,  // the parameters and values that are allowed
}

data RewriteOptions {
  schema: cli.File,    // the parameters and values that are allowed
  backups: cli.File,   // where to keep a copy of each old entry
  set: List<Text>,     // write this parameter, in place of those that have its name
  remove: List<Text>,  // take out each parameter with this name, or just those with this value
}

data UndoOptions {
  schema: cli.File,   // the parameters and values that are allowed
  backups: cli.File,  // where rewrite kept its backups
}

Command is cli.Cli
CheckOptions is cli.Cli { schema as "--schema FILE" }

RewriteOptions is cli.Cli {
  schema as "--schema FILE",
  backups as "--backups FOLDER",
  set as "--set PARAMETER",
  remove as "--remove NAME[=VALUE]"
}

UndoOptions is cli.Cli { schema as "--schema FILE", backups as "--backups FOLDER" }

fn check(schema_path: Path, entry_paths: [Path]) -> u8 {
  claim never uses files except [files.read]

  // The code is 0 just if every entry was read, and has a line that could be written.
  claim if succeeds {
    last load_schema(schema_path) returned site_schema
      and (result == 0)
        == (load_entry never failed
          and every load_entry returned found { approval.is_allowed(site_schema, found.line) })
  }

  claim if succeeds {
    every path in entry_paths { load_entry(path) called }
  }

  site_schema = load_schema(schema_path)
  var exit_code: u8 = 0
  for path in entry_paths {
    found = load_entry(path) catch failure {
      exit_code = match failure {
        BadInput(e) => report.unusable(e.message)
        io.Error(e) => report.unusable(e.unquoted())
      }

      continue
    }

    problems = approval.judge(site_schema, found.line).problems()
    for problem in problems { review.say("{path}: {problem.message()}") }
    if not problems.is_empty() { exit_code = max(exit_code, 1) }
  }

  exit_code
}

fn rewrite(
  schema_path: Path,
  entry_paths: [Path],
  backups: Path,
  set: [Text],
  remove: [Text],
) -> u8 {
  // Each review starts from the entry's line and the options.
  claim before review.decide(_, draft, current) { is_amended(current, draft) }
  claim before review.show_entry(_, draft, _, current) { is_amended(current, draft) }

  site_schema = load_schema(schema_path)
  requested = amendments.parse(site_schema, set, remove)
  targets = loading.for_rewrite(site_schema, entry_paths, backups, requested)
  session.review_and_save(site_schema, targets, backups, :rewrite)
}

spec fn is_amended(current: Str, draft: Draft) -> Bool {
  last load_schema returned site_schema
    and last amendments.parse returned requested
    and draft.text == requested.apply(site_schema, current).text
}

fn undo(schema_path: Path, entry_paths: [Path], backups: Path) -> u8 {
  // Each review starts from the line in that entry's own last backup.
  claim before session.review_and_save(_, targets, _, _) {
    every target in targets { starts_from_backup(target, backups) }
  }

  // What it saves isn't named as a rewrite's backup.
  claim before store.replace_lines(_, _, maker) { maker is :undo }

  site_schema = load_schema(schema_path)
  targets = loading.for_undo(entry_paths, backups)
  session.review_and_save(site_schema, targets, backups, :undo)
}

spec fn starts_from_backup(target: Target, backups: Path) -> Bool {
  last io.list_names(backups) returned names and any io.real_path(path) returned real_path {
    path == target.location.path
      and real_path == target.location.real_path
      and backup_names.last_rewrites(names).get(locations.file_name_in(real_path)) is some(name)
      and any load_entry(backup) returned saved {
        backup == store.backup_path(backups, name) and saved.line == target.draft.text
      }
  }
}

fn main() -> u8 {
  command = cli.read<Command>("bootparams") catch e { return cli.report(e) }
  match command {
    :check(files, options) => check(options.schema.path(), files.map(file => file.path()))
    :rewrite(files, options) => rewrite(
      options.schema.path(),
      files.map(file => file.path()),
      options.backups.path(),
      options.set,
      options.remove,
    )
    :undo(files, options) =>
      undo(options.schema.path(), files.map(file => file.path()), options.backups.path())
  } catch failure {
    match failure {
      BadInput(e) => report.unusable(e.message)
      amendments.OptionError(e) => report.unusable(e.message)
      locations.NoProc(_) => report.unusable("/proc must be mounted, to rewrite or undo an entry")
      io.Error(e) => report.unusable(e.unquoted())
    }
  }
}
