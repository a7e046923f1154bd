// bootparams checks a boot entry's kernel command line against a schema, and rewrites it.
import cli
import io
import system
import user
import ./amendments { Amendments }
import ./approval
import ./command_line
import ./entry { Entry }
import ./review
import ./schema { Schema }
import ./store { Replacement }

// An entry is only given a line that was confirmed, in a review of that entry's own line.
claim before store.replace_lines(replacements, _) {
  every replacement in replacements {
    last review.decide(current: reviewed) returned :confirmed(confirmed)
      and confirmed == replacement.line
      and reviewed == replacement.entry.line
  }
}

// The schema allows that line.
claim before store.replace_lines(replacements, _) {
  last load_schema returned site_schema and every replacement in replacements {
    approval.is_allowed(site_schema, replacement.line.text)
  }
}

// What's backed up, and kept around the new line, is all that was read from that entry.
claim before store.replace_lines(replacements, _) {
  every replacement in replacements {
    original = replacement.entry
    any io.read(source, _) returned contents {
      source == replacement.path
        and contents == original.before + original.line.bytes + original.after
    }
  }
}

claim never uses files except [
  files.read,
  store.replace_lines,
  io.sync,
  io.sync_parent,
  user.any_editor,
]

// Checks a boot entry's kernel parameters against a schema.
type Command =
  | check(entries: Files, CheckOptions)       // list the problems, and change nothing
  | rewrite(entry: cli.File, RewriteOptions)  // propose a line, and replace the entry if you agree

type Files = List<cli.File> where it.size > 0

data CheckOptions {
  schema: cli.File,  // the parameters and values that are allowed
}

data RewriteOptions {
  schema: cli.File,    // the parameters and values that are allowed
  backups: cli.File,   // where to keep a copy of the old entry
  set: List<Text>,     // write this parameter, in place of those that have its name
  remove: List<Text>,  // take out each parameter with this name, or just those with this value
}

Command is cli.Cli
CheckOptions is cli.Cli { schema as "--schema FILE" }

RewriteOptions is cli.Cli {
  schema as "--schema FILE",
  backups as "--backups FOLDER",
  set as "--set PARAMETER",
  remove as "--remove NAME[=VALUE]"
}

// A file's contents can't be used.
type BadInput { message: Text }

fn load_schema(path: Path) -> Schema {
  schema.parse(io.read_text(path)) catch schema.SchemaError(e) {
    fail BadInput { message: "{path}:{e.line_number}: {e.message}" }
  }
}

fn load_entry(path: Path) -> Entry {
  entry.parse(io.read(path)) catch entry.EntryError(e) {
    fail BadInput { message: "{path}: {e.message}" }
  }
}

fn check(schema_path: Path, entry_paths: [Path]) -> u8 {
  claim never uses files except [files.read]

  // The code is 0 just if every entry was read, and has a line that could be written.
  claim if succeeds {
    last load_schema(schema_path) returned site_schema
      and (result == 0)
        == (load_entry never failed
          and every load_entry returned found { approval.is_allowed(site_schema, found.line) })
  }

  claim if succeeds {
    every path in entry_paths { load_entry(path) called }
  }

  site_schema = load_schema(schema_path)
  var exit_code: u8 = 0
  for path in entry_paths {
    found = load_entry(path) catch failure {
      exit_code = match failure {
        BadInput(e) => report(2, e.message)
        io.Error(e) => report(2, e.unquoted())
      }

      continue
    }

    problems = approval.judge(site_schema, found.line).problems()
    for problem in problems { review.say("{path}: {problem.message()}") }
    if not problems.is_empty() { exit_code = max(exit_code, 1) }
  }

  exit_code
}

fn load_to_rewrite(path: Path, requested: Amendments) -> Entry {
  found = load_entry(path)

  // Without options, the review shows this as a problem that an edit can mend.
  if not requested.is_empty() {
    _ = command_line.parse(found.line) catch e { fail BadInput { message: "{path}: {e.message}" } }
  }

  found
}

fn rewrite(schema_path: Path, entry_path: Path, backups: Path, set: [Text], remove: [Text]) -> u8 {
  site_schema = load_schema(schema_path)
  requested = amendments.parse(site_schema, set, remove)
  original = load_to_rewrite(entry_path, requested)
  line = match review.decide(site_schema, requested, original.line) {
    :confirmed(approved) => approved
    :needs_no_change => {
      store.sync_entry(entry_path) catch e {
        return report(4, "{entry_path} may not be safely on the disk: {e.unquoted()}")
      }

      return 0
    }
    :declined => return report(1, "{entry_path} wasn't replaced")
  }

  save([Replacement { path: entry_path, entry: original, line }], backups)
}

// Says what became of each entry, and returns the exit code.
fn save(replacements: [Replacement], backups: Path) -> u8 {
  backup_names = store.replace_lines(replacements, backups) catch stopped {
    return report_stop(replacements, stopped)
  }

  for at, backup in backup_names { report_replaced(replacements[at].path, backup) }
  0
}

fn report_stop(replacements: [Replacement], stopped: store.Stopped) -> u8 {
  for at, replacement in replacements {
    if stopped.backups_of_replaced.get(at) is some(backup) {
      report_replaced(replacement.path, backup)
    } else if at == stopped.at {
      report_unsaved(replacement.path, stopped.reason)
    } else {
      tell("{replacement.path} wasn't replaced")
    }
  }

  if stopped.backups_of_replaced.is_empty() and stopped.reason is not :in_doubt(_, _) {
    3
  } else {
    4
  }
}

// This goes to standard error, so that a closed pipe can't make a saved change look failed.
fn report_replaced(path: Path, backup: Str) {
  tell("{path} is replaced, and its backup is {backup}")
}

fn report_unsaved(path: Path, failure: store.SaveError) {
  match failure {
    :changed => tell("{path} wasn't replaced, since it changed during the review")
    :not_backed_up(e) => tell("{path} wasn't replaced, since its backup failed: {e.unquoted()}")
    :not_replaced(e) => tell("{path} wasn't replaced: {e.unquoted()}")
    :in_doubt(e, backup) =>
      tell("{path} may or may not be replaced, and its backup is {backup}: {e.unquoted()}")
  }
}

fn tell(message: Str) { Log.line("bootparams: {system.unquoted_line(message)}") }

fn report(exit_code: u8, message: Str) -> u8 {
  tell(message)
  exit_code
}

fn main() -> u8 {
  command = cli.read<Command>("bootparams") catch e { return cli.report(e) }
  match command {
    :check(files, options) => check(options.schema.path(), files.map(file => file.path()))
    :rewrite(file, options) => rewrite(
      options.schema.path(),
      file.path(),
      options.backups.path(),
      options.set,
      options.remove,
    )
  } catch failure {
    match failure {
      BadInput(e) => report(2, e.message)
      amendments.OptionError(e) => report(2, e.message)
      io.Error(e) => report(2, e.unquoted())
    }
  }
}
