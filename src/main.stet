// bootparams checks a boot entry's kernel command line against a schema, and rewrites it.
import cli
import io
import system
import user
import ./amendments { Amendments }
import ./approval
import ./command_line
import ./entry { Entry }
import ./review
import ./schema { Schema }
import ./store

// An entry is only given a line that was confirmed, and that the schema allows.
claim before store.replace_line(line: line) {
  last review.decide returned :confirmed(confirmed) and confirmed == line
}

claim before store.replace_line(line: line) {
  last load_schema returned site_schema and approval.is_allowed(site_schema, line.text)
}

// The review was of that entry's own line.
claim before store.replace_line(entry: original) {
  last review.decide(current: reviewed) returned _ and reviewed == original.line
}

// What's backed up, and kept around the new line, is all that was read from that entry.
claim before store.replace_line(path, original, _, _) {
  any io.read(source, _) returned contents {
    source == path and contents == original.before + original.line.bytes + original.after
  }
}

claim never uses files except [
  files.read,
  store.replace_line,
  io.sync,
  io.sync_parent,
  user.any_editor,
]

// Checks a boot entry's kernel parameters against a schema.
type Command =
  | check(entries: Files, CheckOptions)       // list the problems, and change nothing
  | rewrite(entry: cli.File, RewriteOptions)  // propose a line, and replace the entry if you agree

type Files = List<cli.File> where it.size > 0

data CheckOptions {
  schema: cli.File,  // the parameters and values that are allowed
}

data RewriteOptions {
  schema: cli.File,    // the parameters and values that are allowed
  backups: cli.File,   // where to keep a copy of the old entry
  set: List<Text>,     // write this parameter, in place of those that have its name
  remove: List<Text>,  // take out each parameter with this name, or just those with this value
}

Command is cli.Cli
CheckOptions is cli.Cli { schema as "--schema FILE" }

RewriteOptions is cli.Cli {
  schema as "--schema FILE",
  backups as "--backups FOLDER",
  set as "--set PARAMETER",
  remove as "--remove NAME[=VALUE]"
}

// A file's contents can't be used.
type BadInput { message: Text }

fn load_schema(path: Path) -> Schema {
  schema.parse(io.read_text(path)) catch schema.SchemaError(e) {
    fail BadInput { message: "{path}:{e.line_number}: {e.message}" }
  }
}

fn load_entry(path: Path) -> Entry {
  entry.parse(io.read(path)) catch entry.EntryError(e) {
    fail BadInput { message: "{path}: {e.message}" }
  }
}

fn check(schema_path: Path, entry_paths: [Path]) -> u8 {
  claim never uses files except [files.read]

  // The code is 0 just if every entry was read, and has a line that could be written.
  claim if succeeds {
    last load_schema(schema_path) returned site_schema
      and (result == 0)
        == (load_entry never failed
          and every load_entry returned found { approval.is_allowed(site_schema, found.line) })
  }

  claim if succeeds {
    every path in entry_paths { load_entry(path) called }
  }

  site_schema = load_schema(schema_path)
  var exit_code: u8 = 0
  for path in entry_paths {
    found = load_entry(path) catch failure {
      exit_code = match failure {
        BadInput(e) => report(2, e.message)
        io.Error(e) => report(2, e.unquoted())
      }

      continue
    }

    problems = approval.judge(site_schema, found.line).problems()
    for problem in problems { review.say("{path}: {problem.message()}") }
    if not problems.is_empty() { exit_code = max(exit_code, 1) }
  }

  exit_code
}

fn load_to_rewrite(path: Path, requested: Amendments) -> Entry {
  found = load_entry(path)

  // Without options, the review shows this as a problem that an edit can mend.
  if not requested.is_empty() {
    _ = command_line.parse(found.line) catch e { fail BadInput { message: "{path}: {e.message}" } }
  }

  found
}

fn rewrite(schema_path: Path, entry_path: Path, backups: Path, set: [Text], remove: [Text]) -> u8 {
  site_schema = load_schema(schema_path)
  requested = amendments.parse(site_schema, set, remove)
  original = load_to_rewrite(entry_path, requested)
  line = match review.decide(site_schema, requested, original.line) {
    :confirmed(approved) => approved
    :needs_no_change => {
      store.sync_entry(entry_path) catch e {
        return report(4, "{entry_path} may not be safely on the disk: {e.unquoted()}")
      }

      return 0
    }
    :declined => return report(1, "{entry_path} wasn't replaced")
  }

  backup = store.replace_line(entry_path, original, line, backups) catch failure {
    return report_unsaved(entry_path, failure)
  }

  // This goes to standard error, so that a closed pipe can't make a saved change look failed.
  report(0, "{entry_path} is replaced, and its backup is {backup}")
}

fn report_unsaved(path: Path, failure: store.SaveError) -> u8 {
  match failure {
    :changed => report(3, "{path} wasn't replaced, since it changed during the review")
    :not_backed_up(e) =>
      report(3, "{path} wasn't replaced, since its backup failed: {e.unquoted()}")
    :not_replaced(e) => report(3, "{path} wasn't replaced: {e.unquoted()}")
    :in_doubt(e, backup) =>
      report(4, "{path} may or may not be replaced, and its backup is {backup}: {e.unquoted()}")
  }
}

fn report(exit_code: u8, message: Str) -> u8 {
  io.report(exit_code, "bootparams: {system.unquoted_line(message)}")
}

fn main() -> u8 {
  command = cli.read<Command>("bootparams") catch e { return cli.report(e) }
  match command {
    :check(files, options) => check(options.schema.path(), files.map(file => file.path()))
    :rewrite(file, options) => rewrite(
      options.schema.path(),
      file.path(),
      options.backups.path(),
      options.set,
      options.remove,
    )
  } catch failure {
    match failure {
      BadInput(e) => report(2, e.message)
      amendments.OptionError(e) => report(2, e.message)
      io.Error(e) => report(2, e.unquoted())
    }
  }
}
