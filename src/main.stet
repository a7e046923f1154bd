// bootparams checks a boot entry's kernel command line against a schema, rewrites it, and undoes
// a rewrite. This file has its options, and the claims that hold for every command.
import cli
import io
import user
import ./amendments
import ./approval
import ./backup_folder
import ./commands
import ./loading { BadInput, is_no_backup, is_read_from, load_schema }
import ./locations
import ./report
import ./review
import ./session { is_shown_among_several }
import ./store { Replacement }

// An entry is only given a line that was confirmed, in a review of that entry's own line.
claim before store.replace_lines(replacements, _) {
  every replacement in replacements {
    is_confirmed_alone(replacement)
      or (is_shown_among_several(replacement) and last review.confirm_several returned true)
  }
}

spec fn is_confirmed_alone(replacement: Replacement) -> Bool {
  last review.decide(current: reviewed) returned :confirmed(confirmed)
    and confirmed == replacement.line
    and reviewed == replacement.entry.line
}

// The question comes after all of the entries, and only if none has a problem.
claim before review.show_entry { review.confirm_several never called }
claim before review.confirm_several { review.show_entry never returned :refused(_) }

// A run saves all its entries together, so none is replaced before another's backup.
claim before store.replace_lines { store.replace_lines never called }

// No command replaces an entry without having found that it isn't one of the folder's backups.
claim before store.replace_lines(replacements, backups, _) {
  every replacement in replacements { is_no_backup(replacement.path, backups) }
}

// The schema allows each line that an entry is given.
claim before store.replace_lines(replacements, _) {
  last load_schema returned site_schema and every replacement in replacements {
    approval.is_allowed(site_schema, replacement.line.text)
  }
}

// What's backed up, and kept around the new line, is all that was read from that entry.
claim before store.replace_lines(replacements, _) {
  every replacement in replacements { is_read_from(replacement.path, replacement.entry) }
}

claim never uses files except [
  files.read,
  backup_folder.lock_to_read,
  store.replace_lines,
  io.sync,
  io.sync_parent,
  user.any_editor,
]

// Checks boot entries' kernel parameters against a schema.
type Command =
  | check(entries: Files, CheckOptions)      // list the problems, and change nothing
  | rewrite(entries: Files, RewriteOptions)  // propose lines, and replace the entries if you agree
  | undo(entries: Files, UndoOptions)        // propose the lines from before the last rewrite

type Files = List<cli.File> where it.size > 0

data CheckOptions {
  schema: cli.File,  // the parameters and values that are allowed
}

data RewriteOptions {
  schema: cli.File,    // the parameters and values that are allowed
  backups: cli.File,   // where to keep a copy of each old entry
  set: List<Text>,     // write this parameter, in place of those that have its name
  remove: List<Text>,  // take out each parameter with this name, or just those with this value
}

data UndoOptions {
  schema: cli.File,   // the parameters and values that are allowed
  backups: cli.File,  // where rewrite kept its backups
}

Command is cli.Cli
CheckOptions is cli.Cli { schema as "--schema FILE" }

RewriteOptions is cli.Cli {
  schema as "--schema FILE",
  backups as "--backups FOLDER",
  set as "--set PARAMETER",
  remove as "--remove NAME[=VALUE]"
}

UndoOptions is cli.Cli { schema as "--schema FILE", backups as "--backups FOLDER" }

fn paths_of(files: Files) -> List<Path> { files.map(file => file.path()) }

fn main() -> u8 {
  command = cli.read<Command>("bootparams") catch e { return cli.report(e) }
  match command {
    :check(files, options) => commands.check(options.schema.path(), paths_of(files))
    :rewrite(files, options) => commands.rewrite(
      options.schema.path(),
      paths_of(files),
      options.backups.path(),
      options.set,
      options.remove,
    )
    :undo(files, options) =>
      commands.undo(options.schema.path(), paths_of(files), options.backups.path())
  } catch failure {
    match failure {
      BadInput(e) => report.unusable(e.message)
      amendments.OptionError(e) => report.unusable(e.message)
      locations.NoProc(_) => report.unusable("/proc must be mounted, to rewrite or undo an entry")
      io.Error(e) => report.unusable(e.unquoted())
    }
  }
}
