// Says what became of a run, and chooses the exit code for it. README.md lists the codes.
// All of this goes to standard error, so that a closed pipe can't make a saved change look failed.
import io
import system
import ./store { Replacement, SaveError, Stopped }

pub fn replaced(path: Path, backup: Str) { tell("{path} is replaced, and its backup is {backup}") }

// The review of these entries didn't end in a yes.
pub fn declined(paths: [Path]) -> u8 {
  for path in paths { tell("{path} wasn't replaced") }
  1
}

// An argument or a file can't be used.
pub fn unusable(message: Str) -> u8 {
  tell(message)
  2
}

pub fn not_synced(path: Path, e: io.Error) -> u8 {
  tell("{path} may not be safely on the disk: {e.unquoted()}")
  4
}

// Has a line for every entry, and gives the reason for the one that met the failure.
pub fn stopped(replacements: [Replacement], stop: Stopped) -> u8 {
  for at, replacement in replacements {
    if stop.backups_of_replaced.get(at) is some(backup) {
      replaced(replacement.path, backup)
    } else if at == stop.at {
      not_saved(replacement.path, stop.reason)
    } else {
      tell("{replacement.path} wasn't replaced")
    }
  }

  is_untouched = stop.backups_of_replaced.is_empty() and stop.reason is not :in_doubt(_, _)
  if is_untouched { 3 } else { 4 }
}

fn not_saved(path: Path, reason: SaveError) {
  match reason {
    :changed => tell("{path} wasn't replaced, since it changed during the review")
    :not_backed_up(e) => tell("{path} wasn't replaced, since its backup failed: {e.unquoted()}")
    :not_replaced(e) => tell("{path} wasn't replaced: {e.unquoted()}")
    :in_doubt(e, backup) =>
      tell("{path} may or may not be replaced, and its backup is {backup}: {e.unquoted()}")
  }
}

fn tell(message: Str) { Log.line("bootparams: {system.unquoted_line(message)}") }
