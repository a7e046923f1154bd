// Takes the entries of a `rewrite` or an `undo` through the review, and saves what's confirmed.
import ./aliases
import ./approval { Approved }
import ./backup_names { Maker }
import ./loading { Target }
import ./report
import ./review
import ./schema { Schema }
import ./store { Replacement }

// Returns the exit code.
pub fn review_and_save(site_schema: Schema, targets: [Target], backups: Path, maker: Maker) -> u8 {
  // Each review is of an entry's own line and draft.
  claim before review.decide(_, draft, current) {
    targets is [target] and draft == target.draft and current == target.entry.line
  }

  claim before review.show_entry(_, draft, _, current) {
    any target in targets { draft == target.draft and current == target.entry.line }
  }

  // Among several, each gets the line from its own draft, even if another has the same line today.
  claim before store.replace_lines(replacements, _) {
    targets.size == 1
      or every replacement in replacements { comes_from_draft(site_schema, targets, replacement) }
  }

  if targets is [target] {
    run_alone(site_schema, target, backups, maker)
  } else {
    run_together(site_schema, targets, backups, maker)
  }
}

spec fn comes_from_draft(site_schema: Schema, targets: [Target], replacement: Replacement) -> Bool {
  any source in targets {
    source.location.path == replacement.path
      and source.entry == replacement.entry
      and replacement.line.text == aliases.replace_in(site_schema, source.draft.text).text
  }
}

// An entry on its own can be edited.
fn run_alone(site_schema: Schema, target: Target, backups: Path, maker: Maker) -> u8 {
  match review.decide(site_schema, target.draft, target.entry.line) {
    :confirmed(line) => save([replacement_for(target, line)], backups, maker)
    :needs_no_change => sync_unchanged(target.location.path)
    :declined => report.declined([target.location.path])
  }
}

// Several entries are each shown, and then share one question.
fn run_together(site_schema: Schema, targets: [Target], backups: Path, maker: Maker) -> u8 {
  // A line with a problem is never called good.
  claim if succeeds and result == 0 and review.confirm_several never called {
    every target in targets { approval.is_allowed(site_schema, target.entry.line) }
  }

  shown = show_all(site_schema, targets)
  if shown.has_problem {
    review.say("No entry is replaced while any has a problem.")
    return report.declined(shown.unfinished)
  }

  if shown.replacements.is_empty() {
    review.say("No entry needs a change.")
    return shown.sync_code
  }

  is_confirmed = review.confirm_several(shown.replacements.size, targets.size)
  if not is_confirmed { return report.declined(shown.unfinished) }
  save_code = save(shown.replacements, backups, maker)
  if save_code == 0 { shown.sync_code } else { save_code }
}

// What was found as several entries were shown.
data Overview {
  replacements: List<Replacement> = [],  // for those that a good line would change
  has_problem: Bool = false,
  unfinished: List<Path> = [],  // those that would change, or have a problem
  sync_code: u8 = 0,            // the exit code for syncing the rest
}

// An entry that needs no change is synced as it's shown, whatever becomes of the others.
fn show_all(site_schema: Schema, targets: [Target]) -> Overview {
  claim if succeeds {
    every replacement in result.replacements {
      is_shown_among_several(replacement)
        and comes_from_draft(site_schema, targets, replacement)
        and approval.is_allowed(site_schema, replacement.line.text)
    }
  }

  claim if succeeds {
    result.has_problem or review.show_entry never returned :refused(_)
  }

  var shown = Overview {}
  for at, target in targets {
    invariant shown.has_problem
      or not shown.replacements.is_empty()
      or every done in targets[..at] { approval.is_allowed(site_schema, done.entry.line) }

    invariant every replacement in shown.replacements {
      is_shown_among_several(replacement) and comes_from_draft(site_schema, targets, replacement)
    }

    invariant every replacement in shown.replacements {
      approval.is_allowed(site_schema, replacement.line.text)
    }

    path = target.location.path
    match review.show_entry(site_schema, target.draft, path.display(), target.entry.line) {
      :approved(line) if line.text == target.entry.line => {
        shown.sync_code = max(shown.sync_code, sync_unchanged(path))
      }
      :approved(line) => {
        shown.unfinished.push(path)
        shown.replacements.push(replacement_for(target, line))
      }
      :refused(_) => {
        shown.unfinished.push(path)
        shown.has_problem = true
      }
    }
  }

  shown
}

pub spec fn is_shown_among_several(replacement: Replacement) -> Bool {
  any review.show_entry(current: reviewed) returned :approved(shown) {
    shown == replacement.line and reviewed == replacement.entry.line
  }
}

fn replacement_for(target: Target, line: Approved) -> Replacement {
  location = target.location
  Replacement { path: location.path, real_path: location.real_path, entry: target.entry, line }
}

// Returns the exit code.
fn sync_unchanged(path: Path) -> u8 {
  store.sync_entry(path) catch e { return report.not_synced(path, e) }
  0
}

// Says what became of each entry, and returns the exit code.
fn save(replacements: [Replacement], backups: Path, maker: Maker) -> u8 {
  saved = store.replace_lines(replacements, backups, maker) catch stop {
    return report.stopped(replacements, stop)
  }

  for at, backup in saved { report.replaced(replacements[at].path, backup) }
  0
}
