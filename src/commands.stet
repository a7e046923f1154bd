// The three commands. Each returns its exit code, and fails if an input can't be used.
import io
import ./amendments
import ./approval
import ./loading { BadInput, load_entry, load_schema }
import ./report
import ./review { Draft }
import ./session
import ./store

pub fn check(schema_path: Path, entry_paths: [Path]) -> u8 {
  claim never uses files except [files.read]

  // The code is 0 just if every entry was read, and has a line that could be written.
  claim if succeeds {
    last load_schema(schema_path) returned site_schema
      and (result == 0)
        == (load_entry never failed
          and every load_entry returned found { approval.is_allowed(site_schema, found.line) })
  }

  claim if succeeds {
    every path in entry_paths { load_entry(path) called }
  }

  site_schema = load_schema(schema_path)
  var exit_code: u8 = 0
  for path in entry_paths {
    found = load_entry(path) catch failure {
      exit_code = match failure {
        BadInput(e) => report.unusable(e.message)
        io.Error(e) => report.unusable(e.unquoted())
      }

      continue
    }

    problems = approval.judge(site_schema, found.line).problems()
    for problem in problems { review.say("{path}: {problem.message()}") }
    if not problems.is_empty() { exit_code = max(exit_code, 1) }
  }

  exit_code
}

pub fn rewrite(
  schema_path: Path,
  entry_paths: [Path],
  backups: Path,
  set: [Text],
  remove: [Text],
) -> u8 {
  // Each review starts from the entry's line and the options.
  claim before review.decide(_, draft, current) { is_amended(current, draft) }
  claim before review.show_entry(_, draft, _, current) { is_amended(current, draft) }

  site_schema = load_schema(schema_path)
  requested = amendments.parse(site_schema, set, remove)
  targets = loading.for_rewrite(site_schema, entry_paths, backups, requested)
  session.review_and_save(site_schema, targets, backups, :rewrite)
}

spec fn is_amended(current: Str, draft: Draft) -> Bool {
  last load_schema returned site_schema
    and last amendments.parse returned requested
    and draft.text == requested.apply(site_schema, current).text
}

pub fn undo(schema_path: Path, entry_paths: [Path], backups: Path) -> u8 {
  // Each review starts from the line in that entry's own last backup.
  claim before session.review_and_save(_, targets, _, _) {
    every target in targets { loading.starts_from_backup(target, backups) }
  }

  // What it saves isn't named as a rewrite's backup.
  claim before store.replace_lines(_, _, maker) { maker is :undo }

  site_schema = load_schema(schema_path)
  targets = loading.for_undo(entry_paths, backups)
  session.review_and_save(site_schema, targets, backups, :undo)
}
