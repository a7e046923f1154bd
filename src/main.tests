// Runs the real main on a simulated machine, for the tests in end_to_end/, which has a file for
// each subject.
import file_details
import io
import sim
import server/scenarios { CommandResult, read_file, write_file }

pub const site_schema = """
  root text
  ro flag
  rw flag
  quiet flag
  console text
  tag text
  loglevel int 0..7
  acpi_osi enum Linux "Windows 2020"
  ramdisk_size int
  verbosity alias loglevel
  ramdisk alias ramdisk_size
  read_only alias ro
  -- unchecked
  """

pub const entry_paths: List<Text> = ["entries/a", "entries/b", "entries/c"]

pub fn entry_with(line: Str) -> Text { "title: Linux\ncmdline: {line}\ninitrd: /initrd.img\n" }

// Runs a test's commands on a machine that has the schema s, and an entry for each of these lines.
pub fn with_entries(lines: [Text], scene: fn()) {
  scenarios.run(main, autostart: false, files: [("s", site_schema)], () => {
    for at, line in lines { write_file(entry_paths[at], entry_with(line)) }
    scene()
  })
}

pub const usual_options = "--schema s --backups b"
pub const check_a = "check entries/a --schema s"
pub const rewrite_a = "rewrite entries/a {usual_options}"

pub const rewrite_three =
  "rewrite entries/a entries/b entries/c {usual_options} --remove quiet --set loglevel=7"

pub const undo_a = "undo entries/a {usual_options}"
pub const undo_two = "undo entries/a entries/b {usual_options}"
pub const undo_three = "undo entries/a entries/b entries/c {usual_options}"

// Only the second needs no change.
pub const old_lines: List<Text> = [
  "root=/dev/sda2 ro quiet loglevel=4",
  "loglevel=7 root=/dev/sda2 ro",
  "root=/dev/sda3 ramdisk=1 -- single",
]

pub const new_lines: List<Text> = [
  "root=/dev/sda2 ro loglevel=7",
  "loglevel=7 root=/dev/sda2 ro",
  "root=/dev/sda3 ramdisk_size=1 loglevel=7 -- single",
]

// The second entry's backup has the line that it has today.
pub const undone_lines: List<Text> = [
  "root=/dev/sda2 ro quiet loglevel=4",
  "loglevel=7 root=/dev/sda2 ro",
  "root=/dev/sda3 ramdisk_size=1 -- single",
]

const rewrite_backups: List<Text> = ["b/a.1.bak", "b/b.1.bak", "b/c.1.bak"]

fn old_backup(at: Size) -> Text { "title: Older\ncmdline: {old_lines[at]}\n" }

// Runs a test's commands on a machine whose three entries have been rewritten.
pub fn with_rewritten_entries(scene: fn()) {
  with_entries(new_lines, () => {
    for at, path in rewrite_backups { write_file(path, old_backup(at)) }
    scene()
    for at, path in rewrite_backups { expect read_file(path) == old_backup(at) }
  })
}

pub fn bad_input(message: Str) -> CommandResult {
  CommandResult { exit_code: 2, stderr: "bootparams: {message}\n" }
}

pub fn has_lines(lines: [Text]) -> Bool {
  entry_paths[..lines.size].map(path => read_file(path) else "")
    == lines.map(line => entry_with(line))
}

pub fn is_untouched(line: Str) -> Bool {
  read_file("entries/a") == entry_with(line) and read_file("b/a.1.bak") is none
}

// Makes a symbolic link, in place of any that's there.
pub fn point(link: Path, target: Path) {
  io.remove(link)
  file_details.make_symlink(target, link)
}

// Tries `command` once for each of its file operations, of which it has to have fewer than `limit`.
// It's paused just before that one, and if `is_due` then, `interfere` is called. Returns what
// `command` did, and whether it was interfered with.
pub fn each_interference<Outcome>(
  limit: Int,
  command: concurrent fn() -> Outcome,
  is_due: concurrent fn() -> Bool,
  interfere: concurrent fn(),
) -> (Outcome, Bool) {
  operation = each(1..=limit)
  (outcome, was_due) = sim.pause_at_file_operation(operation, 1m, command, _ => {
    is_due_now = is_due()
    if is_due_now { interfere() }
    is_due_now
  })

  if operation == limit { expect was_due is none }  // So no operation was left out.
  (outcome, was_due == true)
}
