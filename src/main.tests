// Runs the real main on a simulated machine, for the tests in end_to_end/, which has a file for
// each subject.
import file_details
import io
import sim
import server/scenarios {
  CommandResult, check_concurrent, power_loss, read_file, run_command, start_command, write_file,
}

pub const site_schema = """
  root text
  ro flag
  rw flag
  quiet flag
  console text
  tag text
  loglevel int 0..7
  acpi_osi enum Linux "Windows 2020"
  ramdisk_size int
  verbosity alias loglevel
  ramdisk alias ramdisk_size
  read_only alias ro
  -- unchecked
  """

pub const entry_paths: List<Text> = ["entries/a", "entries/b", "entries/c"]

pub fn entry_with(line: Str) -> Text { "title: Linux\ncmdline: {line}\ninitrd: /initrd.img\n" }

// Runs a test's commands on a machine that has the schema s, and an entry for each of these lines.
pub fn with_entries(lines: [Text], scene: fn()) {
  scenarios.run(main, autostart: false, files: [("s", site_schema)], () => {
    for at, line in lines { write_file(entry_paths[at], entry_with(line)) }
    scene()
  })
}

pub const usual_options = "--schema s --backups b"
pub const check_a = "check entries/a --schema s"
pub const rewrite_a = "rewrite entries/a {usual_options}"

pub const rewrite_three =
  "rewrite entries/a entries/b entries/c {usual_options} --remove quiet --set loglevel=7"

pub const undo_a = "undo entries/a {usual_options}"
pub const undo_two = "undo entries/a entries/b {usual_options}"
pub const undo_three = "undo entries/a entries/b entries/c {usual_options}"

// Only the second needs no change.
pub const old_lines: List<Text> = [
  "root=/dev/sda2 ro quiet loglevel=4",
  "loglevel=7 root=/dev/sda2 ro",
  "root=/dev/sda3 ramdisk=1 -- single",
]

pub const new_lines: List<Text> = [
  "root=/dev/sda2 ro loglevel=7",
  "loglevel=7 root=/dev/sda2 ro",
  "root=/dev/sda3 ramdisk_size=1 loglevel=7 -- single",
]

// The second entry's backup has the line that it has today.
pub const undone_lines: List<Text> = [
  "root=/dev/sda2 ro quiet loglevel=4",
  "loglevel=7 root=/dev/sda2 ro",
  "root=/dev/sda3 ramdisk_size=1 -- single",
]

const rewrite_backups: List<Text> = ["b/a.1.bak", "b/b.1.bak", "b/c.1.bak"]

fn old_backup(at: Size) -> Text { "title: Older\ncmdline: {old_lines[at]}\n" }

// Runs a test's commands on a machine whose three entries have been rewritten.
pub fn with_rewritten_entries(scene: fn()) {
  with_entries(new_lines, () => {
    for at, path in rewrite_backups { write_file(path, old_backup(at)) }
    scene()
    for at, path in rewrite_backups { expect read_file(path) == old_backup(at) }
  })
}

pub fn bad_input(message: Str) -> CommandResult {
  CommandResult { exit_code: 2, stderr: "bootparams: {message}\n" }
}

pub fn has_lines(lines: [Text]) -> Bool {
  entry_paths[..lines.size].map(path => read_file(path) else "")
    == lines.map(line => entry_with(line))
}

pub fn is_untouched(line: Str) -> Bool {
  read_file("entries/a") == entry_with(line) and read_file("b/a.1.bak") is none
}

// Makes a symbolic link, in place of any that's there.
pub fn point(link: Path, target: Path) {
  io.remove(link)
  file_details.make_symlink(target, link)
}

// Tries `command` once for each of its file operations, of which it has to have fewer than `limit`.
// It's paused just before that one, and if `is_due` then, `interfere` is called. Returns what
// `command` did, and whether it was interfered with.
pub fn each_interference<Outcome>(
  limit: Int,
  command: concurrent fn() -> Outcome,
  is_due: concurrent fn() -> Bool,
  interfere: concurrent fn(),
) -> (Outcome, Bool) {
  operation = each(1..=limit)
  (outcome, was_due) = sim.pause_at_file_operation(operation, 1m, command, _ => {
    is_due_now = is_due()
    if is_due_now { interfere() }
    is_due_now
  })

  if operation == limit { expect was_due is none }  // So no operation was left out.
  (outcome, was_due == true)
}

test "a failed backup exits with 3" with scenarios {
  with_entries(["verbosity=3"], () => {
    outcome = run_command("rewrite entries/a --schema s --backups s/x", input: "y\n")
    expect outcome.exit_code == 3 and outcome.stderr.contains("since its backup failed")
    expect is_untouched("verbosity=3")
  })
}

test "whatever fails, the entry is the old one, or the new one with a whole backup" with scenarios {
  with_entries(["verbosity=3"], () => {
    outcome = simulate(() => run_command(rewrite_a, input: "y\n"))
    if each(false, true) { power_loss() }

    backup = read_file("b/a.1.bak")
    is_replaced = read_file("entries/a") != entry_with("verbosity=3")
    if is_replaced { expect read_file("entries/a") == entry_with("loglevel=3") }
    if is_replaced or backup is not none { expect backup == entry_with("verbosity=3") }
    if outcome.exit_code == 0 { expect is_replaced }
    if outcome.exit_code is 1..=3 { expect not is_replaced }

    // Nothing that was left behind stops the next run, whose entry and backup both last.
    expect run_command(rewrite_a, input: "y\n").exit_code == 0
    expect read_file("entries/a") == entry_with("loglevel=3")
    power_loss()
    expect read_file("entries/a") == entry_with("loglevel=3")
    newest = read_file("b/a.2.bak") else read_file("b/a.1.bak")
    expect newest == entry_with("verbosity=3")
  })
}

test "a run that finds nothing to change makes an earlier run's change last" with scenarios {
  with_entries(["verbosity=3"], () => {
    faults = "error(Disk.sync_yielding, 10, failed(other)), late_power_loss(after_failed_sync, 1)"
    expect simulate(replay: faults, () => run_command(rewrite_a, input: "y\n")).exit_code == 4
    expect run_command(rewrite_a).exit_code == 0
    power_loss()
    expect read_file("entries/a") == entry_with("loglevel=3")
  })
}

test "an entry that needs no change, but can't be synced, exits with 4" with scenarios {
  with_entries(["ro"], () => {
    syncs = each(0..4)
    scenarios.main_host().edit_disk(disk => { disk.syncs_before_failure = syncs })
    outcome = run_command(rewrite_a)
    expect outcome.exit_code == 4 and outcome.stderr.contains("may not be safely on the disk")
  })
}

test "two commands at once act as if one ran after the other" with scenarios {
  same_name = "rewrite other/a {usual_options}"
  second = each(rewrite_a, same_name, check_a)
  with_entries(["verbosity=3"], () => {
    write_file("other/a", entry_with("verbosity=4"))
    check_concurrent(
      rewrite_a,
      second,
      busy: ["changed during the review"],
      first_input: "y\n",
      second_input: "y\n",
    )
  })
}

test "a change that's made during the review isn't overwritten" with scenarios {
  with_entries(["verbosity=3"], () => {
    process = start_command(rewrite_a)
    scenarios.wait_for(1m, () => process.stdout().contains("Replace the entry?"))
    write_file("entries/a", entry_with("ro"))
    process.type_text("y\n")
    expect process.wait_for_exit(1m) == 3
    expect is_untouched("ro")
  })
}

test "a change that's made during the backup isn't overwritten" with scenarios {
  with_entries(["verbosity=3"], () => {
    (outcome, is_changed) = each_interference(
      limit: 90,
      command: () => run_command(rewrite_a, input: "y\n"),
      is_due: () => read_file("b/a.1.bak") is none,
      interfere: () => write_file("entries/a", entry_with("ro")),
    )

    if is_changed {
      expect read_file("entries/a") == entry_with("ro")
      expect outcome.exit_code == if outcome.stdout.contains("needs no change") { 0 } else { 3 }
    }
  })
}

fn is_replaced_at(at: Size) -> Bool { read_file(entry_paths[at]) != entry_with(old_lines[at]) }

test "whatever fails, every backup comes first, and a second run finishes" with scenarios {
  with_entries(old_lines, () => {
    outcome = simulate(() => run_command(rewrite_three, input: "y\n"))
    if each(false, true) { power_loss() }

    for at, path in entry_paths {
      if is_replaced_at(at) { expect read_file(path) == entry_with(new_lines[at]) }
    }

    if is_replaced_at(2) { expect is_replaced_at(0) }
    if is_replaced_at(0) {
      expect read_file("b/a.1.bak") == entry_with(old_lines[0])
      expect read_file("b/c.1.bak") == entry_with(old_lines[2])
    }

    if outcome.exit_code == 0 { expect has_lines(new_lines) }
    if outcome.exit_code is 1..=3 { expect has_lines(old_lines) }

    expect run_command(rewrite_three, input: "y\n").exit_code == 0
    power_loss()
    expect has_lines(new_lines) and read_file("b/b.1.bak") is none
    expect (read_file("b/a.2.bak") else read_file("b/a.1.bak")) == entry_with(old_lines[0])
    expect (read_file("b/c.2.bak") else read_file("b/c.1.bak")) == entry_with(old_lines[2])
  })
}

test "the exit code and standard error say what became of each entry" with scenarios {
  // The disk has room for only the first few of these files. They're two backups and an entry.
  sizes = [old_lines[0], old_lines[2], new_lines[0]].map(line => entry_with(line).size)
  unsaved = "wasn't replaced"
  full = "the disk is full"
  (saves, exit_code, of_a, of_c) = each(
    (0, 3, "{unsaved}, since its backup failed: b/a.1.bak: {full}", "{unsaved}"),
    (1, 3, "{unsaved}", "{unsaved}, since its backup failed: b/c.1.bak: {full}"),
    (2, 3, "{unsaved}: entries/a: {full}", "{unsaved}"),
    (3, 4, "is replaced, and its backup is b/a.1.bak", "{unsaved}: entries/c: {full}"),
  )

  with_entries(old_lines, () => {
    scenarios.main_host().edit_disk(disk => { disk.free_bytes = sizes[..saves].sum() })
    outcome = run_command(rewrite_three, input: "y\n")
    expect outcome.exit_code == exit_code
    expect outcome.stderr == "bootparams: entries/a {of_a}\nbootparams: entries/c {of_c}\n"
    expect is_replaced_at(0) == (exit_code == 4) and not is_replaced_at(2)
  })
}

test "a second run syncs the entry that the first left in doubt, and replaces the rest"
    with scenarios {
  syncs = each(0..=21)
  with_entries(old_lines, () => {
    scenarios.main_host().edit_disk(disk => { disk.syncs_before_failure = syncs })
    outcome = run_command(rewrite_three, input: "y\n")
    is_in_doubt = outcome.stderr.contains("may or may not be replaced")
    if syncs == 21 {
      expect outcome.exit_code == 0  // So no sync was left out.
    } else {
      expect outcome.exit_code == if is_in_doubt or is_replaced_at(0) { 4 } else { 3 }
    }

    scenarios.main_host().edit_disk(disk => { disk.syncs_before_failure = none })
    expect run_command(rewrite_three, input: "y\n").exit_code == 0
    power_loss()
    expect has_lines(new_lines)
  })
}

test "an entry among several that can't be synced is never called safe" with scenarios {
  lines = each(old_lines, new_lines)
  with_entries(lines, () => {
    scenarios.main_host().edit_disk(disk => { disk.failing_syncs = 1 })
    outcome = run_command(rewrite_three, input: "y\n")
    expect outcome.exit_code == 4 and outcome.stderr.contains("may not be safely on the disk")
    expect has_lines(new_lines)
  })
}

test "a change during the review stops them all, if it's to an entry that would be replaced"
    with scenarios {
  changed = each(0..3)
  with_entries(old_lines, () => {
    process = start_command(rewrite_three)
    scenarios.wait_for(1m, () => process.stdout().contains("Replace 2 of 3 entries?"))
    write_file(entry_paths[changed], entry_with("rw"))
    process.type_text("y\n")
    expect process.wait_for_exit(1m) == if changed == 1 { 0 } else { 3 }

    var expected = if changed == 1 { new_lines } else { old_lines }
    expected[changed] = "rw"
    expect has_lines(expected)
  })
}

test "a change to the last entry during the backups stops them all" with scenarios {
  with_entries(old_lines, () => {
    (outcome, is_changed) = each_interference(
      limit: 160,
      command: () => run_command(rewrite_three, input: "y\n"),
      is_due: () => read_file("b/a.1.bak") is not none and read_file("b/c.1.bak") is none,
      interfere: () => write_file("entries/c", entry_with("rw")),
    )

    if is_changed {
      expect outcome.exit_code == 3 and has_lines([old_lines[0], old_lines[1], "rw"])
    }
  })
}

test "two commands on several entries act as if one ran after the other" with scenarios {
  with_entries(old_lines, () => {
    check_concurrent(
      rewrite_three,
      "rewrite entries/c entries/a {usual_options} --set rw",
      busy: ["changed during the review"],
      first_input: "y\n",
      second_input: "y\n",
    )
  })
}

test "whatever fails in an undo, every backup comes first, and a second run finishes"
    with scenarios {
  with_rewritten_entries(() => {
    outcome = simulate(() => run_command(undo_three, input: "y\n"))
    if each(false, true) { power_loss() }

    for at, path in entry_paths {
      if read_file(path) == entry_with(new_lines[at]) { continue }
      expect has_lines(undone_lines[..=at])
      expect read_file("b/a.1.undo.bak") == entry_with(new_lines[0])
      expect read_file("b/c.1.undo.bak") == entry_with(new_lines[2])
    }

    if outcome.exit_code == 0 { expect has_lines(undone_lines) }
    if outcome.exit_code is 1..=3 { expect has_lines(new_lines) }

    expect run_command(undo_three, input: "y\n").exit_code == 0
    power_loss()
    expect has_lines(undone_lines)
  })
}

test "a change during an undo's review isn't overwritten" with scenarios {
  with_rewritten_entries(() => {
    process = start_command(undo_a)
    scenarios.wait_for(1m, () => process.stdout().contains("Replace the entry?"))
    expect run_command("{rewrite_a} --set rw", input: "y\n").exit_code == 0
    process.type_text("y\n")
    expect process.wait_for_exit(1m) == 3
    expect has_lines(["{new_lines[0]} rw"])
  })
}

test "an undo and another command at once act as if one ran after the other" with scenarios {
  (first, second) =
    each((undo_a, "{rewrite_a} --set rw"), ("{rewrite_a} --set rw", undo_a), (undo_a, undo_a))

  with_rewritten_entries(() => {
    check_concurrent(
      first,
      second,
      busy: ["changed during the review"],
      first_input: "y\n",
      second_input: "y\n",
    )
  })
}

test "a backup folder that's a file counts against the first entry, after the review"
    with scenarios {
  lines: List<Text> = ["ro rw read_only", "read_only ro quiet"]
  with_entries(lines, () => {
    write_file("b", "not a folder\n")
    outcome = run_command("rewrite entries/a entries/b {usual_options}", input: "y\n")
    expect outcome.exit_code == 3 and has_lines(lines)
    expect outcome.stdout
      == """
        Entry:    entries/a
        Current:  ro rw read_only
        Proposed: ro rw ro
          note: read_only is renamed to ro

        Entry:    entries/b
        Current:  read_only ro quiet
        Proposed: ro quiet
          note: read_only is dropped, since ro already says the same
        """
        + "\n\nReplace 2 of 2 entries? [y]es, [n]o: "
    expect outcome.stderr.lines() is [first, "bootparams: entries/b wasn't replaced"]
      and first.starts_with("bootparams: entries/a wasn't replaced, since its backup failed: b: ")
  })
}
