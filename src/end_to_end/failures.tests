// What's left after a failing disk, a kill or a power cut, and what's said of it.
import server/scenarios { power_loss, read_file, run_command, write_file }
import ../main {
  entry_paths, entry_with, has_lines, is_untouched, new_lines, old_lines, rewrite_a, rewrite_three,
  undo_three, undone_lines, usual_options, with_entries, with_rewritten_entries,
}

test "a failed backup exits with 3" with scenarios {
  with_entries(["verbosity=3"], () => {
    outcome = run_command("rewrite entries/a --schema s --backups s/x", input: "y\n")
    expect outcome.exit_code == 3 and outcome.stderr.contains("since its backup failed")
    expect is_untouched("verbosity=3")
  })
}

test "a backup folder that's a file counts against the first entry, after the review"
    with scenarios {
  lines: List<Text> = ["ro rw read_only", "read_only ro quiet"]
  with_entries(lines, () => {
    write_file("b", "not a folder\n")
    outcome = run_command("rewrite entries/a entries/b {usual_options}", input: "y\n")
    expect outcome.exit_code == 3 and has_lines(lines)
    expect outcome.stdout
      == """
        Entry:    entries/a
        Current:  ro rw read_only
        Proposed: ro rw ro
          note: read_only is renamed to ro

        Entry:    entries/b
        Current:  read_only ro quiet
        Proposed: ro quiet
          note: read_only is dropped, since ro already says the same
        """
        + "\n\nReplace 2 of 2 entries? [y]es, [n]o: "
    expect outcome.stderr.lines() is [first, "bootparams: entries/b wasn't replaced"]
      and first.starts_with("bootparams: entries/a wasn't replaced, since its backup failed: b: ")
  })
}

test "whatever fails, the entry is the old one, or the new one with a whole backup" with scenarios {
  with_entries(["verbosity=3"], () => {
    outcome = simulate(() => run_command(rewrite_a, input: "y\n"))
    if each(false, true) { power_loss() }

    backup = read_file("b/a.1.bak")
    is_replaced = read_file("entries/a") != entry_with("verbosity=3")
    if is_replaced { expect read_file("entries/a") == entry_with("loglevel=3") }
    if is_replaced or backup is not none { expect backup == entry_with("verbosity=3") }
    if outcome.exit_code == 0 { expect is_replaced }
    if outcome.exit_code is 1..=3 { expect not is_replaced }

    // Nothing that was left behind stops the next run, whose entry and backup both last.
    expect run_command(rewrite_a, input: "y\n").exit_code == 0
    expect read_file("entries/a") == entry_with("loglevel=3")
    power_loss()
    expect read_file("entries/a") == entry_with("loglevel=3")
    newest = read_file("b/a.2.bak") else read_file("b/a.1.bak")
    expect newest == entry_with("verbosity=3")
  })
}

test "a run that finds nothing to change makes an earlier run's change last" with scenarios {
  with_entries(["verbosity=3"], () => {
    faults = "error(Disk.sync_yielding, 10, failed(other)), late_power_loss(after_failed_sync, 1)"
    expect simulate(replay: faults, () => run_command(rewrite_a, input: "y\n")).exit_code == 4
    expect run_command(rewrite_a).exit_code == 0
    power_loss()
    expect read_file("entries/a") == entry_with("loglevel=3")
  })
}

test "an entry that needs no change, but can't be synced, exits with 4" with scenarios {
  with_entries(["ro"], () => {
    syncs = each(0..4)
    scenarios.main_host().edit_disk(disk => { disk.syncs_before_failure = syncs })
    outcome = run_command(rewrite_a)
    expect outcome.exit_code == 4 and outcome.stderr.contains("may not be safely on the disk")
  })
}

fn is_replaced_at(at: Size) -> Bool { read_file(entry_paths[at]) != entry_with(old_lines[at]) }

test "whatever fails, every backup comes first, and a second run finishes" with scenarios {
  with_entries(old_lines, () => {
    outcome = simulate(() => run_command(rewrite_three, input: "y\n"))
    if each(false, true) { power_loss() }

    for at, path in entry_paths {
      if is_replaced_at(at) { expect read_file(path) == entry_with(new_lines[at]) }
    }

    if is_replaced_at(2) { expect is_replaced_at(0) }
    if is_replaced_at(0) {
      expect read_file("b/a.1.bak") == entry_with(old_lines[0])
      expect read_file("b/c.1.bak") == entry_with(old_lines[2])
    }

    if outcome.exit_code == 0 { expect has_lines(new_lines) }
    if outcome.exit_code is 1..=3 { expect has_lines(old_lines) }

    expect run_command(rewrite_three, input: "y\n").exit_code == 0
    power_loss()
    expect has_lines(new_lines) and read_file("b/b.1.bak") is none
    expect (read_file("b/a.2.bak") else read_file("b/a.1.bak")) == entry_with(old_lines[0])
    expect (read_file("b/c.2.bak") else read_file("b/c.1.bak")) == entry_with(old_lines[2])
  })
}

test "the exit code and standard error say what became of each entry" with scenarios {
  // The disk has room for only the first few of these files. They're two backups and an entry.
  sizes = [old_lines[0], old_lines[2], new_lines[0]].map(line => entry_with(line).size)
  unsaved = "wasn't replaced"
  full = "the disk is full"
  (saves, exit_code, of_a, of_c) = each(
    (0, 3, "{unsaved}, since its backup failed: b/a.1.bak: {full}", "{unsaved}"),
    (1, 3, "{unsaved}", "{unsaved}, since its backup failed: b/c.1.bak: {full}"),
    (2, 3, "{unsaved}: entries/a: {full}", "{unsaved}"),
    (3, 4, "is replaced, and its backup is b/a.1.bak", "{unsaved}: entries/c: {full}"),
  )

  with_entries(old_lines, () => {
    scenarios.main_host().edit_disk(disk => { disk.free_bytes = sizes[..saves].sum() })
    outcome = run_command(rewrite_three, input: "y\n")
    expect outcome.exit_code == exit_code
    expect outcome.stderr == "bootparams: entries/a {of_a}\nbootparams: entries/c {of_c}\n"
    expect is_replaced_at(0) == (exit_code == 4) and not is_replaced_at(2)
  })
}

test "a second run syncs the entry that the first left in doubt, and replaces the rest"
    with scenarios {
  syncs = each(0..=21)
  with_entries(old_lines, () => {
    scenarios.main_host().edit_disk(disk => { disk.syncs_before_failure = syncs })
    outcome = run_command(rewrite_three, input: "y\n")
    is_in_doubt = outcome.stderr.contains("may or may not be replaced")
    if syncs == 21 {
      expect outcome.exit_code == 0  // So no sync was left out.
    } else {
      expect outcome.exit_code == if is_in_doubt or is_replaced_at(0) { 4 } else { 3 }
    }

    scenarios.main_host().edit_disk(disk => { disk.syncs_before_failure = none })
    expect run_command(rewrite_three, input: "y\n").exit_code == 0
    power_loss()
    expect has_lines(new_lines)
  })
}

test "an entry among several that can't be synced is never called safe" with scenarios {
  lines = each(old_lines, new_lines)
  with_entries(lines, () => {
    scenarios.main_host().edit_disk(disk => { disk.failing_syncs = 1 })
    outcome = run_command(rewrite_three, input: "y\n")
    expect outcome.exit_code == 4 and outcome.stderr.contains("may not be safely on the disk")
    expect has_lines(new_lines)
  })
}

test "whatever fails in an undo, every backup comes first, and a second run finishes"
    with scenarios {
  with_rewritten_entries(() => {
    outcome = simulate(() => run_command(undo_three, input: "y\n"))
    if each(false, true) { power_loss() }

    for at, path in entry_paths {
      if read_file(path) == entry_with(new_lines[at]) { continue }
      expect has_lines(undone_lines[..=at])
      expect read_file("b/a.1.undo.bak") == entry_with(new_lines[0])
      expect read_file("b/c.1.undo.bak") == entry_with(new_lines[2])
    }

    if outcome.exit_code == 0 { expect has_lines(undone_lines) }
    if outcome.exit_code is 1..=3 { expect has_lines(new_lines) }

    expect run_command(undo_three, input: "y\n").exit_code == 0
    power_loss()
    expect has_lines(undone_lines)
  })
}
