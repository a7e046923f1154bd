// A rewrite of several entries.
import server/scenarios { CommandResult, read_file, run_command, write_file }
import ../main {
  entry_paths, entry_with, has_lines, new_lines, old_lines, rewrite_three, site_schema,
  usual_options, with_entries,
}

fn has_no_backups() -> Bool {
  ["a", "b", "c"].all(name => read_file("b/{name}.1.bak") is none)
}

test "several entries are replaced after one question, and a second run changes nothing"
    with scenarios {
  with_entries(old_lines, () => {
    expect run_command(rewrite_three, input: "y\n") == CommandResult {
      stdout: """
        Entry:    entries/a
        Current:  root=/dev/sda2 ro quiet loglevel=4
        Proposed: root=/dev/sda2 ro loglevel=7
          note: quiet is removed
          note: loglevel=4 is removed
          note: loglevel=7 is added

        Entry:    entries/b
        Current:  loglevel=7 root=/dev/sda2 ro
        Proposed: loglevel=7 root=/dev/sda2 ro

        Entry:    entries/c
        Current:  root=/dev/sda3 ramdisk=1 -- single
        Proposed: root=/dev/sda3 ramdisk_size=1 loglevel=7 -- single
          note: loglevel=7 is added
          note: ramdisk is renamed to ramdisk_size
        """
        + "\n\nReplace 2 of 3 entries? [y]es, [n]o: ",
      stderr: "bootparams: entries/a is replaced, and its backup is b/a.1.bak\n"
        + "bootparams: entries/c is replaced, and its backup is b/c.1.bak\n",
    }

    expect has_lines(new_lines) and read_file("b/b.1.bak") is none
    expect read_file("b/a.1.bak") == entry_with(old_lines[0])
    expect read_file("b/c.1.bak") == entry_with(old_lines[2])

    shown = List.filled_by(
      3,
      at => "Entry:    {entry_paths[at]}\nCurrent:  {new_lines[at]}\nProposed: {new_lines[at]}\n\n",
    )

    expect run_command(rewrite_three)
      == CommandResult { stdout: shown.join("") + "No entry needs a change.\n" }
    expect has_lines(new_lines) and read_file("b/a.2.bak") is none
  })
}

test "no entry is replaced while any has a problem" with scenarios {
  lines: List<Text> = ["ramdisk=1", "", "root=/dev/sda2 read_only rw"]
  with_entries(lines, () => {
    write_file("s", "{site_schema}\nmax_bytes=30\n")
    command = "rewrite entries/a entries/c {usual_options} --set loglevel=7"
    expect run_command(command, input: "y\n") == CommandResult {
      exit_code: 1,
      stdout: """
        Entry:    entries/a
        Current:  ramdisk=1
        Proposed: ramdisk_size=1 loglevel=7
          note: loglevel=7 is added
          note: ramdisk is renamed to ramdisk_size

        Entry:    entries/c
        Current:  root=/dev/sda2 read_only rw
        Proposed: root=/dev/sda2 ro rw loglevel=7
          note: loglevel=7 is added
          note: read_only is renamed to ro
          problem: the line has 31 bytes, and the limit is 30

        No entry is replaced while any has a problem.

        """,
      stderr: "bootparams: entries/a wasn't replaced\nbootparams: entries/c wasn't replaced\n",
    }

    expect has_lines(lines) and has_no_backups()
  })
}

test "several entries aren't replaced without a yes, and can't be edited" with scenarios {
  with_entries(old_lines, () => {
    outcome = run_command(rewrite_three, input: each("n\ny\n", "", "e\ny\n"))
    expect outcome.exit_code == 1 and outcome.stdout.count("[n]o: ") == 1
    expect outcome.stderr
      == "bootparams: entries/a wasn't replaced\nbootparams: entries/c wasn't replaced\n"
    expect has_lines(old_lines) and has_no_backups()
  })
}
