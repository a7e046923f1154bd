// Which line `undo` brings back, and what it leaves alone.
import server/scenarios { CommandResult, read_file, run_command, write_file }
import ../main {
  entry_with, has_lines, new_lines, rewrite_a, site_schema, undo_a, undo_three, undo_two,
  undone_lines, usual_options, with_entries, with_rewritten_entries,
}

test "undo brings back just the line, from the entry's highest-numbered backup" with scenarios {
  line = `root=/dev/sda2  ro quiet acpi_osi="Windows 2020" -- single`
  today = "title: Linux\ninitrd: /initrd-2\ncmdline: root=/dev/sda2 ro loglevel=7\n"
  backups: List<(Text, Text)> = [
    ("b/a.2.bak", "title: Linux\ncmdline: root=/dev/sda1 rw\n"),
    ("b/a.10.bak", "title: Linux\ninitrd: /initrd-1\ncmdline: {line}\n"),
    ("b/a.1.50.bak", "title: Linux\ncmdline: root=/dev/sdb1\n"),
    ("b/ab.70.bak", "title: Linux\ncmdline: root=/dev/sdc1\n"),
  ]

  with_entries([], () => {
    write_file("entries/a", today)
    for (path, contents) in backups { write_file(path, contents) }
    expect run_command(undo_a, input: "y\n") == CommandResult {
      stdout: "Current:  root=/dev/sda2 ro loglevel=7\n"
        + "Proposed: {line}\n"
        + "  note: the line is taken from b/a.10.bak\n"
        + "Replace the entry? [y]es, [e]dit, [n]o: ",
      stderr: "bootparams: entries/a is replaced, and its backup is b/a.1.undo.bak\n",
    }

    expect read_file("entries/a") == "title: Linux\ninitrd: /initrd-2\ncmdline: {line}\n"
    expect read_file("b/a.1.undo.bak") == today
    for (path, contents) in backups { expect read_file(path) == contents }
    expect run_command(rewrite_a, input: "n\n") == CommandResult {
      stdout: "Current:  {line}\nProposed: {line}\nThe entry needs no change. [e]dit, [n]o: ",
    }
  })
}

test "a rewrite of several entries is undone after one question" with scenarios {
  with_entries(["root=/dev/sda2 ro quiet loglevel=4", "root=/dev/sda3 ramdisk=1 quiet"], () => {
    command = "rewrite entries/a entries/b {usual_options} --remove quiet --set loglevel=7"
    rewritten = run_command(command, input: "y\n")
    expect rewritten.exit_code == 0 and rewritten.stderr.contains("b/b.1.bak")
    expect rewritten.stdout
      == """
        Entry:    entries/a
        Current:  root=/dev/sda2 ro quiet loglevel=4
        Proposed: root=/dev/sda2 ro loglevel=7
          note: quiet is removed
          note: loglevel=4 is removed
          note: loglevel=7 is added

        Entry:    entries/b
        Current:  root=/dev/sda3 ramdisk=1 quiet
        Proposed: root=/dev/sda3 ramdisk_size=1 loglevel=7
          note: quiet is removed
          note: loglevel=7 is added
          note: ramdisk is renamed to ramdisk_size
        """
        + "\n\nReplace 2 of 2 entries? [y]es, [n]o: "

    expect run_command(undo_two, input: "y\n") == CommandResult {
      stdout: """
        Entry:    entries/a
        Current:  root=/dev/sda2 ro loglevel=7
        Proposed: root=/dev/sda2 ro quiet loglevel=4
          note: the line is taken from b/a.1.bak

        Entry:    entries/b
        Current:  root=/dev/sda3 ramdisk_size=1 loglevel=7
        Proposed: root=/dev/sda3 ramdisk_size=1 quiet
          note: the line is taken from b/b.1.bak
          note: ramdisk is renamed to ramdisk_size
        """
        + "\n\nReplace 2 of 2 entries? [y]es, [n]o: ",
      stderr: "bootparams: entries/a is replaced, and its backup is b/a.1.undo.bak\n"
        + "bootparams: entries/b is replaced, and its backup is b/b.1.undo.bak\n",
    }

    expect has_lines(["root=/dev/sda2 ro quiet loglevel=4", "root=/dev/sda3 ramdisk_size=1 quiet"])
  })
}

test "an entry that has its backup's line, once that's renamed, needs no change" with scenarios {
  with_entries(["ro ramdisk_size=1"], () => {
    write_file("b/a.1.bak", entry_with("read_only ramdisk_size=1"))
    expect run_command(undo_a, input: "n\n") == CommandResult {
      stdout: "Current:  ro ramdisk_size=1\n"
        + "Proposed: ro ramdisk_size=1\n"
        + "  note: the line is taken from b/a.1.bak\n"
        + "  note: read_only is renamed to ro\n"
        + "The entry needs no change. [e]dit, [n]o: ",
    }

    expect read_file("b/a.1.undo.bak") is none
  })
}

test "a backup's line is judged by today's schema" with scenarios {
  (line, problem) = each(
    (
      "ro loglevel=9",
      "loglevel=9 isn't allowed: loglevel takes an integer from 0 to 7, with no leading zero",
    ),
    (`root="a`, "a quote is never closed"),
  )

  with_entries(["ro loglevel=7"], () => {
    write_file("b/a.1.bak", entry_with(line))
    expect run_command(undo_a, input: "y\n") == CommandResult {
      exit_code: 1,
      stdout: "Current:  ro loglevel=7\n"
        + "Proposed: {line}\n"
        + "  note: the line is taken from b/a.1.bak\n"
        + "  problem: {problem}\n"
        + "This line can't be written. [e]dit, [n]o: that answer wasn't offered, so it counts as no\n",
      stderr: "bootparams: entries/a wasn't replaced\n",
    }

    expect has_lines(["ro loglevel=7"])
  })
}

test "undo mends a line that can't be parsed, and keeps today's blanks and CR LF" with scenarios {
  with_entries([], () => {
    write_file("entries/a", "title: New\r\ncmdline:\troot=\"a\r\ninitrd: /2")
    write_file("b/a.1.bak", "cmdline:   ro \n")
    expect run_command(undo_a, input: "y\n").exit_code == 0
    expect read_file("entries/a") == "title: New\r\ncmdline:\tro \r\ninitrd: /2"
  })
}

test "a second undo changes nothing, and a later rewrite can be undone in turn" with scenarios {
  with_rewritten_entries(() => {
    expect run_command(undo_three, input: "y\n").stdout.contains("Replace 2 of 3 entries?")
    again = run_command(undo_three, input: "y\n")
    expect again.exit_code == 0 and again.stdout.ends_with("No entry needs a change.\n")
    expect has_lines(undone_lines) and read_file("b/a.2.undo.bak") is none

    expect run_command("{rewrite_a} --set rw", input: "y\n").stderr.contains("b/a.2.bak")
    expect run_command(undo_a, input: "y\n").stdout.contains("taken from b/a.2.bak\n")
    expect has_lines(undone_lines)
    expect read_file("b/a.1.undo.bak") == entry_with(new_lines[0])
    expect read_file("b/a.2.undo.bak") == entry_with("{undone_lines[0]} rw")
  })
}

test "nothing is undone without a yes, or while any line has a problem" with scenarios {
  (limit, input) = each((2047, "n\n"), (2047, ""), (35, "y\n"))
  with_rewritten_entries(() => {
    write_file("s", "{site_schema}\nmax_bytes={limit}")
    outcome = run_command(undo_three, input: input)
    expect outcome.exit_code == 1
      and outcome.stderr
        == "bootparams: entries/a wasn't replaced\nbootparams: entries/c wasn't replaced\n"
    expect has_lines(new_lines) and read_file("b/a.1.undo.bak") is none
  })
}
