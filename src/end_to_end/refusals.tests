// Input that can't be used, and which fault is named if there are several.
import server/scenarios { read_file, run_command, write_file }
import ../main {
  bad_input, check_a, entry_with, has_lines, old_lines, rewrite_a, rewrite_three, undo_a, undo_two,
  usual_options, with_entries,
}

test "a command needs an entry" with scenarios {
  with_entries([], () => {
    command = each("check", "rewrite --backups b", "undo --backups b")
    expect run_command("{command} --schema s").exit_code == 2
  })
}

test "input that can't be used exits with 2" with scenarios {
  with_entries(["ro"], () => {
    expect run_command("check entries/a").exit_code == 2
    expect run_command("check x --schema s") == bad_input("x: no such file or folder")
    write_file("entries/a", "title: Linux\n")
    expect run_command(check_a) == bad_input("entries/a: it has no cmdline: line")
    write_file("s", "ro flag\nro text\n")
    expect run_command(check_a) == bad_input("s:2: ro is declared twice")
    write_file("s", "max_bytes=1023\nro flag\nmax_bytes=1023\n")
    expect run_command(check_a) == bad_input("s:3: max_bytes is given twice")
  })
}

test "a cmdline: that's indented isn't the entry's command line" with scenarios {
  notes = "title: Linux\nnotes:\n  cmdline: was ro until May\ncmdline : rw\n\tcmdline: rw\n"
  with_entries([], () => {
    write_file("entries/a", "title: Linux\nrescue:\n  cmdline: ro quiet\n")
    expect run_command("{rewrite_a} --remove quiet", input: "y\n")
      == bad_input("entries/a: it has no cmdline: line")

    write_file("entries/a", "{notes}cmdline: root=/dev/sda2 ro quiet\n")
    expect run_command("{rewrite_a} --remove quiet", input: "y\n").exit_code == 0
    expect read_file("entries/a") == "{notes}cmdline: root=/dev/sda2 ro\n"
    expect run_command(undo_a, input: "y\n").exit_code == 0
    expect read_file("entries/a") == "{notes}cmdline: root=/dev/sda2 ro quiet\n"
  })
}

test "nothing is shown if any entry can't be used" with scenarios {
  with_entries(old_lines[..2], () => {
    expect run_command(rewrite_three, input: "y\n")
      == bad_input("entries/c: no such file or folder")
    write_file("entries/c", "title: Empty\n")
    expect run_command(rewrite_three, input: "y\n")
      == bad_input("entries/c: it has no cmdline: line")
  })
}

test "a line that can't be parsed is a problem, but with an option it can't be used"
    with scenarios {
  with_entries(["read_only", `root="a`], () => {
    command = "rewrite entries/a entries/b {usual_options}"
    outcome = run_command(command, input: "y\n")
    expect outcome.exit_code == 1 and outcome.stdout.contains("problem: a quote is never closed\n")
    expect run_command("{command} {each("--set ro", "--remove ro")}", input: "y\n")
      == bad_input("entries/b: a quote is never closed")
  })
}

test "two entries can't have the same file name" with scenarios {
  with_entries([], () => {
    write_file("one/linux", entry_with("ro"))
    write_file("two/linux", entry_with("rw"))
    second = each("two/linux", "one/linux")
    expect run_command("rewrite one/linux {second} {usual_options} --set quiet", input: "y\n")
      == bad_input(
        "one/linux and {second} have the same file name, so their backups couldn't be told apart"
      )
  })
}

test "undo has no --set or --remove" with scenarios {
  with_entries(["ro"], () => {
    write_file("b/a.1.bak", entry_with("quiet"))
    outcome = run_command("{undo_a} {each("--set", "--remove")} rw", input: "y\n")
    expect outcome.exit_code == 2 and outcome.stdout == "" and has_lines(["ro"])
  })
}

test "nothing is undone if any entry has no backup that rewrite made" with scenarios {
  with_entries(["ro", "rw"], () => {
    expect run_command(each(undo_a, undo_two), input: "y\n")
      == bad_input("entries/a has no backup to go back to: b: no such file or folder")

    write_file("b/a.1.bak", entry_with("ro quiet"))
    write_file(each("b/b.1.undo.bak", "b/b.1.1.bak", "b/b.01.bak"), entry_with("rw quiet"))
    expect run_command(undo_two, input: "y\n")
      == bad_input("entries/b has no backup that rewrite made in b")
    expect has_lines(["ro", "rw"])
  })
}

test "an older backup is never taken for one that can't be used" with scenarios {
  (path, contents, reason) = each(
    ("b/a.2.bak", "title: Linux\n", "it has no cmdline: line"),
    ("b/a.2.bak", "rescue:\n  cmdline: ro\n", "it has no cmdline: line"),
    ("b/a.2.bak", "cmdline: ro\ncmdline: rw\n", "it has more than one cmdline: line"),
    ("b/a.2.bak/inside", "", "it's a folder"),
  )

  with_entries(["ro"], () => {
    write_file("b/a.1.bak", entry_with("ro quiet"))
    write_file(path, contents)
    expect run_command(undo_a, input: "y\n") == bad_input("b/a.2.bak: {reason}")
    expect has_lines(["ro"])
  })
}

test "undo refuses what rewrite would, with or without the backup folder" with scenarios {
  arguments = each(
    "entries/a --schema missing",
    "entries/a --schema entries/a",
    "entries/a missing --schema s",
    "entries/a s --schema s",
    "entries/a other/a --schema s",
  )

  with_entries(["ro"], () => {
    write_file("other/a", entry_with("rw"))
    if each(false, true) { write_file("b/a.1.bak", entry_with("quiet")) }
    refusal = run_command("rewrite {arguments} --backups b", input: "y\n")
    expect refusal.exit_code == 2
    expect run_command("undo {arguments} --backups b", input: "y\n") == refusal
  })
}

test "an entry that can't be read is named before a missing folder, a backup or a shared name"
    with scenarios {
  command = each("rewrite", "undo")
  with_entries(["ro"], () => {
    write_file("entries/c", "title: Empty\n")
    write_file("other/a", entry_with("ro"))
    earlier = each("entries/a", "entries/a other/a", "b/a.1.bak")
    if earlier == "b/a.1.bak" { write_file("b/a.1.bak", entry_with("rw")) }
    expect run_command("{command} {earlier} entries/c {usual_options}", input: "y\n")
      == bad_input("entries/c: it has no cmdline: line")
  })
}

test "a line that an option can't be applied to is named before a later entry" with scenarios {
  with_entries([`root="a`], () => {
    expect run_command("rewrite entries/a missing {usual_options} --set ro", input: "y\n")
      == bad_input("entries/a: a quote is never closed")
  })
}

test "of a backup and two entries with one name, rewrite names the first and undo the second"
    with scenarios {
  arguments = "old/a.1.bak b/a.1.bak {usual_options}"
  with_entries([], () => {
    write_file("old/a.1.bak", entry_with("ro"))
    write_file("b/a.1.bak", entry_with("rw"))
    expect run_command("rewrite {arguments}", input: "y\n")
      == bad_input("b/a.1.bak is one of the backups in b, which rewrite never changes")
    expect run_command("undo {arguments}", input: "y\n") == bad_input(
      "old/a.1.bak and b/a.1.bak have the same file name, so their backups couldn't be told apart"
    )
  })
}

test "undo names the first entry that is a backup or has none" with scenarios {
  with_entries(["ro"], () => {
    write_file("b/c.1.bak", entry_with("rw"))
    expect run_command("undo entries/a b/c.1.bak {usual_options}", input: "y\n")
      == bad_input("entries/a has no backup that rewrite made in b")
    expect run_command("undo b/c.1.bak entries/a {usual_options}", input: "y\n")
      == bad_input("b/c.1.bak is one of the backups in b, which undo never changes")
  })
}
