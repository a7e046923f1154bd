// The review of one entry: what it shows, and which answers lead to a write.
import server/scenarios { CommandResult, read_file, run_command, start_command, write_file }
import ../main { check_a, entry_with, is_untouched, rewrite_a, site_schema, with_entries }

test "a confirmed line replaces the entry" with scenarios {
  with_entries(["ro\t\"verbosity=3\""], () => {
    expect run_command(rewrite_a, input: each("y\n", " YES")) == CommandResult {
      stdout: "Current:  ro\t\"verbosity=3\"\n"
        + "Proposed: ro\t\"loglevel=3\"\n"
        + "  note: verbosity is renamed to loglevel\n"
        + "Replace the entry? [y]es, [e]dit, [n]o: ",
      stderr: "bootparams: entries/a is replaced, and its backup is b/a.1.bak\n",
    }

    expect read_file("entries/a") == entry_with("ro\t\"loglevel=3\"")
    expect read_file("b/a.1.bak") == entry_with("ro\t\"verbosity=3\"")
  })
}

test "the review has every note and problem, and check has every problem" with scenarios {
  line = "read_only ro verbosity=3 loglevel=4 disk shell=maybe"
  problems = [
    "verbosity is an old name for loglevel",
    "root isn't allowed: root takes a value",
    "shell=maybe isn't allowed: shell takes one of 0, 1, n, y, N, Y, no, yes, off, on",
  ]

  with_entries([line], () => {
    write_file("s", "{site_schema}\ndisk alias root\nshell bool")
    expect run_command(rewrite_a).stdout.lines() == [
      "Current:  {line}",
      "Proposed: ro verbosity=3 loglevel=4 root shell=maybe",
      "  note: read_only is dropped, since ro already says the same",
      "  note: verbosity=3 is left for you to settle, since the line gives loglevel another value",
      "  note: disk is renamed to root",
      "  problem: {problems[0]}",
      "  problem: {problems[1]}",
      "  problem: {problems[2]}",
      "This line can't be written. [e]dit, [n]o: ",
    ]

    expect run_command(check_a).stdout.lines() == [
      "entries/a: read_only is an old name for ro",
      "entries/a: {problems[0]}",
      "entries/a: disk is an old name for root",
      "entries/a: {problems[2]}",
    ]
  })
}

test "the review shows all of a line, however long it is" with scenarios {
  padding = "root=".pad_end(each(400, 5000), 'x')
  with_entries(["{padding} verbosity=3"], () => {
    write_file("s", "{site_schema}\nmax_bytes=8191")
    shown = run_command(rewrite_a, input: "y\n").stdout.lines()
    expect shown[0] == "Current:  {padding} verbosity=3"
    expect shown[1] == "Proposed: {padding} loglevel=3"
    expect read_file("entries/a") == entry_with("{padding} loglevel=3")
  })
}

test "a character that could disguise the line is shown as a mark" with scenarios {
  with_entries(["root=\"é\u{202e}\u{9b}\"\tverbosity=3"], () => {
    shown = run_command(rewrite_a, input: "y\n").stdout.lines()
    expect shown[1] == "Proposed: root=\"é\u{fffd}\u{fffd}\"\tloglevel=3"
    expect read_file("entries/a") == entry_with("root=\"é\u{202e}\u{9b}\"\tloglevel=3")
  })
}

test "nothing is written without a yes" with scenarios {
  with_entries(["verbosity=3"], () => {
    expect run_command(rewrite_a, input: each("n\ny\n", "", "\nyep\n")).exit_code == 1
    expect is_untouched("verbosity=3")
  })
}

test "a line with a problem can't be confirmed" with scenarios {
  line = each("verbosity=8", "verbosity=3 loglevel=4", "verbosity=3 splash", "verbosity=\"3")
  with_entries([line], () => {
    outcome = run_command(rewrite_a, input: "y\n")
    expect outcome.exit_code == 1 and outcome.stdout.contains("  problem: ")
    expect is_untouched(line)
  })
}

test "an alias that disagrees with its replacement isn't written, and no answer is a no"
    with scenarios {
  line = "ramdisk=1 ro ramdisk_size=2"
  with_entries([line], () => {
    expect run_command(rewrite_a) == CommandResult {
      exit_code: 1,
      stdout: "Current:  {line}\nProposed: {line}\n"
        + "  note: ramdisk=1 is left for you to settle, since the line gives ramdisk_size another value\n"
        + "  problem: ramdisk is an old name for ramdisk_size\n"
        + "This line can't be written. [e]dit, [n]o: \n",
      stderr: "bootparams: entries/a wasn't replaced\n",
    }
  })
}

test "a line that needs no change isn't written again" with scenarios {
  with_entries(["ro"], () => {
    expect run_command(rewrite_a, input: "y\n").exit_code == 0
    expect is_untouched("ro")
  })
}

test "a pipe that keeps saying yes doesn't keep the review going" with scenarios {
  (line, exit_code) = each(("ro", 0), ("loglevel=8", 1))
  with_entries([line], () => {
    outcome = run_command(rewrite_a, input: "y\n".repeat(100))
    expect outcome.stdout.count("[n]o: ") == 1 and outcome.exit_code == exit_code
    expect is_untouched(line)
  })
}

test "at a terminal, an answer that wasn't offered is asked again" with scenarios {
  with_entries(["verbosity=3"], () => {
    process = start_command(rewrite_a, has_terminal: true)
    process.type_text("\ryep\ry\r")
    expect process.wait_for_exit(1m) == 0
    expect process.stdout().count("Replace the entry?") == 3
    expect read_file("entries/a") == entry_with("loglevel=3")
  })
}

test "a line that couldn't be shown isn't written" with scenarios {
  with_entries(["verbosity=3"], () => {
    process = start_command(rewrite_a, piped_input: "y\n".bytes)
    process.close_output()
    expect process.wait_for_exit(1m) == 2
    expect is_untouched("verbosity=3")
  })
}

test "without an editor the review goes on" with scenarios {
  with_entries(["verbosity=3"], () => {
    outcome = run_command(rewrite_a, input: "e\ny\n")
    expect outcome.stdout.contains("The line wasn't edited: set VISUAL or EDITOR")
    expect read_file("entries/a") == entry_with("loglevel=3")
  })
}
