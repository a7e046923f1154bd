// Two commands at once, and changes that somebody makes while one runs.
import server/scenarios { check_concurrent, read_file, run_command, start_command, write_file }
import ../main {
  check_a, each_interference, entry_paths, entry_with, has_lines, is_untouched, new_lines,
  old_lines, rewrite_a, rewrite_three, undo_a, usual_options, with_entries, with_rewritten_entries,
}

test "two commands at once act as if one ran after the other" with scenarios {
  same_name = "rewrite other/a {usual_options}"
  second = each(rewrite_a, same_name, check_a)
  with_entries(["verbosity=3"], () => {
    write_file("other/a", entry_with("verbosity=4"))
    check_concurrent(
      rewrite_a,
      second,
      busy: ["changed during the review"],
      first_input: "y\n",
      second_input: "y\n",
    )
  })
}

test "a change that's made during the review isn't overwritten" with scenarios {
  with_entries(["verbosity=3"], () => {
    process = start_command(rewrite_a)
    scenarios.wait_for(1m, () => process.stdout().contains("Replace the entry?"))
    write_file("entries/a", entry_with("ro"))
    process.type_text("y\n")
    expect process.wait_for_exit(1m) == 3
    expect is_untouched("ro")
  })
}

test "a change that's made during the backup isn't overwritten" with scenarios {
  with_entries(["verbosity=3"], () => {
    (outcome, is_changed) = each_interference(
      limit: 90,
      command: () => run_command(rewrite_a, input: "y\n"),
      is_due: () => read_file("b/a.1.bak") is none,
      interfere: () => write_file("entries/a", entry_with("ro")),
    )

    if is_changed {
      expect read_file("entries/a") == entry_with("ro")
      expect outcome.exit_code == if outcome.stdout.contains("needs no change") { 0 } else { 3 }
    }
  })
}

test "a change during the review stops them all, if it's to an entry that would be replaced"
    with scenarios {
  changed = each(0..3)
  with_entries(old_lines, () => {
    process = start_command(rewrite_three)
    scenarios.wait_for(1m, () => process.stdout().contains("Replace 2 of 3 entries?"))
    write_file(entry_paths[changed], entry_with("rw"))
    process.type_text("y\n")
    expect process.wait_for_exit(1m) == if changed == 1 { 0 } else { 3 }

    var expected = if changed == 1 { new_lines } else { old_lines }
    expected[changed] = "rw"
    expect has_lines(expected)
  })
}

test "a change to the last entry during the backups stops them all" with scenarios {
  with_entries(old_lines, () => {
    (outcome, is_changed) = each_interference(
      limit: 160,
      command: () => run_command(rewrite_three, input: "y\n"),
      is_due: () => read_file("b/a.1.bak") is not none and read_file("b/c.1.bak") is none,
      interfere: () => write_file("entries/c", entry_with("rw")),
    )

    if is_changed {
      expect outcome.exit_code == 3 and has_lines([old_lines[0], old_lines[1], "rw"])
    }
  })
}

test "two commands on several entries act as if one ran after the other" with scenarios {
  with_entries(old_lines, () => {
    check_concurrent(
      rewrite_three,
      "rewrite entries/c entries/a {usual_options} --set rw",
      busy: ["changed during the review"],
      first_input: "y\n",
      second_input: "y\n",
    )
  })
}

test "a change during an undo's review isn't overwritten" with scenarios {
  with_rewritten_entries(() => {
    process = start_command(undo_a)
    scenarios.wait_for(1m, () => process.stdout().contains("Replace the entry?"))
    expect run_command("{rewrite_a} --set rw", input: "y\n").exit_code == 0
    process.type_text("y\n")
    expect process.wait_for_exit(1m) == 3
    expect has_lines(["{new_lines[0]} rw"])
  })
}

test "an undo and another command at once act as if one ran after the other" with scenarios {
  (first, second) =
    each((undo_a, "{rewrite_a} --set rw"), ("{rewrite_a} --set rw", undo_a), (undo_a, undo_a))

  with_rewritten_entries(() => {
    check_concurrent(
      first,
      second,
      busy: ["changed during the review"],
      first_input: "y\n",
      second_input: "y\n",
    )
  })
}
