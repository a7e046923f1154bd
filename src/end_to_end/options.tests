// `--set` and `--remove`.
import server/scenarios { CommandResult, read_file, run_command }
import ../main { bad_input, entry_with, rewrite_a, with_entries }

test "what's removed is noted before the aliases, which are replaced afterward" with scenarios {
  with_entries(["ro quiet read_only -- quiet"], () => {
    expect run_command("{rewrite_a} --remove quiet", input: "y\n").stdout.lines() == [
      "Current:  ro quiet read_only -- quiet",
      "Proposed: ro -- quiet",
      "  note: quiet is removed",
      "  note: read_only is dropped, since ro already says the same",
      "Replace the entry? [y]es, [e]dit, [n]o: ",
    ]

    expect read_file("entries/a") == entry_with("ro -- quiet")
  })
}

test "parameters are removed and set, and then aliases are replaced" with scenarios {
  line = `quiet  root=/dev/sda2 read_only ramdisk=1 console="tty0" console=ttyS0 no-such=1 `
    + "ramdisk-size=2 -- quiet ramdisk=3"
  proposed =
    `root=/dev/sda2 ro console=ttyS0 ramdisk_size=4 acpi_osi="Windows 2020" ` + "-- quiet ramdisk=3"
  options = "--remove no_such --remove console=tty0 --remove quiet --remove splash "
    + `--set 'acpi_osi="Windows 2020"' --set ramdisk_size=4`
  with_entries([line], () => {
    outcome = run_command("{rewrite_a} {options}", input: "y\n")
    expect outcome.exit_code == 0 and outcome.stderr.contains("b/a.1.bak")
    expect outcome.stdout.lines() == [
      "Current:  {line}",
      "Proposed: {proposed}",
      "  note: quiet is removed",
      "  note: ramdisk=1 is removed",
      `  note: console="tty0" is removed`,
      "  note: no-such=1 is removed",
      "  note: ramdisk-size=2 is removed",
      `  note: acpi_osi="Windows 2020" is added`,
      "  note: ramdisk_size=4 is added",
      "  note: read_only is renamed to ro",
      "Replace the entry? [y]es, [e]dit, [n]o: ",
    ]

    expect read_file("entries/a") == entry_with(proposed)
    expect read_file("b/a.1.bak") == entry_with(line)
  })
}

test "a name that has its values in another order is set again" with scenarios {
  line = "console=ttyS0 loglevel=7 root=/dev/sda2\tconsole=tty0  ro"
  with_entries([line], () => {
    options = "--set console=tty0 --set loglevel=7 --set console=ttyS0"
    expect run_command("{rewrite_a} {options}", input: "n\n") == CommandResult {
      exit_code: 1,
      stdout: "Current:  {line}\n"
        + "Proposed: loglevel=7 root=/dev/sda2\tconsole=tty0 console=ttyS0  ro\n"
        + "  note: console=ttyS0 is removed\n"
        + "  note: console=tty0 is removed\n"
        + "  note: console=tty0 is added\n"
        + "  note: console=ttyS0 is added\n"
        + "Replace the entry? [y]es, [e]dit, [n]o: ",
      stderr: "bootparams: entries/a wasn't replaced\n",
    }

    expect read_file("entries/a") == entry_with(line)
  })
}

test "an editor that fails leaves the options' notes as they were" with scenarios {
  with_entries(["ro quiet"], () => {
    outcome = run_command("{rewrite_a} --remove quiet", input: "e\ny\n")
    expect outcome.stdout.count("Proposed: ro\n  note: quiet is removed\n") == 2
    expect read_file("entries/a") == entry_with("ro")
  })
}

test "a bad --remove, or a line that it can't be applied to, exits with 2" with scenarios {
  with_entries([`quiet root="a`], () => {
    expect run_command("{rewrite_a} --remove 'ro quiet'", input: "y\n")
      == bad_input("--remove ro quiet isn't one kernel parameter")
    expect run_command("{rewrite_a} --remove quiet", input: "y\n")
      == bad_input("entries/a: a quote is never closed")
  })
}

test "a value without its quotes can't be set" with scenarios {
  with_entries(["ro"], () => {
    expect run_command("{rewrite_a} --set 'acpi_osi=Windows 2020'", input: "y\n")
      == bad_input("--set acpi_osi=Windows 2020 isn't one kernel parameter")
  })
}
