// What `check` says of one entry or several.
import server/scenarios { CommandResult, run_command, write_file }
import ../main { check_a, with_entries }

test "check is silent about a good line" with scenarios {
  with_entries(["ro loglevel=7"], () => { expect run_command(check_a) == CommandResult {} })
}

test "check lists a bad line's problems" with scenarios {
  with_entries(["verbosity=3 r\u{202e}w"], () => {
    expect run_command(check_a) == CommandResult {
      exit_code: 1,
      stdout: "entries/a: verbosity is an old name for loglevel\n"
        + "entries/a: \"r\u{fffd}w\" isn't in the schema\n"
        + "entries/a: U+202E is outside quotes, where only ASCII is allowed\n",
    }
  })
}

test "capitals matter, in the schema's file and in the entry" with scenarios {
  with_entries(["osi=Linux osi=linux OSI=Linux"], () => {
    write_file("s", "osi enum Linux\n")
    expect run_command(check_a).stdout.lines() == [
      `entries/a: osi=linux isn't allowed: osi takes one of "Linux"`,
      `entries/a: "OSI" isn't in the schema`,
    ]
  })
}

test "check goes on past an entry that it can't use" with scenarios {
  with_entries(["ramdisk=1", "", "root=/dev/sda2 read_only rw"], () => {
    write_file("entries/b", "title: Empty\n")
    expect run_command("check entries/a entries/b entries/c --schema s") == CommandResult {
      exit_code: 2,
      stdout: "entries/a: ramdisk is an old name for ramdisk_size\n"
        + "entries/c: read_only is an old name for ro\n",
      stderr: "bootparams: entries/b: it has no cmdline: line\n",
    }
  })
}

test "check exits with the highest code, in whatever order the entries come" with scenarios {
  (first, first_code) = each(("a", 0), ("b", 1), ("missing", 2))
  (second, second_code) = each(("a", 0), ("b", 1), ("missing", 2))
  with_entries(["ro", "read_only"], () => {
    expect run_command("check entries/{first} entries/{second} --schema s").exit_code
      == max(first_code, second_code)
  })
}
