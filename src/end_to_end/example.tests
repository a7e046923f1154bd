// The example in README.md.
import server/scenarios { CommandResult, read_file, run_command, write_file }
import ../main { with_entries }

// `stet test --thorough` also damages these files, and looks for a panic.
const example_entry: [u8] = embed "../../example/linux.entry"
const example_schema: [u8] = embed "../../example/site.schema"

const check_example = "check linux.entry --schema site.schema"
const arguments = "linux.entry --schema site.schema --backups backups"
const question = "Replace the entry? [y]es, [e]dit, [n]o: "
const renamed = `root=/dev/sda2 ro ramdisk_size=65536 acpi_osi="Windows 2020" loglevel=4`

fn with_example(scene: fn()) {
  with_entries([], () => {
    write_file("linux.entry", example_entry)
    write_file("site.schema", example_schema)
    scene()
  })
}

fn has_only_the_alias_replaced() -> Bool {
  read_file("linux.entry") == example_entry.utf8_lossy().replace("ramdisk=", "ramdisk_size=")
}

test "the example is checked, rewritten and undone as README.md shows" with scenarios {
  with_example(() => {
    expect run_command(check_example) == CommandResult {
      exit_code: 1,
      stdout: "linux.entry: ramdisk is an old name for ramdisk_size\n",
    }

    rewritten = run_command("rewrite {arguments} --set loglevel=7 --remove acpi_osi", input: "y\n")
    expect rewritten.stdout.lines() == [
      `Current:  root=/dev/sda2 ro ramdisk=65536 acpi_osi="Windows 2020" loglevel=4`,
      "Proposed: root=/dev/sda2 ro ramdisk_size=65536 loglevel=7",
      `  note: acpi_osi="Windows 2020" is removed`,
      "  note: loglevel=4 is removed",
      "  note: loglevel=7 is added",
      "  note: ramdisk is renamed to ramdisk_size",
      question,
    ]

    expect rewritten.stderr
      == "bootparams: linux.entry is replaced, and its backup is backups/linux.entry.1.bak\n"

    undone = run_command("undo {arguments}", input: "y\n")
    expect undone.stdout.lines() == [
      "Current:  root=/dev/sda2 ro ramdisk_size=65536 loglevel=7",
      "Proposed: {renamed}",
      "  note: the line is taken from backups/linux.entry.1.bak",
      "  note: ramdisk is renamed to ramdisk_size",
      question,
    ]

    expect undone.stderr
      == "bootparams: linux.entry is replaced, and its backup is backups/linux.entry.1.undo.bak\n"
    expect has_only_the_alias_replaced()
  })
}

test "a rewrite with no options mends the example" with scenarios {
  with_example(() => {
    expect run_command("rewrite {arguments}", input: "y\n").stdout.lines()[1]
      == "Proposed: {renamed}"
    expect has_only_the_alias_replaced()
    expect run_command(check_example) == CommandResult {}
  })
}
