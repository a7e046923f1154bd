// These tests run the real main on a simulated machine.
import server/scenarios { CommandResult, run_command, write_file }

const site_schema = """
  ro flag
  root text
  loglevel int 0..7
  verbosity alias loglevel
  """

fn entry_with(line: Str) -> Text { "title: Linux\ncmdline: {line}\ninitrd: /initrd.img\n" }

// Runs a test's commands on a machine that has the schema, and an entry with this command line.
fn with_entry(line: Str, scene: fn()) {
  contents = entry_with(line)
  scenarios.run(
    main,
    autostart: false,
    files: [("schema", site_schema), ("boot/linux", contents)],
    scene,
  )
}

const check_command = "check boot/linux --schema schema"

test "check is silent about a good line" with scenarios {
  with_entry("ro loglevel=7", () => { expect run_command(check_command) == CommandResult {} })
}

test "check lists a bad line's problems" with scenarios {
  with_entry("verbosity=3 r\u{202e}w", () => {
    expect run_command(check_command) == CommandResult {
      exit_code: 1,
      stdout: "boot/linux: verbosity is an old name for loglevel\n"
        + "boot/linux: \"r\u{fffd}w\" isn't in the schema\n",
    }
  })
}

fn bad_input(message: Str) -> CommandResult {
  CommandResult { exit_code: 2, stderr: "bootparams: {message}\n" }
}

test "input that can't be used exits with 2" with scenarios {
  with_entry("ro", () => {
    expect run_command("check boot/linux").exit_code == 2
    expect run_command("check x --schema schema") == bad_input("x: no such file or folder")
    write_file("boot/linux", "title: Linux\n")
    expect run_command(check_command) == bad_input("boot/linux: it has no cmdline: line")
    write_file("schema", "ro flag\nro text\n")
    expect run_command(check_command) == bad_input("schema:2: ro is declared twice")
  })
}
