// The backup folder's spelling, the backups' names, and that no command changes one.
import file_details
import io
import system
import server/scenarios { CommandResult, read_file, run_command, write_file }
import ../main { bad_input, entry_with, has_lines, point, undo_a, usual_options, with_entries }

test "the backup folder can be spelled in any way" with scenarios {
  with_entries(["verbosity=3"], () => {
    folder = each(
      "entries",
      "entries/",
      "./entries",
      "entries/.",
      "entries/./",
      "entries/./.",
      "entries/../entries",
    )
    outcome = run_command("rewrite entries/a --schema s --backups {folder}", input: "y\n")
    expect outcome.exit_code == 0 and read_file("entries/a.1.bak") == entry_with("verbosity=3")
  })
}

test "undo goes back from a folder that's spelled with a final dot" with scenarios {
  with_entries(["ro quiet"], () => {
    arguments = "entries/a --schema s --backups b/."
    expect run_command("rewrite {arguments} --remove quiet", input: "y\n").exit_code == 0
    outcome = run_command("undo {arguments}", input: "y\n")
    expect outcome.stderr == "bootparams: entries/a is replaced, and its backup is b/a.1.undo.bak\n"
    expect outcome.stdout.contains("taken from b/a.1.bak\n") and has_lines(["ro quiet"])
  })
}

// A piece of a path that ends in the folder where it began.
table Detour | written: Str {
  slash      | "/"
  dot        | "/."
  up_and_in  | "/../b"
}

type Detours = List<Detour> where it.size <= 3

fn spelled(detours: [Detour]) -> Text {
  each("b", "./b", "/here/b") + detours.map(detour => detour.written).join("")
}

test "undo finds the folder however it's spelled, and never makes it" (detours: Detours)
    with scenarios {
  arguments = "entries/a --schema s --backups {spelled(detours)}"
  with_entries(["ro quiet"], () => {
    refusal = run_command("undo {arguments}", input: "y\n")
    expect refusal.exit_code == 2 and refusal.stderr.ends_with(": no such file or folder\n")
    expect not io.exists("b")

    io.make_folders("b")
    expect run_command("rewrite {arguments} --remove quiet", input: "y\n").exit_code == 0
    expect run_command("undo {arguments}", input: "y\n").exit_code == 0
    expect has_lines(["ro quiet"]) and io.list_names("b") == ["a.1.bak", "a.1.undo.bak"]
  })
}

test "names that differ in capitals have their own backups, and a.07.bak is counted on from"
    with scenarios {
  arguments = "Linux linux {usual_options}"
  question = "Replace 2 of 2 entries? [y]es, [n]o: "
  with_entries([], () => {
    write_file("Linux", entry_with("root=/dev/sda1 quiet"))
    write_file("linux", entry_with("root=/dev/sdb1 ro quiet"))
    write_file("b/Linux.07.bak", entry_with("rw"))
    expect run_command("rewrite {arguments} --remove quiet", input: "y\n") == CommandResult {
      stdout: "Entry:    Linux\nCurrent:  root=/dev/sda1 quiet\nProposed: root=/dev/sda1\n"
        + "  note: quiet is removed\n\n"
        + "Entry:    linux\nCurrent:  root=/dev/sdb1 ro quiet\nProposed: root=/dev/sdb1 ro\n"
        + "  note: quiet is removed\n\n{question}",
      stderr: "bootparams: Linux is replaced, and its backup is b/Linux.8.bak\n"
        + "bootparams: linux is replaced, and its backup is b/linux.1.bak\n",
    }

    expect read_file("b/Linux.8.bak") == entry_with("root=/dev/sda1 quiet")
    expect read_file("b/linux.1.bak") == entry_with("root=/dev/sdb1 ro quiet")

    upper = "Proposed: root=/dev/sda1 quiet\n  note: the line is taken from b/Linux.8.bak\n\n"
    lower = "Proposed: root=/dev/sdb1 ro quiet\n  note: the line is taken from b/linux.1.bak\n\n"
    expect run_command("undo {arguments}", input: "y\n") == CommandResult {
      stdout: "Entry:    Linux\nCurrent:  root=/dev/sda1\n{upper}"
        + "Entry:    linux\nCurrent:  root=/dev/sdb1 ro\n{lower}{question}",
      stderr: "bootparams: Linux is replaced, and its backup is b/Linux.1.undo.bak\n"
        + "bootparams: linux is replaced, and its backup is b/linux.1.undo.bak\n",
    }

    expect run_command("undo {arguments}", input: "y\n") == CommandResult {
      stdout: "Entry:    Linux\nCurrent:  root=/dev/sda1 quiet\n{upper}"
        + "Entry:    linux\nCurrent:  root=/dev/sdb1 ro quiet\n{lower}No entry needs a change.\n",
    }
  })
}

test "rewrite doesn't change a backup, so undo still has the line that the entry had"
    with scenarios {
  with_entries(["ro quiet loglevel=2", "rw quiet"], () => {
    write_file("b/a.1.bak", entry_with("ro quiet loglevel=1"))
    write_file("old/a.1.bak", entry_with("rw quiet loglevel=3"))
    expect run_command("rewrite entries/b b/a.1.bak {usual_options} --remove quiet", input: "y\n")
      == bad_input("b/a.1.bak is one of the backups in b, which rewrite never changes")
    expect run_command("check b/a.1.bak --schema s") == CommandResult {}
    expect run_command("rewrite old/a.1.bak {usual_options} --remove quiet", input: "y\n").stderr
      == "bootparams: old/a.1.bak is replaced, and its backup is b/a.1.bak.1.bak\n"
    expect run_command(undo_a, input: "y\n").exit_code == 0
    expect has_lines(["ro quiet loglevel=1", "rw quiet"])
  })
}

// Each of these is b/a.1.bak or has its bytes, but only some of them are backups in b.
table Relative | path: Str             | is_backup: Bool {
  itself       | "b/a.1.bak"           | true
  respelled    | "b/../b/a.1.bak"      | true
  undos        | "b/a.1.undo.bak"      | true
  link         | "link"                | true
  chain        | "chain"               | true
  folder_link  | "folder/a.1.bak"      | true
  linked       | "b/a.2.bak"           | true
  link_target  | "b/kept"              | true
  neighbor     | "b/a.01.bak"          | false
  below        | "b/old/a.1.bak"       | false
  copied       | "copies/a.1.bak"      | false
  copied_undos | "copies/a.1.undo.bak" | false
  hard_link    | "snapshot/a.1.bak"    | false
}

test "no command changes a backup, however it's reached, and no other file is taken for one"
    with scenarios {
  relative = each(Relative.all)
  (command, options) = each(("rewrite", "--set rw"), ("undo", ""))
  others = each("", "entries/b")
  folder = each("b", "b/.", "folder/")
  with_entries(["ro", "ro"], () => {
    for path in ["b/a.1.bak", "b/a.1.undo.bak", "b/kept", "b/a.01.bak", "b/old/a.1.bak"] {
      write_file(path, entry_with("ro"))
    }

    for name in ["a.1.bak", "a.1.undo.bak"] { write_file("copies/{name}", entry_with("ro")) }
    io.make_folders("snapshot")
    file_details.make_hard_link("b/a.1.bak", "snapshot/a.1.bak")
    point("link", "b/a.1.bak")
    point("chain", "link")
    point("folder", "b")
    point("b/a.2.bak", "kept")
    for name in ["b", "a.1.bak", "a.1.undo.bak", "kept", "a.01.bak"] {
      write_file("b/{name}.1.bak", entry_with("ro rw"))
    }

    path = relative.path
    arguments = "{others} {path} --schema s --backups {folder} {options}"
    outcome = run_command("{command} {arguments}", input: "y\n")
    if relative.is_backup {
      expect outcome
        == bad_input("{path} is one of the backups in {folder}, which {command} never changes")
    } else {
      expect outcome.exit_code == 0 and io.read_text(system.any_path(path)) == entry_with("ro rw")
    }

    for name in ["a.1.bak", "a.1.undo.bak", "a.2.bak"] {
      expect io.read_text("b/{name}") == entry_with("ro")
    }
  })
}
