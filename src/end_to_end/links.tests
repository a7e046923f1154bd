// Entries that are reached by symbolic links.
import io
import server/scenarios { read_file, run_command, start_command, write_file }
import ../main {
  bad_input, each_interference, entry_with, has_lines, point, usual_options, with_entries,
}

test "undo doesn't give one entry another's line when a link has moved" with scenarios {
  with_entries([], () => {
    write_file("old", entry_with("root=/dev/sda1 quiet"))
    write_file("new", entry_with("root=/dev/sdb1"))
    point("default", "old")
    expect run_command("rewrite default {usual_options} --remove quiet", input: "y\n").stderr
      == "bootparams: default is replaced, and its backup is b/old.1.bak\n"

    point("default", "new")
    write_file("b/default.1.bak", entry_with("rw"))  // Earlier versions went by the link's name.
    expect run_command("undo default {usual_options}", input: "y\n")
      == bad_input("default has no backup that rewrite made in b")
    expect run_command("undo old {usual_options}", input: "y\n").exit_code == 0
    expect read_file("old") == entry_with("root=/dev/sda1 quiet")
    expect read_file("new") == entry_with("root=/dev/sdb1")
  })
}

test "it's the files that links lead to whose names have to differ" with scenarios {
  command = each("rewrite --set quiet", "undo")
  with_entries(["ro", "rw"], () => {
    write_file("other/a", entry_with("ro"))
    for name in ["a", "b"] { write_file("b/{name}.1.bak", entry_with("quiet")) }
    point("link", "other/a")
    expect run_command("{command} entries/a link {usual_options}", input: "y\n") == bad_input(
      "entries/a and link have the same file name, so their backups couldn't be told apart"
    )

    point("other/a", "../entries/b")
    expect run_command("{command} entries/b other/a {usual_options}", input: "y\n")
      == bad_input("entries/b and other/a are one file")
    expect run_command("{command} entries/a other/a {usual_options}", input: "y\n").exit_code == 0
  })
}

// The ways to reach the entries a and b. `default` can be moved, `chained` leads to that link, and
// `crossed` has the name of the entry that it doesn't lead to.
table Way | path: Str {
  a       | "entries/a"
  b       | "entries/b"
  default | "default"
  chained | "links/current"
  crossed | "links/a"
}

fn Way.entry_at(self, default_at: Int) -> Int {
  match self {
    :a => 0
    :b | :crossed => 1
    :default | :chained => default_at
  }
}

type LinkStep = rewrite(Way) | undo(Way) | move_default
type LinkSteps = List<LinkStep> where it.size <= 8

test "an entry has the same backups, whichever link it's reached by" (steps: LinkSteps)
    with scenarios {
  var lines: List<Text> = ["root=/a", "root=/b"], before_rewrite: List<Text?> = [none, none]
  with_entries(copy lines, () => {
    io.make_folders("links")
    point("default", "entries/a")
    point("links/current", "../default")
    point("links/a", "../entries/b")
    var default_at = 0
    for number, step in steps {
      match step {
        :rewrite(way) => {
          at = way.entry_at(default_at)
          command = "rewrite {way.path} {usual_options} --set root=/{number}"
          expect run_command(command, input: "y\n").exit_code == 0
          before_rewrite[at] = lines[at]
          lines[at] = "root=/{number}"
        }
        :undo(way) => {
          at = way.entry_at(default_at)
          expect run_command("undo {way.path} {usual_options}", input: "y\n").exit_code
            == if before_rewrite[at] is none { 2 } else { 0 }
          if before_rewrite[at] is some(line) { lines[at] = line }
        }
        :move_default => {
          default_at = 1 - default_at
          point("default", if default_at == 0 { "entries/a" } else { "entries/b" })
        }
      }

      expect has_lines(lines)
    }
  })
}

// The entries have the same bytes, so only where the link leads can show that it has moved.
test "a link that moves before the backup is finished stops the run" with scenarios {
  command = each("rewrite --set rw", "undo")
  with_entries(["ro", "ro"], () => {
    write_file("b/a.1.bak", entry_with("ro rw"))
    point("default", "entries/a")
    process = start_command("{command} default {usual_options}")
    scenarios.wait_for(1m, () => process.stdout().contains("Replace the entry?"))

    // It moves during the review, or at some time before the backup is finished.
    backup = if command == "undo" { "b/a.1.undo.bak" } else { "b/a.2.bak" }
    (exit_code, has_moved) = each_interference(
      limit: 90,
      command: () => {
        process.type_text("y\n")
        process.wait_for_exit(1m)
      },
      is_due: () => read_file(backup) is none,
      interfere: () => point("default", "entries/b"),
    )

    if has_moved {
      expect exit_code == 3 and has_lines(["ro", "ro"])
    } else {
      expect exit_code == 0 and has_lines(["ro rw", "ro"])
    }
  })
}
