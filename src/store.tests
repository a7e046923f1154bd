import file_details
import system { FakeDisk }
import ./schema

const old_entry = "title: Linux\ncmdline: ro\n"
const new_entry = "title: Linux\ncmdline: ro quiet\n"

fn disk_with_entry() -> FakeDisk {
  var disk = FakeDisk.new()
  disk.files["boot/linux"] = copy old_entry.bytes
  disk
}

with Fs, Disk, FileInfo, FileControl = disk_with_entry()

fn quiet_for(path: Path, contents: Str = old_entry) -> Replacement {
  :approved(line) = approval.judge(schema.parse("ro flag\nquiet flag"), "ro quiet") else {
    panic("the schema allows this line")
  }

  Replacement { path, real_path: io.real_path(path), entry: entry.parse(contents), line }
}

fn add_quiet(path: Path = "boot/linux", backups: Path = "backups") -> Text {
  saved = replace_lines([quiet_for(path)], backups, :rewrite) catch Stopped(stopped) {
    fail stopped.reason
  }

  saved[0]
}

fn has(path: Str, contents: Str) -> Bool { Fs.files.get(path) == contents.bytes }

test "the backup is written in full and synced before the entry is touched" {
  expect add_quiet() == "backups/linux.1.bak"
  expect has("boot/linux", new_entry) and has("backups/linux.1.bak", old_entry)

  // A save drafts a hidden file, writes it, and publishes it under its real name.
  expect Disk.draft_in_turn(name: "linux") called
  expect before Disk.draft_in_turn(name: drafted) {
    drafted != "linux".bytes
      or (Disk.write_at(at: 0, data: old_entry) returned :done
        and Disk.publish returned :done
        and after Disk.publish returned _ { Disk.sync_yielding returned :done })
  }

  // Neither file gets its name until its bytes are synced.
  expect Disk.publish.calls.size == 2
  expect before Disk.publish {
    after Disk.write_at returned _ { Disk.sync_yielding returned :done }
  }
}

// The first syncs are of the new folder, both names in /here/backups, and the backup's bytes and
// name. Then come the three names in /here/boot/linux, and the new entry's bytes and name.
const backup_syncs = 5
const entry_way_syncs = 3

test "if any step of the backup fails, the entry is untouched" {
  match each(0..5) {
    0 => Fs.free_bytes = old_entry.size - 1
    1 => Fs.files["backups"] = []
    2 => Disk.draft_in_turn.answer_next(:failed(:denied))
    3 => Disk.publish.answer_next(:failed(:other))
    else => Disk.syncs_before_failure = each(0..backup_syncs)
  }

  expect add_quiet() fails :not_backed_up(_)
  expect has("boot/linux", old_entry)
  expect Disk.draft_in_turn(name: "linux") never called
}

test "an entry that can't be written is left as it was" {
  Fs.free_bytes = old_entry.size
  expect add_quiet() fails :not_replaced(_)
  expect has("boot/linux", old_entry)
}

test "an entry whose folders can't be synced is left as it was" {
  Disk.syncs_before_failure = backup_syncs + each(0..entry_way_syncs)
  expect add_quiet() fails :not_replaced(_)
  expect has("boot/linux", old_entry)
}

test "a failure of the last sync isn't reported as success, or as no change" {
  Disk.syncs_before_failure = backup_syncs + entry_way_syncs + 1
  expect add_quiet() fails :in_doubt(_, "backups/linux.1.bak")
}

test "after a power cut the entry is the old one, or else the new one with a whole backup" {
  changes = each(0..=20)
  Disk.power_loss_after = changes
  is_saved = {
    _ = add_quiet()
    true
  } catch _ {
    false
  }

  Disk.restart(each(0..10))

  if changes == 20 { expect is_saved }  // So no change was left out.
  if is_saved or not has("boot/linux", old_entry) {
    expect has("boot/linux", new_entry) and has("backups/linux.1.bak", old_entry)
  }

  if Fs.files.has("backups/linux.1.bak") { expect has("backups/linux.1.bak", old_entry) }
}

test "a backup lasts in folders that have only just been made, as by mkdir -p" {
  io.make_folders("var/lib/backups", durable: false)
  _ = add_quiet(backups: "var/lib/backups")
  Disk.restart(each(0..10))
  expect has("boot/linux", new_entry) and has("var/lib/backups/linux.1.bak", old_entry)
}

// Makes the folder TOP/a/b/c, of which only the first few levels are synced. Returns its path, or
// that of a link which leads to it or into it.
fn each_new_folder(top: Path) -> Path {
  levels: List<Path> = [top, "{top}/a", "{top}/a/b", "{top}/a/b/c"]
  synced = each(0..levels.size)
  for depth, level in levels { io.make_folders(level, durable: depth < synced) }
  match each(0..3) {
    0 => levels[3]
    1 => {
      file_details.make_symlink(levels[3], "link")
      "link"
    }
    else => {
      file_details.make_symlink(levels[1], "link")
      "link/b/c"
    }
  }
}

test "a backup lasts, whichever folders on the way to it weren't synced" {
  _ = add_quiet(backups: each_new_folder("var"))
  Disk.restart(each(0..10))
  expect has("var/a/b/c/linux.1.bak", old_entry)
}

test "an entry that's replaced or synced lasts, whichever folders on the way to it weren't" {
  path: Path = "{each_new_folder("site")}/linux"
  is_replaced = each(false, true)
  io.save("site/a/b/c/linux", if is_replaced { old_entry } else { new_entry }, durable: false)
  if is_replaced { _ = add_quiet(path, "boot") } else { sync_entry(path) }
  Disk.restart(each(0..10))
  expect has("site/a/b/c/linux", new_entry)
}

// Returns the entry's own path, or that of a link which leads to it from another folder.
fn each_way_to_the_entry() -> Path {
  io.make_folders("links")
  io.make_folders("current")
  file_details.make_symlink("../boot/linux", "links/linux")
  file_details.make_symlink("../links/linux", "current/linux")
  io.sync_all(["links", "current"])
  match each(0..3) {
    0 => "boot/linux"
    1 => "links/linux"
    else => "current/linux"
  }
}

test "syncing an entry keeps a rename that was only in memory, even through links" {
  path = each_way_to_the_entry()
  io.save("boot/staged", new_entry)
  io.rename("boot/staged", "boot/linux", durable: false)
  sync_entry(path)
  Disk.restart(each(0..10))
  expect has("boot/linux", new_entry)
}

test "syncing an entry keeps bytes that were only in memory, as after a cp of its backup" {
  path = each_way_to_the_entry()
  io.open_to_write("boot/linux").write_at(0, new_entry)
  sync_entry(path)
  Disk.restart(each(0..10))
  expect has("boot/linux", new_entry)
}

test "an entry that has changed since it was read isn't replaced" {
  Fs.files["boot/linux"] = copy "cmdline: rw\n".bytes
  expect add_quiet() fails :changed
  expect has("boot/linux", "cmdline: rw\n") and not Fs.files.has("backups/linux.1.bak")
}

test "an earlier backup is never overwritten" {
  Fs.files["backups/linux.9.bak"] = copy "earlier".bytes
  expect add_quiet() == "backups/linux.10.bak"
  expect has("backups/linux.9.bak", "earlier")
}

test "an undo's backups are numbered apart from a rewrite's" {
  Fs.files["backups/linux.9.bak"] = copy "earlier".bytes
  expect replace_lines([quiet_for("boot/linux")], "backups", :undo) == ["backups/linux.1.undo.bak"]
  expect has("backups/linux.1.undo.bak", old_entry) and has("backups/linux.9.bak", "earlier")
}

const names: List<Text> = ["a", "b", "c"]

fn old_bytes_of(name: Str) -> Text { "title: {name}\ncmdline: ro\n" }

fn three_entries() -> List<Replacement> {
  for name in names { Fs.files["boot/{name}"] = old_bytes_of(name).into_bytes() }
  names.map(name => quiet_for("boot/{name}", old_bytes_of(name)))
}

fn replaced_names() -> List<Text> {
  names.filter(name => has("boot/{name}", "title: {name}\ncmdline: ro quiet\n"))
}

test "every backup is written and synced before the first entry is touched" {
  Fs.files["backups/b.4.bak"] = []
  expect replace_lines(three_entries(), "backups", :rewrite)
    == ["backups/a.1.bak", "backups/b.5.bak", "backups/c.1.bak"]
  expect replaced_names() == names and has("backups/b.5.bak", old_bytes_of("b"))

  expect Disk.draft_in_turn(name: "a") called
  expect before Disk.draft_in_turn(name: drafted) {
    drafted != "a".bytes
      or (Disk.publish.calls.size == 3
        and after Disk.publish returned _ { Disk.sync_yielding returned :done })
  }
}

test "if any entry's backup fails, none is replaced" {
  replacements = three_entries()
  at = each(0..3)
  Fs.free_bytes = at * old_bytes_of("a").size
  expect replace_lines(replacements, "backups", :rewrite) fails Stopped {
    at: stop,
    reason: :not_backed_up(_),
    backups_of_replaced: [],
  } and stop == at

  expect names.all(name => has("boot/{name}", old_bytes_of(name)))
}

test "if any entry has changed or gone, none is replaced or backed up" {
  replacements = three_entries()
  at = each(0..3)
  if each(false, true) { io.remove("boot/{names[at]}") } else { io.save("boot/{names[at]}", "") }
  expect replace_lines(replacements, "backups", :rewrite) fails Stopped {
    at: stop,
    reason: :changed,
    backups_of_replaced: [],
  } and stop == at

  expect replaced_names().is_empty() and io.list_names("backups").is_empty()
}

test "replacing stops at the first entry that can't be written" {
  replacements = three_entries()
  at = each(0..3)
  file_details.chmod("boot/{names[at]}", 0o444)
  expect replace_lines(replacements, "backups", :rewrite) fails stopped
    and stopped.at == at
    and stopped.reason is :not_replaced(_)
    and stopped.backups_of_replaced == names[..at].map(name => "backups/{name}.1.bak")
  expect replaced_names() == names[..at]
}
