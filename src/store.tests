import file_details
import system { FakeDisk }
import ./schema

const old_entry = "title: Linux\ncmdline: ro\n"
const new_entry = "title: Linux\ncmdline: ro quiet\n"

fn disk_with_entry() -> FakeDisk {
  var disk = FakeDisk.new()
  disk.files["boot/linux"] = copy old_entry.bytes
  disk
}

with Fs, Disk, FileInfo, FileControl = disk_with_entry()

fn add_quiet(path: Path = "boot/linux", backups: Path = "backups") -> Text {
  :approved(line) = approval.judge(schema.parse("ro flag\nquiet flag"), "ro quiet") else {
    panic("the schema allows this line")
  }

  replace_line(path, entry.parse(old_entry), line, backups)
}

fn has(path: Str, contents: Str) -> Bool { Fs.files.get(path) == contents.bytes }

test "the backup is written in full and synced before the entry is touched" {
  expect add_quiet() == "backups/linux.1.bak"
  expect has("boot/linux", new_entry) and has("backups/linux.1.bak", old_entry)

  // A save drafts a hidden file, writes it, and publishes it under its real name.
  expect Disk.draft_in_turn(name: "linux") called
  expect before Disk.draft_in_turn(name: drafted) {
    drafted != "linux".bytes
      or (Disk.write_at(at: 0, data: old_entry) returned :done
        and Disk.publish returned :done
        and after Disk.publish returned _ { Disk.sync_yielding returned :done })
  }

  // Neither file gets its name until its bytes are synced.
  expect Disk.publish.calls.size == 2
  expect before Disk.publish {
    after Disk.write_at returned _ { Disk.sync_yielding returned :done }
  }
}

// The first syncs are of the new folder, both names in /here/backups, and the backup's bytes and
// name. Then come the three names in /here/boot/linux, and the new entry's bytes and name.
const backup_syncs = 5
const entry_way_syncs = 3

test "if any step of the backup fails, the entry is untouched" {
  match each(0..5) {
    0 => Fs.free_bytes = old_entry.size - 1
    1 => Fs.files["backups"] = []
    2 => Disk.draft_in_turn.answer_next(:failed(:denied))
    3 => Disk.publish.answer_next(:failed(:other))
    else => Disk.syncs_before_failure = each(0..backup_syncs)
  }

  expect add_quiet() fails :not_backed_up(_)
  expect has("boot/linux", old_entry)
  expect Disk.draft_in_turn(name: "linux") never called
}

test "an entry that can't be written is left as it was" {
  Fs.free_bytes = old_entry.size
  expect add_quiet() fails :not_replaced(_)
  expect has("boot/linux", old_entry)
}

test "an entry whose folders can't be synced is left as it was" {
  Disk.syncs_before_failure = backup_syncs + each(0..entry_way_syncs)
  expect add_quiet() fails :not_replaced(_)
  expect has("boot/linux", old_entry)
}

test "a failure of the last sync isn't reported as success, or as no change" {
  Disk.syncs_before_failure = backup_syncs + entry_way_syncs + 1
  expect add_quiet() fails :in_doubt(_, "backups/linux.1.bak")
}

test "after a power cut the entry is the old one, or else the new one with a whole backup" {
  changes = each(0..=20)
  Disk.power_loss_after = changes
  is_saved = {
    _ = add_quiet()
    true
  } catch _ {
    false
  }

  Disk.restart(each(0..10))

  if changes == 20 { expect is_saved }  // So no change was left out.
  if is_saved or not has("boot/linux", old_entry) {
    expect has("boot/linux", new_entry) and has("backups/linux.1.bak", old_entry)
  }

  if Fs.files.has("backups/linux.1.bak") { expect has("backups/linux.1.bak", old_entry) }
}

test "a backup lasts in folders that have only just been made, as by mkdir -p" {
  io.make_folders("var/lib/backups", durable: false)
  _ = add_quiet(backups: "var/lib/backups")
  Disk.restart(each(0..10))
  expect has("boot/linux", new_entry) and has("var/lib/backups/linux.1.bak", old_entry)
}

// Makes the folder TOP/a/b/c, of which only the first few levels are synced. Returns its path, or
// that of a link which leads to it or into it.
fn each_new_folder(top: Path) -> Path {
  levels: List<Path> = [top, "{top}/a", "{top}/a/b", "{top}/a/b/c"]
  synced = each(0..levels.size)
  for depth, level in levels { io.make_folders(level, durable: depth < synced) }
  match each(0..3) {
    0 => levels[3]
    1 => {
      file_details.make_symlink(levels[3], "link")
      "link"
    }
    else => {
      file_details.make_symlink(levels[1], "link")
      "link/b/c"
    }
  }
}

test "a backup lasts, whichever folders on the way to it weren't synced" {
  _ = add_quiet(backups: each_new_folder("var"))
  Disk.restart(each(0..10))
  expect has("var/a/b/c/linux.1.bak", old_entry)
}

test "an entry that's replaced or synced lasts, whichever folders on the way to it weren't" {
  path: Path = "{each_new_folder("site")}/linux"
  is_replaced = each(false, true)
  io.save("site/a/b/c/linux", if is_replaced { old_entry } else { new_entry }, durable: false)
  if is_replaced { _ = add_quiet(path, "boot") } else { sync_entry(path) }
  Disk.restart(each(0..10))
  expect has("site/a/b/c/linux", new_entry)
}

// Returns the entry's own path, or that of a link which leads to it from another folder.
fn each_way_to_the_entry() -> Path {
  io.make_folders("links")
  io.make_folders("current")
  file_details.make_symlink("../boot/linux", "links/linux")
  file_details.make_symlink("../links/linux", "current/linux")
  io.sync_all(["links", "current"])
  match each(0..3) {
    0 => "boot/linux"
    1 => "links/linux"
    else => "current/linux"
  }
}

test "syncing an entry keeps a rename that was only in memory, even through links" {
  path = each_way_to_the_entry()
  io.save("boot/draft", new_entry)
  io.rename("boot/draft", "boot/linux", durable: false)
  sync_entry(path)
  Disk.restart(each(0..10))
  expect has("boot/linux", new_entry)
}

test "syncing an entry keeps bytes that were only in memory, as after a cp of its backup" {
  path = each_way_to_the_entry()
  io.open_to_write("boot/linux").write_at(0, new_entry)
  sync_entry(path)
  Disk.restart(each(0..10))
  expect has("boot/linux", new_entry)
}

test "an entry that has changed since it was read isn't replaced" {
  Fs.files["boot/linux"] = copy "cmdline: rw\n".bytes
  expect add_quiet() fails :changed
  expect has("boot/linux", "cmdline: rw\n") and not Fs.files.has("backups/linux.1.bak")
}

test "an earlier backup is never overwritten" {
  Fs.files["backups/linux.9.bak"] = copy "earlier".bytes
  expect add_quiet() == "backups/linux.10.bak"
  expect has("backups/linux.9.bak", "earlier")
}

expect next_backup_name("a", ["a.10.bak", "a.2.bak", "a.1.50.bak", "ab.70.bak", "a.90"])
  == "a.11.bak"
