# Reviews

## 2027-01-07, of ec30239

Five bugs were seen in the built program. None loses data, and the last two are small.

**Tried, and found right:** 1,500 generated lines and options against a separate model, each
rewritten and undone twice if it changed. 120 runs that were sent a kill and then run again, and
four runs at once. Odd file names, pipes, closed and full streams, owners and attributes, and
backups that are pipes or folders. The editor from a pipe and at a terminal, failing and slow. The
edges of integers and quoting. A 3 MB line takes under a second, and 2,000 entries with 50,000
backups take under 4 s. All of it ran as root, and no power was cut.

### Bugs, worst first
Each starts in an empty folder that's outside /tmp, with `printf 'ro flag\nquiet flag\n' > s`.

**1. `undo` can't go back if the backup folder's name ends in `/.`**

    echo 'cmdline: ro quiet' > a
    echo y | bootparams rewrite a --schema s --backups b/. --remove quiet
    echo y | bootparams undo a --schema s --backups b/.

It should put back `ro quiet`, since `rewrite` took that folder and saved b/a.1.bak in it. It exits
with 2 and says `a has no backup to go back to: b/.: the path or the operation is invalid`. So do
`./.` and `"$PWD/."`. `b`, `b/` and `.` work.

**2. A line that doesn't begin with `cmdline:` is taken for the command line**

README.md says that an entry has "exactly one line that begins with `cmdline:`. Its other lines can
hold anything."

    printf 'notes:\n  cmdline: was ro until May\ncmdline: ro quiet\n' > a
    bootparams check a --schema s

It should exit with 0. It exits with 2 and says `it has more than one cmdline: line`, and so does
`rewrite`. A line that begins with `cmdline :` has the same effect.

    printf 'rescue:\n  cmdline: ro quiet\n' > a
    echo y | bootparams rewrite a --schema s --backups b --remove quiet

It should exit with 2, as the entry has no such line. It changes the indented line and exits with 0,
and `check` calls the entry good. A test expects those blanks to be allowed, so if the site's format
does allow them, it's README.md that's wrong.

**3. A symbolic link is refused if it's in the backup folder or /tmp, and leads out of it**

    mkdir boot home; echo 'cmdline: ro quiet' > boot/a; ln -s ../boot/a home/a
    echo y | bootparams rewrite home/a --schema s --backups home --remove quiet

It should replace boot/a, since NOTES.md says of a link that "the file that it leads to is
replaced", with no exception. It exits with 2, says `home/a: access is denied`, and tells the
administrator to edit package.stet. `check` passes that same link. `undo` refuses it too, and
`--backups .` has this effect on an entry whose folder is a link, as with `entries -> ../boot`. A
schema that's such a link is refused as well. Under /tmp that goes for `check` too, and a backup
folder that's such a link fails with 3, after the yes.

**4. A schema's value needs quotes if it has a character such as "à"**

    echo 'label enum voilà' > s; echo 'cmdline: label="voilà"' > a
    bootparams check a --schema s

It should exit with 0. README.md says of quoting what isn't ASCII that "the values in a schema don't
have this limit", and NOTES.md's rule on the byte A0 is about a command line. It exits with 2 and
says `s:1: a character outside quotes has the byte A0, which the kernel takes for a blank`.

**5. An entry loses its setuid, setgid and sticky bits**

    echo 'cmdline: ro quiet' > a; chmod 2644 a
    echo y | bootparams rewrite a --schema s --backups b --remove quiet

The mode should still be 2644, since NOTES.md says that "a replaced entry keeps its mode". It's 644.
4755 and 1644 lose their first digit too.

### For the owner to decide
Each of these was seen. They follow the ticket or a documented limit, but could hurt.

- **Should `undo` know which file a backup came from?** It goes by the name alone, so it can offer
  another entry's line, with no warning, and write it after a yes:
  - Rewrite `default -> old`, point the link at `new`, and undo `default`. `new` gets `old`'s line,
    with its `root=`, and `undo old` finds no backup. README.md doesn't warn of this.
  - Rewrite `m`, then rewrite it through `cur -> m`, and undo `m`. That takes back both rewrites.
  - Rewrite p/a and then q/a with one backup folder, and undo p/a. It gets q/a's line. README.md
    does warn of this.
  - Copy the entry `z.2` to b/z.2.bak by hand, and undo `z`. It gets `z.2`'s line.
- **Should a rewrite that replaced nothing count as the last one?** Write a bad `root=` to `a`. Then
  rewrite `a` and another entry whose backup fails, which exits with 3 and leaves a.2.bak. `undo a`
  now says that the entry needs no change, and exits with 0. The bad line stays, and only a.1.bak
  has the good one.
- **Should `rewrite` refuse a backup as an entry, as `undo` does?** With `--backups entries`, a later
  `rewrite entries/*` changes a.1.bak too. README.md warns of that, but NOTES.md says that a backup
  is never overwritten. The old bytes do survive, in a.1.bak.1.bak.
- **Should `undo` notice a backup that was cut short afterward,** as by a bad copy? If it ends in
  `cmdline: root=/dev/sd`, that line is offered as good, and written after a yes.

## 2027-01-07, again, of f9e9f17

This looked where the review above didn't, and saw one more bug, which loses no data. The code is
the same, so the five above still stand.

**Tried, and found right:**
- 1,946 runs of `rewrite` and `undo` on two entries, each with an error or a signal injected at one
  real system call, and then run again. No entry was torn or replaced without its backup, no exit
  code or message was wrong about what was replaced, and each second run finished. If `fchmod`
  fails, the entry gets mode 0600, with a warning.
- Read-only and unreadable files and folders, as root with no capabilities. Low limits on file size
  and open files, and calls that an older kernel lacks.
- 4,000 generated schemas against a separate model, with 25 lines each. 1,500 mixes of links, `..`,
  and working folders, where only a backup folder that's a dangling link failed, and safely.
- Vim at a terminal, with Ctrl-C, Ctrl-Z and a hangup. Two runs with different backup folders, and
  another writer while the new entry is being synced.
- A 300 MB entry takes under 3 s, and 40,000 options with a chain of 300,000 aliases under 2 s.

No power was cut, and no FAT or network disk or second user was tried.

### Bugs
**6. Where /proc isn't mounted, `rewrite` and `undo` fail, and say that files which exist don't**

An administrator meets this in a bare chroot, as when mending a machine that no longer boots. As
root, in an empty folder that has a copy of the program:

    printf 'ro flag\nquiet flag\n' > s; echo 'cmdline: ro quiet' > a
    echo y | chroot . /bootparams rewrite a --schema s --backups b --remove quiet

It should replace the entry, as it does outside the chroot. The files can be used, `check` passes
them there, and nothing says that the program needs /proc. It makes the folder b, and then exits
with 3 and says `a wasn't replaced, since its backup failed: b: no such file or folder`. Also:
- `undo` exits with 2 and says `a: no such file or folder`, though the entry and its backup are
  there. So does `rewrite` of several entries.
- For an entry that needs no change, `rewrite` exits with 4 and says that it `may not be safely on
  the disk`, for that same false reason.

### For the owner to decide
Each of these was seen. They follow a ticket or a documented rule, but could hurt.

- **Should `undo entries/*` leave out an entry that the last run left alone?** Rewrite `a` and `c`
  with `--set root=/dev/new`. Rewrite both with `--remove quiet`, which only `a` has. `undo a c`
  gives `a` its `quiet` back, but takes `c` back to `root=/dev/old`. README.md warns of this, but
  it's the ticket's own command, and the review doesn't say that `c`'s backup is from an older run.
- **Should there be a way to undo the removal of a name that isn't in the schema?** `--remove
  nomodeset` is allowed for such a name. If the machine needed it, `undo` finds a problem in the old
  line and exits with 1, for the other entries too, until the schema is changed.
- **Should an entry that can't be written be found before any is replaced?** With `c` read-only or
  immutable, `rewrite a c d` replaces `a`, leaves `c` and `d`, and exits with 4. README.md says to
  run the command again, which exits with 3 until `c` is made writable.
- **Should the review warn of a kernel parameter after `--`?** With `-- unchecked`, as in the
  example's schema, adding `loglevel=99` to the end of `ro -- single` in the editor is written with
  no note or problem. The kernel won't read it.
- **Should it warn of an invisible character in quotes, or an empty value?** `root="/dev/sda2"` with
  U+200B before its last quote is good, and looks right. So is `root=`, which is what an unset shell
  variable makes of `root=$DISK`.
- **Should it warn that an entry has another hard link?** After `ln a c`, `rewrite a` exits with 0,
  and doesn't say that `c` still has the old line.
- **Should the backup folder be private?** It's made with mode 0755 under the usual umask, and
  whoever can read it can lock it. While `flock b sleep 14` runs, `undo` waits, with no time limit,
  and only says why after 10 s.
