# Reviews

## 2027-01-07, of ec30239

Five bugs were seen in the built program. None loses data, and the last two are small.

**Tried, and found right:** 1,500 generated lines and options against a separate model, each
rewritten and undone twice if it changed. 120 runs that were sent a kill and then run again, and
four runs at once. Odd file names, pipes, closed and full streams, owners and attributes, and
backups that are pipes or folders. The editor from a pipe and at a terminal, failing and slow. The
edges of integers and quoting. A 3 MB line takes under a second, and 2,000 entries with 50,000
backups take under 4 s. All of it ran as root, and no power was cut.

### Bugs, worst first
Each starts in an empty folder that's outside /tmp, with `printf 'ro flag\nquiet flag\n' > s`.

**1. `undo` can't go back if the backup folder's name ends in `/.`**

    echo 'cmdline: ro quiet' > a
    echo y | bootparams rewrite a --schema s --backups b/. --remove quiet
    echo y | bootparams undo a --schema s --backups b/.

It should put back `ro quiet`, since `rewrite` took that folder and saved b/a.1.bak in it. It exits
with 2 and says `a has no backup to go back to: b/.: the path or the operation is invalid`. So do
`./.` and `"$PWD/."`. `b`, `b/` and `.` work.

**2. A line that doesn't begin with `cmdline:` is taken for the command line**

README.md says that an entry has "exactly one line that begins with `cmdline:`. Its other lines can
hold anything."

    printf 'notes:\n  cmdline: was ro until May\ncmdline: ro quiet\n' > a
    bootparams check a --schema s

It should exit with 0. It exits with 2 and says `it has more than one cmdline: line`, and so does
`rewrite`. A line that begins with `cmdline :` has the same effect.

    printf 'rescue:\n  cmdline: ro quiet\n' > a
    echo y | bootparams rewrite a --schema s --backups b --remove quiet

It should exit with 2, as the entry has no such line. It changes the indented line and exits with 0,
and `check` calls the entry good. A test expects those blanks to be allowed, so if the site's format
does allow them, it's README.md that's wrong.

**3. A symbolic link is refused if it's in the backup folder or /tmp, and leads out of it**

    mkdir boot home; echo 'cmdline: ro quiet' > boot/a; ln -s ../boot/a home/a
    echo y | bootparams rewrite home/a --schema s --backups home --remove quiet

It should replace boot/a, since NOTES.md says of a link that "the file that it leads to is
replaced", with no exception. It exits with 2, says `home/a: access is denied`, and tells the
administrator to edit package.stet. `check` passes that same link. `undo` refuses it too, and
`--backups .` has this effect on an entry whose folder is a link, as with `entries -> ../boot`. A
schema that's such a link is refused as well. Under /tmp that goes for `check` too, and a backup
folder that's such a link fails with 3, after the yes.

**4. A schema's value needs quotes if it has a character such as "à"**

    echo 'label enum voilà' > s; echo 'cmdline: label="voilà"' > a
    bootparams check a --schema s

It should exit with 0. README.md says of quoting what isn't ASCII that "the values in a schema don't
have this limit", and NOTES.md's rule on the byte A0 is about a command line. It exits with 2 and
says `s:1: a character outside quotes has the byte A0, which the kernel takes for a blank`.

**5. An entry loses its setuid, setgid and sticky bits**

    echo 'cmdline: ro quiet' > a; chmod 2644 a
    echo y | bootparams rewrite a --schema s --backups b --remove quiet

The mode should still be 2644, since NOTES.md says that "a replaced entry keeps its mode". It's 644.
4755 and 1644 lose their first digit too.

### For the owner to decide
Each of these was seen. They follow the ticket or a documented limit, but could hurt.

- **Should `undo` know which file a backup came from?** It goes by the name alone, so it can offer
  another entry's line, with no warning, and write it after a yes:
  - Rewrite `default -> old`, point the link at `new`, and undo `default`. `new` gets `old`'s line,
    with its `root=`, and `undo old` finds no backup. README.md doesn't warn of this.
  - Rewrite `m`, then rewrite it through `cur -> m`, and undo `m`. That takes back both rewrites.
  - Rewrite p/a and then q/a with one backup folder, and undo p/a. It gets q/a's line. README.md
    does warn of this.
  - Copy the entry `z.2` to b/z.2.bak by hand, and undo `z`. It gets `z.2`'s line.
- **Should a rewrite that replaced nothing count as the last one?** Write a bad `root=` to `a`. Then
  rewrite `a` and another entry whose backup fails, which exits with 3 and leaves a.2.bak. `undo a`
  now says that the entry needs no change, and exits with 0. The bad line stays, and only a.1.bak
  has the good one.
- **Should `rewrite` refuse a backup as an entry, as `undo` does?** With `--backups entries`, a later
  `rewrite entries/*` changes a.1.bak too. README.md warns of that, but NOTES.md says that a backup
  is never overwritten. The old bytes do survive, in a.1.bak.1.bak.
- **Should `undo` notice a backup that was cut short afterward,** as by a bad copy? If it ends in
  `cmdline: root=/dev/sd`, that line is offered as good, and written after a yes.
