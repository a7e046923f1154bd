# Notes

## Rules that must always hold
1. A command line that is read and printed again has my parameters, in my order, with my quoting.
2. No line is written that has a parameter or a value which my schema doesn't allow.
3. No line is written with an old alias in it, so none is ever beside its replacement, and replacing
   an alias never loses or changes one of my settings.
4. No line is written, or called good, that's longer than my limit or has anything but ASCII outside
   quotes. Those two limits turn away no other line, and change none of its bytes.
5. `--set` and `--remove` give each name just what I asked for. My other parameters keep their order
   and spelling, apart from replacing aliases.
6. Nothing is written but the command line that I saw and confirmed, on the line that begins with
   `cmdline:`. The rest of my entry stays as it is today, even in an `undo`, and so does a change
   that somebody made while I was reviewing.
7. No entry is replaced until all that are to be replaced have a full, synced backup. If a backup
   fails, they're all untouched.
8. After a crash my entry is the old one or the new one, and never a part of either.
9. If I haven't edited, running the command again finishes what a failure or a crash left, and
   otherwise changes nothing.
10. No command changes or deletes a backup in my backup folder.
11. An entry has the same backups, whichever symbolic link I reach it by.

Rules 2, 3 and 5 are about the kernel's parameters, which come before any `--`.

## Other rules

### Lines and schemas
- As in the kernel, `-` and `_` are the same in a name, and capitals matter.
- A parameter may be repeated, as `console` often is, and each of its values is checked.
- An integer fits in 64 signed bits, and has no leading zero, plus sign or suffix such as `M`.
- The command line has to be UTF-8, though the entry's other lines needn't be.
- A CR that's the entry's last byte ends the line as CR LF does, and doesn't count toward its limit.
- Problems are listed in this order: the parameters', a `--` that isn't allowed, U+FFFD, the first
  other character outside quotes that isn't ASCII, and the length. A line that can't be parsed has
  only that problem.
- A schema is refused if it declares a name twice, has an alias that leads to no parameter, or has a
  second `max_bytes=` line, or anything but a comment after that number.
- `max_bytes=` isn't a parameter's name, so it can't be spelled with a dash, and `max_bytes int`
  declares an ordinary parameter.

### Aliases and options
- An alias is renamed where it stands, to the newest name if there's a chain of them. It's dropped
  only if it's right beside its replacement and all their values are the same, apart from quoting.
  Dropping one that's further away would break rule 3, as in `ro rw read_only`.
- An alias that disagrees with its replacement is left for the administrator to settle by an edit.
- A parameter that's removed goes with the blanks before it. If it's first, or all before it are
  removed too, it goes with those after it. The first of a name's `--set`s keeps the blanks before
  the place that it takes, and any other new parameter is set off by one space.
- A `--set` or a `--remove` is refused if it has blanks around it, or isn't UTF-8. `--remove NAME=`
  takes out just those with an empty value. A name counts as both set and removed even if the
  `--remove` gives a value or an old name.

### The review
- The options' notes come before the aliases': what's taken out or replaced, in the line's order,
  and then what's put in, in the options' order. Like the aliases', they're gone after an edit.
- A character that could move the cursor or reorder the text is only U+FFFD in the review. The entry
  gets the character itself.
- The end of the input counts as no. So does an answer from a pipe or a file that's blank, or wasn't
  offered.
- An edit's lines are trimmed and joined with single spaces, even inside quotes.
- If the editor fails, anything that it saved is kept in a file that the review names.
- In an `undo`, a backup's line that can't be parsed is a problem, which an edit can mend. Today's
  line needn't parse.

### Saving
- An entry that needs no change is synced, but isn't written. Among several, it's synced as it's
  shown, whatever becomes of the others. If that fails they still go ahead, and a run that would
  have exited with 0 exits with 4. Standard error only mentions such an entry if its sync fails, and
  a change to it during the review stops nothing.
- An entry has changed during the review if its path has come to lead to another file, even one
  with the same bytes.
- A replaced entry keeps its permissions. If it's a symbolic link, the file that it leads to is
  replaced.
- Two hard links to one file count as two entries, and each is replaced.
- When a failure stops several entries, standard error gives the reason for the one that met it, and
  says of the others that they are or weren't replaced. A backup folder that can't be used counts
  against the first. Backups that were already written are kept.
- Of the folders above an entry and its backup, any that you can't read isn't synced.
- A crash may leave a hidden file ending in `.saving~` beside the entry or the backup, until the
  next save of that file.

### Backups
- `rewrite` makes the backup folder if it's missing. A backup has mode 0600.
- An `undo`'s backups are numbered apart from a `rewrite`'s.
- `undo` passes over a name that `rewrite` couldn't have given, such as `a.0.bak` or `a.07.bak`.
  `rewrite` still counts on from it, so `a.8.bak` comes after `a.07.bak`.
- By rule 10, an `undo`'s backup is refused as an entry too. So is a file in the backup folder that
  a symbolic link with a backup's name leads to. Another hard link to a backup is an ordinary entry,
  since replacing it leaves the backup as it was.
- `undo` waits for a run that's saving to the same backup folder, before it reads the entries. If
  the folder can't be read, it exits with 2 and names the first entry.
