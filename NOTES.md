# Notes

## Open questions
None.

## Rules that must always hold
1. A command line that is read and printed again has my parameters, in my order, with my quoting.
2. No line is written that has a parameter or a value which my schema doesn't allow.
3. No line is written with an old alias in it, so none is ever beside its replacement, and replacing
   an alias never loses or changes one of my settings.
4. My entry is replaced only after a full backup of it is synced. If the backup fails, the entry is
   untouched.
5. After a crash my entry is the old one or the new one, and never a part of either.
6. Nothing is written but the line that I saw and confirmed. The rest of my entry stays as it was,
   and so does a change that somebody made while I was reviewing.
7. No line is written, or called good, that's longer than my limit or has anything but ASCII outside
   quotes.
8. Those two limits turn away no line that meets them both, and change none of its bytes.
9. `--set` and `--remove` give each name just what I asked for. My other parameters keep their order
   and spelling, apart from replacing aliases.
10. No entry is replaced until all that are to be replaced have synced backups.
11. If I haven't edited, running the command again finishes what a failure or a crash left, and
    otherwise changes nothing.
12. `undo` brings back only the command line. The rest of my entry stays as it is today.
13. No command changes or deletes a backup in my backup folder.
14. An entry has the same backups, whichever symbolic link I reach it by.
15. No line of my entry is changed but the one that begins with `cmdline:`.

Rules 2, 3 and 9 are about the kernel's parameters, which come before any `--`.

## Other rules
- As in the kernel, `-` and `_` are the same in a name, and capitals matter.
- A name that isn't in the schema is refused.
- What follows `--` is refused unless the schema says `-- unchecked`. It's neither renamed nor
  checked against the schema's names, so `ramdisk_size=1 -- ramdisk=2` can be written.
- A parameter may be repeated, as `console` often is, and each of its values is checked.
- An alias is renamed where it stands, to the newest name if there's a chain of them. It's dropped
  only if it's right beside its replacement and all their values are the same, apart from quoting.
  Dropping one that's further away would break rule 3, as in `ro rw read_only`.
- An alias that disagrees with its replacement is left for the administrator to settle by an edit.
- An integer fits in 64 signed bits, and has no leading zero, plus sign or suffix such as `M`.
- A line is refused if it has an unclosed quote, an ASCII control character other than a tab, or,
  outside quotes, a character with the byte A0 (such as "à"), which the kernel takes for a blank.
- Problems are listed in this order: the parameters', a `--` that isn't allowed, U+FFFD, the first
  other character outside quotes that isn't ASCII, and the length. A line that can't be parsed has
  only that problem.
- A CR that's the entry's last byte ends the line as CR LF does, and doesn't count toward its limit.
- The command line has to be UTF-8. The entry's other lines needn't be. In an edit, bytes that
  aren't UTF-8 become U+FFFD, and a line that has that character is refused.
- A schema's value with the byte A0 needs quotes.
- A schema is refused if it declares a name twice, or has an alias that leads to no parameter.
- A schema is refused if it has a second `max_bytes=` line, or anything but a comment after the
  number. That word isn't a parameter's name, so it can't be spelled with a dash, and
  `max_bytes int` declares an ordinary parameter.
- A parameter that's removed goes with the blanks before it. If it's first, or all before it are
  removed too, it goes with those after it. The first of a name's `--set`s keeps the blanks before
  the place that it takes, and any other new parameter is set off by one space.
- A `--set` or a `--remove` is refused if it has blanks around it, or isn't UTF-8. `--remove NAME=`
  takes out just those with an empty value. A name can't be both set and removed, even if the
  `--remove` gives a value or an old name.
- The options' notes come before the aliases': what's taken out or replaced, in the line's order,
  and then what's put in, in the options' order. Like the aliases', they're gone after an edit.
- The review shows a character that could move the cursor or reorder the text as U+FFFD. The entry
  gets the character itself.
- The end of the input counts as no. An answer that wasn't offered, or a blank one, is asked again
  at a terminal, and counts as no from a pipe or a file.
- An edit's lines are trimmed and joined with single spaces, even inside quotes.
- If the editor fails, the proposed line stays as it was, and anything it saved is kept in a file
  that the review names.
- An entry that needs no change is synced, but isn't written or backed up. Among several, it's
  synced as it's shown, whatever becomes of the others. If that fails they still go ahead, and a
  run that would have exited with 0 exits with 4. Standard error only mentions such an entry if its
  sync fails, and a change to it during the review stops nothing.
- An entry has changed during the review if its path has come to lead to another file, even one
  with the same bytes.
- Two hard links to one file count as two entries, and each is replaced.
- When a failure stops several entries, standard error gives the reason for the one that met it, and
  says of the others that they are or weren't replaced. A backup folder that can't be used counts
  against the first. Backups that were already written are kept.
- The folders above the entry and its backup are synced too, apart from any that you can't read.
- `rewrite` makes the backup folder if it's missing. A backup has mode 0600, and is never
  overwritten or deleted.
- `undo` backs an entry up too, by rule 4. Its backups are numbered on their own, as in
  `a.1.undo.bak`, and it never takes a line from one. So a second `undo` neither redoes the rewrite
  nor goes further back, by rule 11.
- `undo` passes over a name that `rewrite` couldn't have given, such as `a.0.bak` or `a.07.bak`.
- A backup's line that can't be parsed is a problem in the review, which an edit can mend. Today's
  line needn't parse.
- By rule 13, an `undo`'s backup is refused as an entry too. So is a file in the backup folder that
  a symbolic link with a backup's name leads to. Another hard link to a backup is an ordinary entry,
  since replacing it leaves the backup as it was.
- `undo` waits for a run that's saving to the same backup folder, before it reads the entries. If
  the folder can't be read, it exits with 2 and names the first entry.
- A `rewrite` that failed after backing an entry up counts as that entry's last.
- A replaced entry keeps its mode, but loses its setuid, setgid and sticky bits.
- If an entry is a symbolic link, the file that it leads to is replaced. But a symbolic link that
  leads out of the backup folder or /tmp is refused.
- A crash may leave a hidden file ending in `.saving~` beside the entry or the backup, until the
  next save of that file.
