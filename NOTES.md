# Notes

## Open questions
- **What is the site's entry format?** SPEC.md doesn't give it. We take an entry to be a text file
  with exactly one `cmdline:` line, and treat the rest as bytes to keep. Only src/entry.stet knows
  this.
- **Should a parameter that the schema doesn't name be let through?** We refuse it, since the schema
  doesn't allow it and it may be a typo.
- **Which wins when an old name and its replacement have different values?** Neither. The
  administrator has to settle it by editing the line.

## Rules that must always hold
1. A command line that is read and printed again has my parameters, in my order, with my quoting.
2. No line is written that has a parameter or a value which my schema doesn't allow.
3. No line is written with an old alias in it, so none is ever beside its replacement, and replacing
   an alias never loses or changes one of my settings.
4. My entry is replaced only after a full backup of it is synced. If the backup fails, the entry is
   untouched.
5. After a crash my entry is the old one or the new one, and never a part of either.
6. Nothing is written but the line that I saw and confirmed. The rest of my entry stays as it was,
   and so does a change that somebody made while I was reviewing.
