// Finds the command line in a boot entry. It follows `cmdline:` on a line of its own, and the rest
// of the entry is kept byte for byte, whatever its encoding.

pub type Entry {
  pub readonly before: List<u8>,
  pub readonly line: Text,
  pub readonly after: List<u8>,
}

pub table EntryError | message: Str {
  no_line            | "it has no cmdline: line"
  several_lines      | "it has more than one cmdline: line"
  not_utf8           | "its command line isn't UTF-8"
}

const blanks = ascii_set(" \t")

pub fn parse(contents: [u8]) -> Entry {
  claim if succeeds { result.before + result.line.bytes + result.after == contents }

  var found: (Size, Size)? = none, at: Size = 0
  while at < contents.size {
    line = contents[at..].cut('\n').0
    if line.cut(':') is (key, some(rest)) and key.trim() == "cmdline".bytes {
      if found is not none { fail EntryError.several_lines }
      value = rest.strip_suffix("\r") else rest
      start = at + key.size + 1
      found = (start + value.skip(0, blanks), start + value.size)
    }

    at += line.size + 1
  }

  (start, end) = found else fail EntryError.no_line
  line = contents[start..end].utf8() else fail EntryError.not_utf8
  Entry { before: contents[..start], line, after: contents[end..] }
}

// The whole entry, with `line` as its command line.
pub fn Entry.with_line(self, line: Str) -> List<u8> { @before + line.bytes + @after }
