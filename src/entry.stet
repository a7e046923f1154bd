// Finds the command line in a boot entry. It follows the `cmdline:` that begins a line, and the
// rest of the entry is kept byte for byte, whatever its encoding.

pub type Entry {
  pub readonly before: List<u8>,
  pub readonly line: Text,
  pub readonly after: List<u8>,
}

pub table EntryError | message: Str {
  no_line            | "it has no cmdline: line"
  several_lines      | "it has more than one cmdline: line"
  not_utf8           | "its command line isn't UTF-8"
}

const key = "cmdline:"
const blanks = ascii_set(" \t")

// A line begins at `at`, with exactly `cmdline:`.
spec fn has_key_at(bytes: [u8], at: Size) -> Bool {
  at < bytes.size and (at == 0 or bytes[at - 1] == '\n') and bytes[at..].starts_with("cmdline:")
}

// The last line of these bytes begins with the key, and has only blanks after it.
spec fn ends_with_key(bytes: [u8]) -> Bool {
  any at in 0..bytes.size {
    has_key_at(bytes, at)
      and every byte in bytes[at + "cmdline:".size..] { byte == ' ' or byte == '\t' }
  }
}

spec fn ends_a_line(rest: [u8]) -> Bool {
  rest.is_empty() or rest == "\r".bytes or rest.starts_with("\n") or rest.starts_with("\r\n")
}

pub fn parse(contents: [u8]) -> Entry {
  claim if succeeds { result.before + result.line.bytes + result.after == contents }

  // The command line is all that follows a `cmdline:` on its own line, and is no part of another.
  claim if succeeds {
    ends_with_key(result.before) and not result.line.bytes.has('\n') and ends_a_line(result.after)
  }

  // No other line counts as a command line, and none that does is overlooked.
  claim (fails EntryError.no_line) == not any at in 0..contents.size { has_key_at(contents, at) }
  claim (fails EntryError.several_lines) == any second in 0..contents.size {
    has_key_at(contents, second) and any first in 0..second { has_key_at(contents, first) }
  }

  // The blanks before it and the CR of a CR LF aren't in it, so they don't count toward its limit.
  claim if succeeds {
    result.line.bytes.first() is not some(' ' | '\t')
      and not (result.line.ends_with("\r") and result.after.starts_with("\n"))
  }

  var found: (Size, Size)? = none, at: Size = 0
  while at < contents.size {
    invariant at == 0 or at > contents.size or contents[at - 1] == '\n'
    invariant (found is none) == not any seen in 0..at { has_key_at(contents, seen) }
    invariant every second in 0..at {
      not (has_key_at(contents, second) and any first in 0..second { has_key_at(contents, first) })
    }

    invariant if found is some((start, end)) {
      start <= end <= contents.size
        and ends_with_key(contents[..start])
        and not contents[start..end].has('\n')
        and ends_a_line(contents[end..])
        and (start == end or contents[start] is not ' ' | '\t')
        and (start == end or contents[end - 1] != '\r' or contents.get(end) != '\n')
    }

    line = contents[at..].cut('\n').0
    if line.strip_prefix(key) is some(rest) {
      if found is not none { fail EntryError.several_lines }
      value = rest.strip_suffix("\r") else rest
      start = at + key.size
      found = (start + value.skip(0, blanks), start + value.size)
    }

    at += line.size + 1
  }

  (start, end) = found else fail EntryError.no_line
  line = contents[start..end].utf8() else fail EntryError.not_utf8
  Entry { before: contents[..start], line, after: contents[end..] }
}

// The whole entry, with `line` as its command line.
pub fn Entry.with_line(self, line: Str) -> List<u8> { @before + line.bytes + @after }
