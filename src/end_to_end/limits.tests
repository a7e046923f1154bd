// The limits on a line's length, and on what it may have outside quotes.
import server/scenarios { CommandResult, read_file, run_command, write_file }
import ../main { check_a, entry_with, is_untouched, rewrite_a, site_schema, with_entries }

test "a line that's too long for common kernels doesn't pass as needing no change" with scenarios {
  (size, exit_code) = each((2047, 0), (2048, 1))
  with_entries(["root=".pad_end(size, 'x')], () => {
    outcome = run_command(rewrite_a)
    expect outcome.exit_code == exit_code and not outcome.stdout.contains("warning")
    expect outcome.stdout.contains("  problem: the line has 2048 bytes") == (size == 2048)
  })
}

test "a character that only looks like a blank is refused" with scenarios {
  (blank, code) = each(
    ("\u{2003}", "U+2003"),
    ("\u{3000}", "U+3000"),
    ("\u{202f}", "U+202F"),
    ("\u{200b}", "U+200B"),
  )

  line = "root=/dev/sda2{blank}ro {each("quiet", "-- single")}"
  problem = "{code} is outside quotes, where only ASCII is allowed"
  with_entries([line], () => {
    expect run_command(check_a) == CommandResult { exit_code: 1, stdout: "entries/a: {problem}\n" }
    outcome = run_command(rewrite_a, input: "y\n")
    expect outcome.exit_code == 1 and outcome.stdout.lines()[2] == "  problem: {problem}"
    expect is_untouched(line)
  })
}

test "a rename can't take a line past the limit, which the schema can raise" with scenarios {
  padding = "tag=".pad_end(2020, 'x')
  line = "{padding} ramdisk=1 root=/dev/sda21"
  renamed = "{padding} ramdisk_size=1 root=/dev/sda21"
  review = "Current:  {line}\nProposed: {renamed}\n  note: ramdisk is renamed to ramdisk_size\n"
  with_entries([line], () => {
    expect run_command(rewrite_a, input: "y\n") == CommandResult {
      exit_code: 1,
      stdout: review
        + "  problem: the line has 2051 bytes, and the limit is 2047\n"
        + "This line can't be written. [e]dit, [n]o: that answer wasn't offered, so it counts as no\n",
      stderr: "bootparams: entries/a wasn't replaced\n",
    }

    expect is_untouched(line)

    write_file("s", "{site_schema}\nmax_bytes=4095  # s390\n")
    outcome = run_command(rewrite_a, input: "y\n")
    expect outcome.exit_code == 0
    expect outcome.stdout == review + "Replace the entry? [y]es, [e]dit, [n]o: "
    expect read_file("entries/a") == entry_with(renamed)
  })
}

test "a line of exactly the limit is good, with its quotes and its last blank" with scenarios {
  start = "root=\"LABEL=café\" site=\"Zürich\" \"tag=a\u{2003}b\" -- \"é\" "
  line = "{start}{"x".repeat(2046 - start.size)} "
  with_entries([], () => {
    write_file("s", "{site_schema}\nsite enum Zürich Bern\n")
    write_file("entries/a", "title: Linux\ncmdline: \t {line}\r\n")
    expect run_command(check_a) == CommandResult {}
    write_file("entries/a", "title: Linux\ncmdline: \t {line} \r\n")
    expect run_command(check_a).stdout
      == "entries/a: the line has 2048 bytes, and the limit is 2047\n"
  })
}

test "a shorter name can mend an entry that's too long" with scenarios {
  with_entries(["root=/dev/sda2 read_only"], () => {
    write_file("s", "{site_schema}\nmax_bytes=0x11\nmax_bytes int\n")
    expect run_command(rewrite_a, input: "y\n").exit_code == 0
    expect read_file("entries/a") == entry_with("root=/dev/sda2 ro")
  })
}

test "the review lists both limits after the other problems, and still renames" with scenarios {
  with_entries(["ramdisk=1 loglevel=9 tag=\"é\" -- a\u{3000}b ü"], () => {
    write_file("s", "max_bytes=45\n{site_schema}")
    outcome = run_command(rewrite_a, input: "n\n")
    expect outcome.exit_code == 1
    expect outcome.stdout.lines()[1..] == [
      "Proposed: ramdisk_size=1 loglevel=9 tag=\"é\" -- a\u{3000}b ü",
      "  note: ramdisk is renamed to ramdisk_size",
      "  problem: loglevel=9 isn't allowed: loglevel takes an integer from 0 to 7, with no leading zero",
      "  problem: U+3000 is outside quotes, where only ASCII is allowed",
      "  problem: the line has 46 bytes, and the limit is 45",
      "This line can't be written. [e]dit, [n]o: ",
    ]
  })
}

test "check lists both limits after U+FFFD, and neither after a syntax error" with scenarios {
  line = "tag=\u{fffd} root=LABEL=café "
  with_entries([line], () => {
    write_file("s", "{site_schema}\nmax_bytes=24\n")
    expect run_command(check_a).stdout.lines() == [
      "entries/a: the line has U+FFFD, which replaces text that wasn't saved as UTF-8",
      "entries/a: U+00E9 is outside quotes, where only ASCII is allowed",
      "entries/a: the line has 25 bytes, and the limit is 24",
    ]

    write_file("entries/a", entry_with("{line}\""))
    expect run_command(check_a).stdout == "entries/a: a quote is never closed\n"
  })
}

// A word that the schema allows once it's renamed, and how many bytes it then has.
table Word | written: Str  | bytes: Int {
  plain    | "ro"          | 2
  grows    | "ramdisk=1"   | 14
  shrinks  | "read_only"   | 2
  quoted   | "tag=\"é b\"" | 10
}

type Words = List<Word> where it.size <= 5
type Spare = Int where -6 <= it <= 6

test "just the lines that fit are written or called good" (
  words: Words,
  spare: Spare,
  has_init_arguments: Bool,
  has_crlf: Bool,
) with scenarios {
  // An alias right beside its replacement would be dropped, so `quiet` keeps them apart.
  tail = if has_init_arguments { "-- single\t " } else { "" }
  line = "root=/a {words.map(word => "{word.written} quiet ").join("")}{tail}"
  proposed_bytes = 8 + words.sum(word => word.bytes + 7) + tail.size
  limit = proposed_bytes + spare
  has_alias = words.any(word => word is :grows | :shrinks)
  contents = "cmdline: \t{line}{if has_crlf { "\r\n" } else { "\n" }}"
  with_entries([], () => {
    write_file("s", "{site_schema}\nmax_bytes={limit}")
    write_file("entries/a", contents)
    checked = run_command(check_a)
    expect (checked.exit_code == 0) == (line.size <= limit and not has_alias)
    expect checked.stdout.ends_with(": the line has {line.size} bytes, and the limit is {limit}\n")
      == (line.size > limit)

    expect run_command(rewrite_a, input: "y\n").exit_code == if spare >= 0 { 0 } else { 1 }
    renamed = contents.replace("ramdisk=", "ramdisk_size=").replace("read_only", "ro")
    expect read_file("entries/a") == if spare >= 0 { renamed } else { contents }
  })
}
