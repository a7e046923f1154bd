test "only the command line is replaced" {
  head = each(
    "cmdline:",
    "title: A\n# cmdline: old\n  cmdline: x\ncmdline :\ncmdline:\t",
    "cmdline_extra: x\r\ncmdline: ",
  )
  tail = each("", "\n", "\r\n", "\ninitrd: /cmdline:\n\n")
  line = each("", "ro video=a:b #c ")
  entry = parse("{head}{line}{tail}")
  expect entry.line == line
  expect entry.with_line("quiet") == "{head}quiet{tail}".bytes
}

test "the other lines needn't be UTF-8" {
  title = concat(["title: caf", [0xe9], "\n"])
  expect parse(concat([title, "cmdline: a"])).with_line("b") == concat([title, "cmdline: b"])
  expect parse(concat(["cmdline: ", [0xe9]])) fails :not_utf8
}

test "there has to be exactly one command line" {
  expect parse(
    each("", "cmdline ro", "# cmdline: ro\n", " cmdline: ro", "cmdline : ro")
  ) fails :no_line
  expect parse("cmdline: a\ncmdline:") fails :several_lines
}
